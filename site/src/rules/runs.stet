// A kerb is a line of places, and a week is a line of minutes. This file cuts either kind of line
// into runs, each as long as it can be while something stays the same.

// A run includes `from`, and stops just short of `to`.
pub data Run<T> { from: Int, to: Int, value: T }

pub fn Run.has(self, point: Int) -> Bool { @from <= point < @to }

pub fn Run.size(self) -> Int { @to - @from }

// The runs go from 0 to `end`, with no gap and no overlap.
pub spec fn tiles<T>(runs: [Run<T>], end: Int) -> Bool {
  (if runs.is_empty() { end == 0 } else { runs[0].from == 0 and runs[runs.size - 1].to == end })
    and (every run in runs { 0 <= run.from < run.to <= end })
    and (every i in 1..runs.size { runs[i - 1].to == runs[i].from })
}

// No run could be joined to the next.
pub spec fn are_longest<T: Equal>(runs: [Run<T>]) -> Bool {
  every i in 1..runs.size { runs[i - 1].value != runs[i].value }
}

// Cuts the line from 0 to `end` into runs. `next_edge` gives the next point at which the value
// might change, which saves asking for it at every point.
pub fn cut<T: Equal + Owned>(
  end: Size,
  value_at: pure fn(Int) -> T,
  next_edge: pure fn(Int) -> Int,
) -> List<Run<T>> {
  proved require every start in 0..end { start < next_edge(start) <= end }
  proved require every start in 0..end {
    every point in start..next_edge(start) { value_at(point) == value_at(start) }
  }

  claim tiles(result, end) and are_longest(result)
  claim every run in result {
    every point in run.from..run.to { value_at(point) == run.value }
  }

  var runs = List<Run<T>>(), from = 0
  while from < end {
    (value, to) = (value_at(from), next_edge(from))
    if edit runs.last() is some(last) and last.value == value {
      last.to = to
    } else {
      runs.push(Run { from, to, value })
    }

    from = to
  }

  runs
}

// Both lists cut the same line into longest runs, and have the same value wherever they overlap.
pub spec fn cut_one_line<T: Equal>(ours: [Run<T>], theirs: [Run<T>], end: Int) -> Bool {
  tiles(ours, end)
    and are_longest(ours)
    and tiles(theirs, end)
    and are_longest(theirs)
    and every a in ours {
      every b in theirs {
        if a.from < b.to and b.from < a.to { a.value == b.value }
      }
    }
}

// There's only one way to cut a line into longest runs.
pub proof fn are_unique<T: Equal>(ours: [Run<T>], theirs: [Run<T>], end: Int) {
  require cut_one_line(ours, theirs, end)
  claim ours == theirs

  begin_alike(ours, theirs, end, min(ours.size, theirs.size))
}

proof fn begin_alike<T: Equal>(ours: [Run<T>], theirs: [Run<T>], end: Int, count: Int) {
  require cut_one_line(ours, theirs, end) and 0 <= count <= min(ours.size, theirs.size)
  claim every i in 0..count { ours[i] == theirs[i] }

  if count == 0 { return }
  last = count - 1
  begin_alike(ours, theirs, end, last)

  // If our run ended first, the one after it would have the same value.
  if count < ours.size { prove ours[count].from >= theirs[last].to }

  // The same goes for theirs.
  if count < theirs.size { prove theirs[count].from >= ours[last].to }
}

// Adding up the sizes of some of the runs counts their points.
pub proof fn add_up<T>(
  runs: [Run<T>],
  end: Int,
  has_value: fn(T) -> Bool,
  has_point: fn(Int) -> Bool,
) {
  require tiles(runs, end)
  require every run in runs {
    every point in run.from..run.to { has_point(point) == has_value(run.value) }
  }

  decreases runs.size
  claim runs.sum(run => if has_value(run.value) { run.to - run.from } else { 0 })
    == range_list(0, end).count(has_point)

  last = runs.last() else return

  add_up(runs[..runs.size - 1], last.from, has_value, has_point)
  range_list_join(0, last.from, end)
}
