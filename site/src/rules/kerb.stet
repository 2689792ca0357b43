// Stretches of kerb. A place is its distance from the start of the street.
import ./restriction { Restriction, are_the_same }

// Distances are whole tenths of a metre, which is as fine as a surveyor's wheel measures.
pub const metre = 10
pub const longest_street = 2_000 * metre

pub type Distance = Int where 0 <= it <= longest_street

pub data Span { from: Distance, to: Distance } where from < to, "must end after it starts"

pub fn Span.has(self, place: Int) -> Bool { @from <= place < @to }

pub fn Span.size(self) -> Int { @to - @from }

// One entry in the orders or the survey. A surveyed stretch that has no sign has no restriction.
pub data Stretch { span: Span, restriction: Restriction? }

pub fn is_covered(stretches: [Stretch], place: Int) -> Bool {
  stretches.any(stretch => stretch.span.has(place))
}

pub fn restrictions_at(stretches: [Stretch], place: Int) -> List<Restriction> {
  claim every rule: Restriction {
    result.has(rule)
      == any stretch in stretches { stretch.span.has(place) and stretch.restriction == rule }
  }

  stretches.flat_map(stretch => stretch.at(place))
}

fn Stretch.at(self, place: Int) -> List<Restriction> {
  if @span.has(place) and @restriction is some(rule) { [rule] } else { [] }
}

// Returns the next place at which a stretch begins or ends, or else the end of the street.
pub fn next_end(stretches: [Stretch], place: Int, length: Distance) -> Int {
  require place < length
  claim place < result <= length
  claim every further in place..result {
    restrictions_at(stretches, further) == restrictions_at(stretches, place)
      and is_covered(stretches, further) == is_covered(stretches, place)
  }

  var nearest: Int = length
  for stretch in stretches {
    if stretch.span.from > place { nearest = min(nearest, stretch.span.from) }
    if stretch.span.to > place { nearest = min(nearest, stretch.span.to) }
  }

  nearest
}

// Returns the part of the stretch between two places, if it has one.
fn Stretch.between(self, from: Distance, to: Distance) -> List<Stretch> {
  claim every place: Int {
    restrictions_at(result, place) == (if from <= place < to { @at(place) } else { [] })
      and is_covered(result, place) == (from <= place < to and @span.has(place))
  }

  (start, end) = (max(from, @span.from), min(to, @span.to))
  if start < end { [Stretch { ..self, span: Span { from: start, to: end } }] } else { [] }
}

pub fn inside(stretches: [Stretch], span: Span) -> List<Stretch> {
  claim every place: Int {
    restrictions_at(result, place)
        == (if span.has(place) { restrictions_at(stretches, place) } else { [] })
      and is_covered(result, place) == (span.has(place) and is_covered(stretches, place))
  }

  stretches.flat_map(stretch => stretch.between(span.from, span.to))
}

pub fn outside(stretches: [Stretch], span: Span) -> List<Stretch> {
  claim every place: Distance {
    restrictions_at(result, place)
        == (if span.has(place) { [] } else { restrictions_at(stretches, place) })
      and is_covered(result, place) == (not span.has(place) and is_covered(stretches, place))
  }

  stretches.flat_map(
    stretch => stretch.between(0, span.from) + stretch.between(span.to, longest_street)
  )
}

// The two lists put the same restrictions in the same places, however their stretches are divided
// or ordered.
pub spec fn say_the_same(ours: [Stretch], theirs: [Stretch]) -> Bool {
  every place in 0..longest_street {
    are_the_same(restrictions_at(ours, place), restrictions_at(theirs, place))
      and is_covered(ours, place) == is_covered(theirs, place)
  }
}
