// What a count of resident spaces means: someone walks the kerb, and parks cars nose to tail. It's
// said of the stretches alone, with no bays or timetables. Nothing here runs.
import ./hours { WeekMinute, week_minutes }
import ./kerb { Span, Stretch, restrictions_at }
import ./restriction { Group }
import ./street { CarLength }

part proofs/parking

pub spec fn is_controlled(stretches: [Stretch], place: Int, minute: Int) -> Bool {
  0 <= minute < week_minutes and any stretch in stretches {
    stretch.span.from <= place < stretch.span.to
      and stretch.restriction is some(rule)
      and rule.hours.has(minute)
  }
}

pub spec fn turns_away(stretches: [Stretch], place: Int, minute: Int, group: Group) -> Bool {
  0 <= minute < week_minutes and any stretch in stretches {
    stretch.span.from <= place < stretch.span.to
      and stretch.restriction is some(rule)
      and rule.hours.has(minute)
      and not rule.users.has(group)
  }
}

pub spec fn is_for_residents(stretches: [Stretch], place: Int, minute: Int) -> Bool {
  opaque
  is_controlled(stretches, place, minute) and not turns_away(stretches, place, minute, :residents)
}

pub spec fn is_for_residents_alone(stretches: [Stretch], place: Int, minute: Int) -> Bool {
  opaque
  is_controlled(stretches, place, minute) and every group: Group {
    turns_away(stretches, place, minute, group) == (group != :residents)
  }
}

pub spec fn is_free_all_week(stretches: [Stretch], place: Int) -> Bool {
  opaque
  every minute in 0..week_minutes { not is_controlled(stretches, place, minute) }
}

// No driver could tell the two places apart, at any time of the week.
pub spec fn are_alike(ours: [Stretch], here: Int, theirs: [Stretch], there: Int) -> Bool {
  opaque
  every minute in 0..week_minutes {
    is_controlled(ours, here, minute) == is_controlled(theirs, there, minute)
      and every group: Group {
        turns_away(ours, here, minute, group) == turns_away(theirs, there, minute, group)
      }
  }
}

// A car may stand across the join between this place and the one before it.
pub spec fn is_unbroken(stretches: [Stretch], place: Int) -> Bool {
  place > 0
    and not is_free_all_week(stretches, place)
    and are_alike(stretches, place - 1, stretches, place)
}

// How much kerb the car that's being parked has, up to and including this place.
pub spec fn room(stretches: [Stretch], car: CarLength, place: Int) -> Int {
  decreases place
  claim 1 <= result <= car

  if not is_unbroken(stretches, place) { return 1 }
  before = room(stretches, car, place - 1)
  if before == car { 1 } else { before + 1 }
}

// The figures that the officer reads, or that a remedy's words depend on.
pub type Measure = spaces | space_minutes | spaces_at(WeekMinute) | unshared_at(WeekMinute)

pub spec fn minutes_kept(stretches: [Stretch], place: Int) -> Int {
  range_list(0, week_minutes).count(minute => is_for_residents(stretches, place, minute))
}

// What a car at this place adds to a figure.
pub spec fn worth(stretches: [Stretch], place: Int, measure: Measure) -> Int {
  opaque
  match measure {
    :spaces => if minutes_kept(stretches, place) > 0 { 1 } else { 0 }
    :space_minutes => minutes_kept(stretches, place)
    :spaces_at(minute) => if is_for_residents(stretches, place, minute) { 1 } else { 0 }
    :unshared_at(minute) => if is_for_residents_alone(stretches, place, minute) { 1 } else { 0 }
  }
}

// The figure for the kerb before `end`. A car counts only once it has all of its room.
pub spec fn tally(stretches: [Stretch], car: CarLength, end: Int, measure: Measure) -> Int {
  decreases end

  if end <= 0 { return 0 }
  last = end - 1
  tally(stretches, car, last, measure)
    + (if room(stretches, car, last) == car { worth(stretches, last, measure) } else { 0 })
}

// Whatever is put along the span, no car can stand across either end of `reach`.
pub spec fn is_fenced(stretches: [Stretch], length: Int, span: Span, reach: Span) -> Bool {
  starts_at_break = if reach.from < span.from {
    not is_unbroken(stretches, reach.from)
  } else {
    is_free_all_week(stretches, span.from - 1)
  }

  ends_at_break = if reach.to > span.to {
    not is_unbroken(stretches, reach.to)
  } else {
    is_free_all_week(stretches, span.to)
  }

  reach.from <= span.from
    and span.to <= reach.to <= length
    and (reach.from == 0 or starts_at_break)
    and (reach.to == length or ends_at_break)
}
