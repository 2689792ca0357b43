// What the walk counts along free kerb, along one bay, and after a change.
part of parking

pub proof fn alike_kerb_is_worth_the_same(
  ours: [Stretch],
  here: Int,
  theirs: [Stretch],
  there: Int,
  measure: Measure,
) {
  require are_alike(ours, here, theirs, there)
  claim worth(ours, here, measure) == worth(theirs, there, measure)
}

pub proof fn free_kerb_adds_nothing(
  stretches: [Stretch],
  car: CarLength,
  from: Int,
  to: Int,
  measure: Measure,
) {
  require 0 <= from <= to
  require every place in from..to { is_free_all_week(stretches, place) }
  decreases to - from
  claim tally(stretches, car, to, measure) == tally(stretches, car, from, measure)

  if from == to { return }
  free_kerb_adds_nothing(stretches, car, from, to - 1, measure)
}

// Between one break and the next, the walk parks as many cars as fit.
pub proof fn a_bay_adds_its_cars(
  stretches: [Stretch],
  car: CarLength,
  from: Int,
  to: Int,
  cars: Int,
  spare: Int,
  measure: Measure,
) {
  require 0 <= from < to and not is_unbroken(stretches, from)
  require every place in from + 1..to { is_unbroken(stretches, place) }
  require to - from == cars * car + spare and 0 <= spare < car and cars >= 0
  decreases to - from
  claim room(stretches, car, to - 1) == if spare == 0 { car } else { spare }
  claim worth(stretches, to - 1, measure) == worth(stretches, from, measure)
  claim tally(stretches, car, to, measure)
    == tally(stretches, car, from, measure) + cars * worth(stretches, from, measure)

  if to == from + 1 { return }

  alike_kerb_is_worth_the_same(stretches, to - 2, stretches, to - 1, measure)
  if spare == 0 {
    a_bay_adds_its_cars(stretches, car, from, to - 1, cars - 1, car - 1, measure)
  } else {
    a_bay_adds_its_cars(stretches, car, from, to - 1, cars, spare - 1, measure)
  }
}

pub proof fn same_restrictions_are_alike(ours: [Stretch], theirs: [Stretch], place: Int) {
  require restrictions_at(ours, place) == restrictions_at(theirs, place)
  claim are_alike(ours, place, theirs, place)
}

pub proof fn bare_kerb_is_free(stretches: [Stretch], place: Int) {
  require restrictions_at(stretches, place).is_empty()
  claim is_free_all_week(stretches, place)
}

proof fn alike_kerb_breaks_alike(ours: [Stretch], theirs: [Stretch], place: Size) {
  require are_alike(ours, place, theirs, place)
  claim is_free_all_week(ours, place) == is_free_all_week(theirs, place)
  claim if are_alike(ours, place - 1, theirs, place - 1) {
    is_unbroken(ours, place) == is_unbroken(theirs, place)
  }
}

// After a break, the walk doesn't depend on what came before.
pub proof fn alike_kerb_adds_the_same(
  ours: [Stretch],
  theirs: [Stretch],
  car: CarLength,
  from: Size,
  to: Size,
  measure: Measure,
) {
  require from <= to and every place in from..to { are_alike(ours, place, theirs, place) }
  require from == to or (not is_unbroken(ours, from) and not is_unbroken(theirs, from))
  decreases to - from
  claim from == to or room(ours, car, to - 1) == room(theirs, car, to - 1)
  claim tally(ours, car, to, measure) - tally(ours, car, from, measure)
    == tally(theirs, car, to, measure) - tally(theirs, car, from, measure)

  if from == to { return }
  alike_kerb_adds_the_same(ours, theirs, car, from, to - 1, measure)
  alike_kerb_breaks_alike(ours, theirs, to - 1)
  alike_kerb_is_worth_the_same(ours, to - 1, theirs, to - 1, measure)
}

// `changed` is `base` with something else along the span, and `local` is its part within reach.
pub proof fn a_change_stays_within_reach(
  base: [Stretch],
  changed: [Stretch],
  local: [Stretch],
  car: CarLength,
  length: Size,
  span: Span,
  reach: Span,
  measure: Measure,
) {
  require is_fenced(base, length, span, reach)
  require every place in 0..length { span.has(place) or are_alike(changed, place, base, place) }
  require every place in 0..length {
    if reach.has(place) {
      are_alike(changed, place, local, place)
    } else {
      is_free_all_week(local, place)
    }
  }

  claim tally(changed, car, length, measure)
    == tally(base, car, reach.from, measure)
      + tally(local, car, length, measure)
      + tally(base, car, length, measure)
      - tally(base, car, reach.to, measure)

  (from, to) = (reach.from, reach.to)
  prove not is_unbroken(changed, from) and not is_unbroken(local, from) by {
    // A break that's outside the span is still there after the change.
    if from < span.from { alike_kerb_breaks_alike(changed, base, from) }
  }

  if to < length { alike_kerb_breaks_alike(changed, base, to) }
  alike_kerb_adds_the_same(changed, base, car, 0, from, measure)
  alike_kerb_adds_the_same(changed, local, car, from, to, measure)
  alike_kerb_adds_the_same(changed, base, car, to, length, measure)
  free_kerb_adds_nothing(local, car, 0, from, measure)
  free_kerb_adds_nothing(local, car, to, length, measure)
}
