part of parking

pub proof fn alike_kerb_is_worth_the_same(
  ours: [Stretch],
  here: Int,
  theirs: [Stretch],
  there: Int,
  measure: Measure,
) {
  require are_alike(ours, here, theirs, there)
  claim worth(ours, here, measure) == worth(theirs, there, measure)

  count_same(
    range_list(0, week_minutes),
    minute => is_for_residents(ours, here, minute),
    minute => is_for_residents(theirs, there, minute),
  )
}

pub proof fn free_kerb_adds_nothing(
  stretches: [Stretch],
  car: CarLength,
  from: Int,
  to: Int,
  measure: Measure,
) {
  require 0 <= from <= to
  require every place in from..to { is_free_all_week(stretches, place) }
  decreases to - from
  claim tally(stretches, car, to, measure) == tally(stretches, car, from, measure)

  if from == to { return }
  free_kerb_adds_nothing(stretches, car, from, to - 1, measure)
  prove is_free_all_week(stretches, to - 1)
  prove every minute in 0..week_minutes { not is_for_residents(stretches, to - 1, minute) }
  prove minutes_kept(stretches, to - 1) == 0
}

// Between one break and the next, the walk parks as many cars as fit.
pub proof fn a_bay_adds_its_cars(
  stretches: [Stretch],
  car: CarLength,
  from: Int,
  to: Int,
  cars: Int,
  spare: Int,
  measure: Measure,
) {
  require 0 <= from < to and not is_unbroken(stretches, from)
  require every place in from + 1..to { is_unbroken(stretches, place) }
  require to - from == cars * car + spare and 0 <= spare < car and cars >= 0
  decreases to - from
  claim room(stretches, car, to - 1) == if spare == 0 { car } else { spare }
  claim worth(stretches, to - 1, measure) == worth(stretches, from, measure)
  claim tally(stretches, car, to, measure)
    == tally(stretches, car, from, measure) + cars * worth(stretches, from, measure)

  if to == from + 1 {
    prove cars == 0
    return
  }

  alike_kerb_is_worth_the_same(stretches, to - 2, stretches, to - 1, measure)
  if spare == 0 {
    a_bay_adds_its_cars(stretches, car, from, to - 1, cars - 1, car - 1, measure)
  } else {
    a_bay_adds_its_cars(stretches, car, from, to - 1, cars, spare - 1, measure)
  }
}
