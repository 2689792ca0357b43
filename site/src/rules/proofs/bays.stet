// Ties the bays and their timetables to the walk in parking.stet.
part of bays

spec fn kept_in(timetable: [Run<Access>]) -> Int {
  timetable.sum(period => if period.value.is_kept_for(:residents) {
    period.to - period.from
  } else {
    0
  })
}

spec fn worth_of(timetable: [Run<Access>], measure: Measure) -> Int {
  match measure {
    :spaces => if kept_in(timetable) > 0 { 1 } else { 0 }
    :space_minutes => kept_in(timetable)
    :spaces_at(minute) => if timetable.first_where(it => it.has(minute)) is some(period)
        and period.value.is_kept_for(:residents) {
      1
    } else {
      0
    }
    :unshared_at(minute) => if timetable.first_where(it => it.has(minute)) is some(period)
        and period.value.is_kept_only_for(:residents) {
      1
    } else {
      0
    }
  }
}

pub spec fn total_of(bays: [Bay], measure: Measure) -> Int {
  bays.sum(bay => bay.cars * worth_of(bay.timetable, measure))
}

pub spec fn differ_in(before: [Bay], after: [Bay], measure: Measure) -> Bool {
  total_of(before, measure) != total_of(after, measure)
}

pub proof fn counts_hold_until_the_next_turn(bays: [Bay], minute: WeekMinute, later: WeekMinute) {
  require minute <= later < next_turn(bays, minute)
  claim total_of(bays, :spaces_at(later)) == total_of(bays, :spaces_at(minute))
  claim total_of(bays, :unshared_at(later)) == total_of(bays, :unshared_at(minute))

  same_worth_adds_the_same(bays, :spaces_at(later), :spaces_at(minute))
  same_worth_adds_the_same(bays, :unshared_at(later), :unshared_at(minute))
}

proof fn same_worth_adds_the_same(bays: [Bay], ours: Measure, theirs: Measure) {
  require every bay in bays {
    worth_of(bay.timetable, ours) == worth_of(bay.timetable, theirs)
  }

  decreases bays.size
  claim total_of(bays, ours) == total_of(bays, theirs)

  if not bays.is_empty() {
    same_worth_adds_the_same(bays[..bays.size - 1], ours, theirs)
  }
}

proof fn timetables_are_equal(ours: [Restriction], theirs: [Restriction]) {
  require every minute in 0..week_minutes { access_at(ours, minute) == access_at(theirs, minute) }
  claim timetable_of(ours) == timetable_of(theirs)

  prove every a in timetable_of(ours) {
    every b in timetable_of(theirs) {
      if a.from < b.to and b.from < a.to {
        a.value == access_at(ours, max(a.from, b.from))
          and b.value == access_at(theirs, max(a.from, b.from))
      }
    }
  }

  runs.are_unique(timetable_of(ours), timetable_of(theirs), week_minutes)
}

proof fn access_is_true(stretches: [Stretch], place: Distance, minute: WeekMinute) {
  spec access = access_at(restrictions_at(stretches, place), minute)
  claim (access is :only(_)) == is_controlled(stretches, place, minute)
  claim every group: Group {
    turns_away(stretches, place, minute, group)
      == (access is :only(_) and not access.is_kept_for(group))
  }

  claim access.is_kept_for(:residents) == is_for_residents(stretches, place, minute)
  claim access.is_kept_only_for(:residents) == is_for_residents_alone(stretches, place, minute)
}

proof fn restricted_means_not_free(stretches: [Stretch], place: Distance) {
  spec timetable = timetable_at(stretches, place)
  claim is_restricted(timetable) == not is_free_all_week(stretches, place)

  prove every minute in 0..week_minutes {
    (access_at(restrictions_at(stretches, place), minute) is :only(_))
      == is_controlled(stretches, place, minute)
  }

  prove every period in timetable {
    (period.value is :only(_)) == is_controlled(stretches, place, period.from)
  }
}

proof fn one_timetable_means_alike(stretches: [Stretch], here: Distance, there: Distance) {
  claim (timetable_at(stretches, here) == timetable_at(stretches, there))
    == are_alike(stretches, here, stretches, there)

  (ours, theirs) = (restrictions_at(stretches, here), restrictions_at(stretches, there))
  if are_alike(stretches, here, stretches, there) {
    prove every minute in 0..week_minutes {
      access_at(ours, minute) == access_at(theirs, minute)
    } by {
      access_is_true(stretches, here, minute)
      access_is_true(stretches, there, minute)
      restriction.has_one_form(ours, theirs, minute)
    }

    timetables_are_equal(ours, theirs)
  } else if timetable_of(ours) == timetable_of(theirs) {
    prove every minute in 0..week_minutes {
      any period in timetable_of(ours) { period.has(minute) }
    }

    prove every minute in 0..week_minutes {
      is_controlled(stretches, here, minute) == is_controlled(stretches, there, minute)
        and every group: Group {
          turns_away(stretches, here, minute, group) == turns_away(stretches, there, minute, group)
        }
    } by {
      prove access_at(ours, minute) == access_at(theirs, minute)
      access_is_true(stretches, here, minute)
      access_is_true(stretches, there, minute)
    }
  }
}

proof fn timetables_give_the_worth(stretches: [Stretch], place: Distance, measure: Measure) {
  spec timetable = timetable_at(stretches, place)
  claim worth_of(timetable, measure) == worth(stretches, place, measure)

  prove every minute in 0..week_minutes {
    access_at(restrictions_at(stretches, place), minute).is_kept_for(:residents)
      == is_for_residents(stretches, place, minute)
  } by {
    access_is_true(stretches, place, minute)
  }

  if measure is :unshared_at(minute) { access_is_true(stretches, place, minute) }
  runs.add_up(
    timetable,
    week_minutes,
    access => access.is_kept_for(:residents),
    minute => is_for_residents(stretches, place, minute),
  )
}

pub proof fn bays_end_at_breaks(stretches: [Stretch], length: StreetLength, car: CarLength) {
  spec bays = find_bays(stretches, length, car)
  claim every bay in bays {
    not is_unbroken(stretches, bay.span.from)
      and (bay.span.to == length or not is_unbroken(stretches, bay.span.to))
  } by {
    if bay.span.from > 0 {
      one_timetable_means_alike(stretches, bay.span.from - 1, bay.span.from)
    }
  }

  claim every place in 0..length {
    is_free_all_week(stretches, place) or any bay in bays { bay.span.from <= place < bay.span.to }
  } by {
    restricted_means_not_free(stretches, place)
  }
}

proof fn each_bay_adds_its_cars(
  stretches: [Stretch],
  length: StreetLength,
  car: CarLength,
  bay: Bay,
  measure: Measure,
) {
  require find_bays(stretches, length, car).has(bay)
  claim tally(stretches, car, bay.span.to, measure)
    == tally(stretches, car, bay.span.from, measure) + bay.cars * worth_of(bay.timetable, measure)

  (from, to) = (bay.span.from, bay.span.to)
  if from > 0 { one_timetable_means_alike(stretches, from - 1, from) }
  prove every place in from + 1..to { is_unbroken(stretches, place) } by {
    restricted_means_not_free(stretches, place)
  }

  timetables_give_the_worth(stretches, from, measure)
  parking.a_bay_adds_its_cars(
    stretches,
    car,
    from,
    to,
    bay.cars,
    to - from - bay.cars * car,
    measure,
  )
}

// One argument serves for all the figures, and only what a car is worth differs.
pub proof fn totals_match_the_walk(stretches: [Stretch], length: StreetLength, car: CarLength) {
  spec bays = find_bays(stretches, length, car)
  claim every measure: Measure {
    total_of(bays, measure) == tally(stretches, car, length, measure)
  } by {
    bays_add_up(stretches, length, car, measure)
  }
}

proof fn bays_add_up(stretches: [Stretch], length: StreetLength, car: CarLength, measure: Measure) {
  spec bays = find_bays(stretches, length, car)
  claim total_of(bays, measure) == tally(stretches, car, length, measure)

  prove every bay in bays {
    tally(stretches, car, bay.span.to, measure)
      == tally(stretches, car, bay.span.from, measure) + bay.cars * worth_of(bay.timetable, measure)
  } by {
    each_bay_adds_its_cars(stretches, length, car, bay, measure)
  }

  add_up_to(stretches, car, bays, length, measure)
}

// Takes off the last bay, and the free kerb after it.
proof fn add_up_to(
  stretches: [Stretch],
  car: CarLength,
  bays: [Bay],
  end: Distance,
  measure: Measure,
) {
  require every bay in bays {
    bay.span.to <= end
      and tally(stretches, car, bay.span.to, measure)
        == tally(stretches, car, bay.span.from, measure)
          + bay.cars * worth_of(bay.timetable, measure)
  }

  require every place in 0..end {
    is_free_all_week(stretches, place) or any bay in bays { bay.span.from <= place < bay.span.to }
  }

  require every later in 0..bays.size {
    every earlier in 0..later { bays[earlier].span.to <= bays[later].span.from }
  }

  decreases bays.size
  claim total_of(bays, measure) == tally(stretches, car, end, measure)

  if bays.last() is some(last) {
    add_up_to(stretches, car, bays[..bays.size - 1], last.span.from, measure)
    parking.free_kerb_adds_nothing(stretches, car, last.span.to, end, measure)
  }
}

// How stretches are divided or ordered makes no difference to the bays, and so none to the counts.
pub proof fn ignores_joins(
  ours: [Stretch],
  theirs: [Stretch],
  length: StreetLength,
  car: CarLength,
) {
  require kerb.say_the_same(ours, theirs)
  claim find_bays(ours, length, car) == find_bays(theirs, length, car)

  prove every place in 0..length { timetable_at(ours, place) == timetable_at(theirs, place) } by {
    prove every minute in 0..week_minutes {
      access_at(restrictions_at(ours, place), minute)
        == access_at(restrictions_at(theirs, place), minute)
    } by {
      restriction.ignores_order(
        restrictions_at(ours, place),
        restrictions_at(theirs, place),
        minute,
      )
    }

    timetables_are_equal(restrictions_at(ours, place), restrictions_at(theirs, place))
  }

  prove every a in timetables_along(ours, length) {
    every b in timetables_along(theirs, length) {
      if a.from < b.to and b.from < a.to {
        a.value == timetable_at(ours, max(a.from, b.from))
          and b.value == timetable_at(theirs, max(a.from, b.from))
      }
    }
  }

  runs.are_unique(timetables_along(ours, length), timetables_along(theirs, length), length)
}
