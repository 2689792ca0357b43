// What the sections say of each place, and why joins make no difference to them.
part of comparison

pub proof fn agreement_is_true(street: Street, section: Section, place: Distance) {
  require compare(street).has(section) and section.span.has(place)

  spec is_surveyed = any stretch in street.signs { stretch.span.from <= place < stretch.span.to }
  claim (section.agreement() == :unknown) == not is_surveyed
  claim (section.agreement() == :same)
    == (is_surveyed and every minute in 0..week_minutes {
      street.reading_at(place, minute).signed == street.reading_at(place, minute).ordered
    })

  prove describes(section.periods, street, place)
  prove every period in section.periods { period.value == street.reading_at(place, period.from) }
  prove every minute in 0..week_minutes {
    any period in section.periods { period.has(minute) }
  }
}

pub proof fn sections_are_apart(street: Street) {
  spec sections = compare(street)
  claim every later in 0..sections.size {
    every earlier in 0..later { sections[earlier].span.to <= sections[later].span.from }
  }
}

// How stretches are divided or ordered makes no difference to the comparison.
pub proof fn ignores_joins(ours: Street, theirs: Street) {
  require ours.length == theirs.length
  require kerb.say_the_same(ours.orders, theirs.orders)
  require kerb.say_the_same(ours.signs, theirs.signs)
  claim compare(ours) == compare(theirs)

  prove every place in 0..ours.length { week_at(ours, place) == week_at(theirs, place) } by {
    weeks_are_equal(ours, theirs, place)
  }

  prove every a in weeks_along(ours) {
    every b in weeks_along(theirs) {
      if a.from < b.to and b.from < a.to {
        a.value == week_at(ours, max(a.from, b.from))
          and b.value == week_at(theirs, max(a.from, b.from))
      }
    }
  }

  runs.are_unique(weeks_along(ours), weeks_along(theirs), ours.length)
}

proof fn weeks_are_equal(ours: Street, theirs: Street, place: Distance) {
  require place < ours.length
  require kerb.say_the_same(ours.orders, theirs.orders)
  require kerb.say_the_same(ours.signs, theirs.signs)
  claim week_at(ours, place) == week_at(theirs, place)

  // Each side reads the same at every minute, and a week has only one set of longest periods.
  prove every minute in 0..week_minutes {
    ours.reading_at(place, minute) == theirs.reading_at(place, minute)
  } by {
    restriction.ignores_order(
      restrictions_at(ours.orders, place),
      restrictions_at(theirs.orders, place),
      minute,
    )

    // The same goes for the signs.
    restriction.ignores_order(
      restrictions_at(ours.signs, place),
      restrictions_at(theirs.signs, place),
      minute,
    )
  }

  prove every a in week_at(ours, place) {
    every b in week_at(theirs, place) {
      if a.from < b.to and b.from < a.to {
        a.value == ours.reading_at(place, max(a.from, b.from))
          and b.value == theirs.reading_at(place, max(a.from, b.from))
      }
    }
  }

  runs.are_unique(week_at(ours, place), week_at(theirs, place), week_minutes)
}
