// Compares a street's signs with its orders, at every place and every minute of the week.
import ./hours { WeekMinute, week_minutes }
import ./kerb { Distance, Span, is_covered, next_end, restrictions_at }
import ./restriction { Restriction, access_at, next_change }
import ./runs { Run }
import ./street { Reading, Street }

pub type Period = Run<Reading>

// A length of kerb along which the whole week reads the same.
pub data Section { span: Span, periods: List<Period> }

// Whether the signs allow just what the orders do. A section where they don't is a difference,
// however short it is, so no decision depends on the tolerance. She's shown a tolerance.Verdict.
pub type Agreement = same | different | unknown

pub fn Section.agreement(self) -> Agreement {
  if @periods.any(period => period.value.signed is none) { return :unknown }
  if @periods.any(period => period.value.differs()) { :different } else { :same }
}

pub fn agreement_of(reading: Reading) -> Agreement {
  claim (result == :same) == (reading.signed == reading.ordered)
  claim (result == :unknown) == (reading.signed is none)

  if reading.signed is none { :unknown } else if reading.differs() { :different } else { :same }
}

pub fn Section.differs_at(self, minute: WeekMinute) -> Bool {
  @periods.any(period => period.has(minute) and period.value.differs())
}

pub fn compare(street: Street) -> List<Section> {
  // The sections go from one end of the street to the other, and no two could be joined.
  claim result.size > 0 and result[0].span.from == 0
  claim result[result.size - 1].span.to == street.length
  claim every i in 1..result.size {
    result[i - 1].span.to == result[i].span.from and result[i - 1].periods != result[i].periods
  }

  claim every section in result {
    every place in section.span.from..section.span.to { describes(section.periods, street, place) }
  }

  weeks_along(street)
    .map(run => Section { span: Span { from: run.from, to: run.to }, periods: run.value })
}

// The kerb that's still to be surveyed, in as few spans as possible.
pub fn unsurveyed(street: Street) -> List<Span> {
  claim every span in result {
    every place in span.from..span.to { not is_covered(street.signs, place) }
  }

  claim every place in 0..street.length {
    is_covered(street.signs, place) or any span in result { span.has(place) }
  }

  surveyed = runs.cut(
    street.length,
    place => is_covered(street.signs, place),
    place => next_end(street.signs, place, street.length),
  )

  prove every place in 0..street.length {
    any run in surveyed { run.has(place) }
  }

  surveyed.filter(run => not run.value).map(run => Span { from: run.from, to: run.to })
}

// The periods fill the week, and each is right for every minute in it.
pub spec fn describes(periods: [Period], street: Street, place: Distance) -> Bool {
  runs.tiles(periods, week_minutes) and runs.are_longest(periods) and every period in periods {
    every minute in period.from..period.to { street.reading_at(place, minute) == period.value }
  }
}

fn weeks_along(street: Street) -> List<Run<List<Period>>> {
  runs.cut(
    street.length,
    place => week_at(street, place),
    place => min(
      next_end(street.orders, place, street.length),
      next_end(street.signs, place, street.length),
    ),
  )
}

fn week_at(street: Street, place: Distance) -> List<Period> {
  claim describes(result, street, place)

  week_under(
    restrictions_at(street.orders, place),
    restrictions_at(street.signs, place),
    is_covered(street.signs, place),
  )
}

fn week_under(ordered: [Restriction], signed: [Restriction], is_surveyed: Bool) -> List<Period> {
  runs.cut(
    week_minutes,
    minute => Reading {
      ordered: access_at(ordered, minute),
      signed: if is_surveyed { access_at(signed, minute) } else { none },
    },
    minute => min(next_change(ordered, minute), next_change(signed, minute)),
  )
}

// How stretches are divided or ordered makes no difference to the comparison.
pub proof fn ignores_joins(ours: Street, theirs: Street) {
  require ours.length == theirs.length
  require kerb.say_the_same(ours.orders, theirs.orders)
  require kerb.say_the_same(ours.signs, theirs.signs)
  claim compare(ours) == compare(theirs)

  prove every place in 0..ours.length { week_at(ours, place) == week_at(theirs, place) } by {
    weeks_are_equal(ours, theirs, place)
  }

  prove every a in weeks_along(ours) {
    every b in weeks_along(theirs) {
      if a.from < b.to and b.from < a.to {
        a.value == week_at(ours, max(a.from, b.from))
          and b.value == week_at(theirs, max(a.from, b.from))
      }
    }
  }

  runs.are_unique(weeks_along(ours), weeks_along(theirs), ours.length)
}

proof fn weeks_are_equal(ours: Street, theirs: Street, place: Distance) {
  require place < ours.length
  require kerb.say_the_same(ours.orders, theirs.orders)
  require kerb.say_the_same(ours.signs, theirs.signs)
  claim week_at(ours, place) == week_at(theirs, place)

  // Each side reads the same at every minute, and a week has only one set of longest periods.
  prove every minute in 0..week_minutes {
    ours.reading_at(place, minute) == theirs.reading_at(place, minute)
  } by {
    restriction.ignores_order(
      restrictions_at(ours.orders, place),
      restrictions_at(theirs.orders, place),
      minute,
    )

    // The same goes for the signs.
    restriction.ignores_order(
      restrictions_at(ours.signs, place),
      restrictions_at(theirs.signs, place),
      minute,
    )
  }

  prove every a in week_at(ours, place) {
    every b in week_at(theirs, place) {
      if a.from < b.to and b.from < a.to {
        a.value == ours.reading_at(place, max(a.from, b.from))
          and b.value == theirs.reading_at(place, max(a.from, b.from))
      }
    }
  }

  runs.are_unique(week_at(ours, place), week_at(theirs, place), week_minutes)
}
