// Compares a street's signs with its orders, at every place and every minute of the week.
import ./hours { WeekMinute, week_minutes }
import ./kerb { Distance, Span, is_covered, next_end, restrictions_at }
import ./restriction { Restriction, access_at, next_change }
import ./runs { Run }
import ./street { Reading, Street }

part proofs/comparison

pub type Period = Run<Reading>

// A length of kerb along which the whole week reads the same.
pub data Section { span: Span, periods: List<Period> }

// Whether the signs allow just what the orders do. A section where they don't is a difference,
// however short it is, so no decision depends on the tolerance. She's shown a tolerance.Verdict.
pub type Agreement = same | different | unknown

pub fn Section.agreement(self) -> Agreement {
  if @periods.any(period => period.value.signed is none) { return :unknown }
  if @periods.any(period => period.value.differs()) { :different } else { :same }
}

pub fn agreement_of(reading: Reading) -> Agreement {
  claim (result == :same) == (reading.signed == reading.ordered)
  claim (result == :unknown) == (reading.signed is none)

  if reading.signed is none { :unknown } else if reading.differs() { :different } else { :same }
}

pub fn Section.differs_at(self, minute: WeekMinute) -> Bool {
  @periods.any(period => period.has(minute) and period.value.differs())
}

pub fn compare(street: Street) -> List<Section> {
  // The sections go from one end of the street to the other, and no two could be joined.
  claim result.size > 0 and result[0].span.from == 0
  claim result[result.size - 1].span.to == street.length
  claim every i in 1..result.size {
    result[i - 1].span.to == result[i].span.from and result[i - 1].periods != result[i].periods
  }

  claim every section in result {
    every place in section.span.from..section.span.to { describes(section.periods, street, place) }
  }

  weeks_along(street)
    .map(run => Section { span: Span { from: run.from, to: run.to }, periods: run.value })
}

// The kerb that's still to be surveyed, in as few spans as possible.
pub fn unsurveyed(street: Street) -> List<Span> {
  claim every span in result {
    every place in span.from..span.to { not is_covered(street.signs, place) }
  }

  claim every place in 0..street.length {
    is_covered(street.signs, place) or any span in result { span.has(place) }
  }

  surveyed = runs.cut(
    street.length,
    place => is_covered(street.signs, place),
    place => next_end(street.signs, place, street.length),
  )

  prove every place in 0..street.length {
    any run in surveyed { run.has(place) }
  }

  surveyed.filter(run => not run.value).map(run => Span { from: run.from, to: run.to })
}

// The periods fill the week, and each is right for every minute in it.
pub spec fn describes(periods: [Period], street: Street, place: Distance) -> Bool {
  runs.tiles(periods, week_minutes) and runs.are_longest(periods) and every period in periods {
    every minute in period.from..period.to { street.reading_at(place, minute) == period.value }
  }
}

fn weeks_along(street: Street) -> List<Run<List<Period>>> {
  runs.cut(
    street.length,
    place => week_at(street, place),
    place => min(
      next_end(street.orders, place, street.length),
      next_end(street.signs, place, street.length),
    ),
  )
}

fn week_at(street: Street, place: Distance) -> List<Period> {
  claim describes(result, street, place)

  week_under(
    restrictions_at(street.orders, place),
    restrictions_at(street.signs, place),
    is_covered(street.signs, place),
  )
}

fn week_under(ordered: [Restriction], signed: [Restriction], is_surveyed: Bool) -> List<Period> {
  runs.cut(
    week_minutes,
    minute => Reading {
      ordered: access_at(ordered, minute),
      signed: if is_surveyed { access_at(signed, minute) } else { none },
    },
    minute => min(next_change(ordered, minute), next_change(signed, minute)),
  )
}
