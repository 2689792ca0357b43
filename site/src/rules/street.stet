// One side of a street, as the orders describe it and as the survey found it.
import ./decisions { Decision }
import ./hours { WeekMinute }
import ./kerb { Distance, Stretch, is_covered, longest_street, metre, restrictions_at }
import ./restriction { Access, access_at }

pub type StreetLength = Int where metre <= it <= longest_street
pub type CarLength = Int where 2 * metre <= it <= 10 * metre

// How far from its order the end of a sign may be measured, and still be put down to the wheel.
pub type Tolerance = Int where 0 <= it <= metre

pub const usual_car_length = 5 * metre

pub data Street {
  key id: Int = 0,
  name: Text,
  side: Text = "",
  length: StreetLength,
  car_length: CarLength = usual_car_length,
  tolerance: Tolerance = 0,
  orders: List<Stretch> = [],
  signs: List<Stretch> = [],
  decisions: List<Decision> = [],
}
  where fit_within(orders, length) and fit_within(signs, length),
    "must be long enough for all its stretches"

pub fn fit_within(stretches: [Stretch], length: Int) -> Bool {
  stretches.all(stretch => stretch.span.to <= length)
}

// What the orders and the signs say at one place and minute. Nothing is known of the signs on kerb
// that hasn't been surveyed.
pub data Reading { ordered: Access, signed: Access? }

pub fn Reading.differs(self) -> Bool { @signed is some(signed) and signed != @ordered }

// This is the plain meaning of a street, which the comparison is proved against.
pub fn Street.reading_at(self, place: Int, minute: WeekMinute) -> Reading {
  claim (result.signed is none) == every stretch in @signs { not stretch.span.has(place) }

  signed = access_at(restrictions_at(@signs, place), minute)
  Reading {
    ordered: access_at(restrictions_at(@orders, place), minute),
    signed: if is_covered(@signs, place) { signed } else { none },
  }
}

// The two accounts of a street.
pub table Source | label: Str | noun: Str | whereabouts: Str {
  orders         | "Orders"   | "order"   | "in the orders"
  signs          | "Signs"    | "sign"    | "on the street"
}

pub fn Street.stretches(self, source: Source) -> read List<Stretch> {
  match source {
    :orders => @orders
    :signs => @signs
  }
}

pub fn Street.with_stretches(take self, source: Source, take stretches: List<Stretch>) -> Street {
  match source {
    :orders => Street { ..self, orders: stretches }
    :signs => Street { ..self, signs: stretches }
  }
}
