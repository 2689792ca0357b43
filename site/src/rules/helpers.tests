// Short ways to write streets in tests, and small generated streets whose stretches often touch.
import ./hours { Day, DayMinute, Hours }
import ./kerb { Distance, Span, Stretch }
import ./restriction { Group, Restriction }
import ./street { Street }

pub const weekdays: List<Day> = [:monday, :tuesday, :wednesday, :thursday, :friday]
pub const daytime = Hours { days: weekdays, start: 8 * 60, end: 18 * 60 }

pub fn kept(from: Distance, to: Distance, users: List<Group>, hours: Hours = daytime) -> Stretch {
  Stretch { span: Span { from, to }, restriction: Restriction { users, hours } }
}

pub fn no_sign(from: Distance, to: Distance) -> Stretch {
  Stretch { span: Span { from, to }, restriction: none }
}

pub fn street_of(orders: List<Stretch>, signs: List<Stretch>) -> Street {
  Street { name: "Test Street", length: 300, orders, signs }
}

// A sketch's ends are multiples of `place_step`, and its times are multiples of `minute_step`.
pub const place_step = 30
pub const minute_step = 8 * 60

pub type Tenth = Int where 0 <= it < 10
pub type Third = Int where 0 <= it < 3
pub type Kind = bare | no_waiting | residents | shared

pub data Sketch { first: Tenth, last: Tenth, kind: Kind, days: List<Day>, start: Third, end: Third }

pub fn Sketch.stretch(self) -> Stretch {
  (from, to) = (min(@first, @last) * place_step, (max(@first, @last) + 1) * place_step)
  hours = Hours { days: @days, start: @start * minute_step, end: @end * minute_step }
  match @kind {
    :bare => no_sign(from, to)
    :no_waiting => kept(from, to, [], hours: hours)
    :residents => kept(from, to, [:residents], hours: hours)
    :shared => kept(from, to, [:paying, :residents], hours: hours)
  }
}

pub fn sketched(orders: [Sketch], signs: [Sketch]) -> Street {
  street_of(orders.map(sketch => sketch.stretch()), signs.map(sketch => sketch.stretch()))
}
