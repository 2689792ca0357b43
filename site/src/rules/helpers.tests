// Short ways to write streets in tests, and small generated streets whose stretches often touch.
import random
import ./comparison { Section, compare }
import ./decisions { Remedy, decide }
import ./hours { Day, DayMinute, Hours, day_minutes }
import ./kerb { Distance, Span, Stretch }
import ./restriction { Group, Restriction }
import ./street { CarLength, Street, StreetLength }

pub const weekdays: List<Day> = [:monday, :tuesday, :wednesday, :thursday, :friday]
pub const daytime = Hours { days: weekdays, start: 8 * 60, end: 18 * 60 }

pub fn kept(from: Distance, to: Distance, users: List<Group>, hours: Hours = daytime) -> Stretch {
  Stretch { span: Span { from, to }, restriction: Restriction { users, hours } }
}

pub fn no_sign(from: Distance, to: Distance) -> Stretch {
  Stretch { span: Span { from, to }, restriction: none }
}

pub fn street_of(orders: List<Stretch>, signs: List<Stretch>) -> Street {
  Street { name: "Test Street", length: 300, orders, signs }
}

// A sketch's ends are multiples of `place_step`, and its times are multiples of `minute_step`.
pub const place_step = 30
pub const minute_step = 8 * 60

pub type Tenth = Int where 0 <= it < 10
pub type Third = Int where 0 <= it < 3
pub type Kind = bare | no_waiting | residents | shared

pub data Sketch { first: Tenth, last: Tenth, kind: Kind, days: List<Day>, start: Third, end: Third }

pub fn Sketch.stretch(self) -> Stretch {
  (from, to) = (min(@first, @last) * place_step, (max(@first, @last) + 1) * place_step)
  hours = Hours { days: @days, start: @start * minute_step, end: @end * minute_step }
  match @kind {
    :bare => no_sign(from, to)
    :no_waiting => kept(from, to, [], hours: hours)
    :residents => kept(from, to, [:residents], hours: hours)
    :shared => kept(from, to, [:paying, :residents], hours: hours)
  }
}

pub fn sketched(orders: [Sketch], signs: [Sketch]) -> Street {
  street_of(orders.map(sketch => sketch.stretch()), signs.map(sketch => sketch.stretch()))
}

pub fn differences(street: Street) -> List<Section> {
  compare(street).filter(section => section.verdict() == :differs)
}

// A street of any length, with ends at any place, times at any minute, and any users. Its stretches
// share a few places and restrictions, so that they often meet, or miss by the smallest step. They
// come from a seed, since generated numbers lean toward 0, where nothing would be far apart.
pub data FineStreet { length: StreetLength, car_length: CarLength, seed: u64 }

pub fn FineStreet.street(self) -> Street {
  var dice = random.new(@seed +% u64(@length * 101 + @car_length))
  length = pick(edit dice, [Int(@length), 200 + dice.below(1000)])
  var places: List<Int> = [0, length], clocks: List<Int> = [0, day_minutes - 1]
  for _ in 0..3 {
    (place, clock) = (dice.below(length), dice.below(day_minutes - 1))
    places.extend([place, place + 1, min(place + @car_length, length)])
    clocks.extend([clock, clock + 1])
  }

  var rules = List<Restriction?>()
  for _ in 0..3 { rules.push(any_restriction(edit dice, clocks)) }
  orders = any_stretches(edit dice, places, rules)

  // Some signs are right, as they would be on a real street.
  rules.push(none)
  signs = some_of(edit dice, orders) + any_stretches(edit dice, places, rules)
  Street { name: "Test Street", length, car_length: @car_length, orders, signs }
}

// The same street, with about two thirds of its differences decided, and in no special order.
pub fn FineStreet.decided(self) -> Street {
  var street = @street(), dice = random.new(@seed), found = differences(street)
  dice.shuffle(edit found)
  choices: List<Remedy?> = [none, :change_sign, :amend_order]
  for difference in found { decide(edit street, difference, pick(edit dice, choices)) }
  street
}

// More stretches to enter in the street, which often touch its own in place or in time.
pub fn FineStreet.entries(self) -> List<Stretch> {
  street = @street()
  var dice = random.new(@seed +% u64(@length))
  var places: List<Int> = [0, street.length], clocks: List<Int> = [0]
  for stretch in street.orders + street.signs {
    places.extend([stretch.span.from, stretch.span.from + 1, stretch.span.to - 1, stretch.span.to])
    if stretch.restriction is some(rule) { clocks.extend([Int(rule.hours.start), rule.hours.end]) }
  }

  var rules: List<Restriction?> = [none]
  for _ in 0..3 { rules.push(any_restriction(edit dice, clocks)) }
  any_stretches(edit dice, places, rules)
}

fn any_restriction(edit dice: random.Rng, clocks: [Int]) -> Restriction {
  var days: List<Day> = if dice.below(4) == 0 { Day.all } else { some_of(edit dice, Day.all) }
  if days.is_empty() { days.push(pick(edit dice, Day.all)) }
  users = if dice.below(4) == 0 { [] } else { some_of(edit dice, Group.all) }
  start = pick(edit dice, clocks)
  end = if dice.below(4) == 0 { start } else { pick(edit dice, clocks) }
  Restriction { users, hours: Hours { days, start, end } }
}

fn any_stretches(edit dice: random.Rng, places: [Int], rules: [Restriction?]) -> List<Stretch> {
  var stretches = List<Stretch>()
  for _ in 0..dice.below(8) {
    (one, other) = (pick(edit dice, places), pick(edit dice, places))
    if one == other { continue }
    span = Span { from: min(one, other), to: max(one, other) }
    stretches.push(Stretch { span, restriction: pick(edit dice, rules) })
  }

  stretches
}

fn pick<T: Copy + Owned>(edit dice: random.Rng, items: [T]) -> T { items[dice.below(items.size)] }

fn some_of<T: Copy + Owned>(edit dice: random.Rng, items: [T]) -> List<T> {
  var chosen = List<T>()
  for item in items {
    if dice.below(2) == 0 { chosen.push(item) }
  }

  chosen
}
