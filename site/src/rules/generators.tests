// Four kinds of generated street, for a test to take as a parameter.
import random
import ./decisions { Remedy, decide }
import ./helpers { differences, kept, no_sign, residents, street_of, zone_hours }
import ./hours { Day, Hours, day_minutes }
import ./kerb { Span, Stretch }
import ./restriction { Group, Restriction }
import ./street { CarLength, Street, StreetLength, Tolerance }

// Sketches make small streets whose stretches often touch. A sketch's ends are multiples of
// `place_step`, and its times are multiples of `minute_step`.
pub const place_step = 30
pub const minute_step = 8 * 60

pub type Tenth = Int where 0 <= it < 10
pub type Third = Int where 0 <= it < 3
pub type Kind = bare | no_waiting | residents | shared

pub data Sketch { first: Tenth, last: Tenth, kind: Kind, days: List<Day>, start: Third, end: Third }

pub fn Sketch.stretch(self) -> Stretch {
  (from, to) = (min(@first, @last) * place_step, (max(@first, @last) + 1) * place_step)
  hours = Hours { days: @days, start: @start * minute_step, end: @end * minute_step }
  match @kind {
    :bare => no_sign(from, to)
    :no_waiting => kept(from, to, [], hours: hours)
    :residents => kept(from, to, [:residents], hours: hours)
    :shared => kept(from, to, [:paying, :residents], hours: hours)
  }
}

pub fn sketched(orders: [Sketch], signs: [Sketch]) -> Street {
  street_of(orders.map(sketch => sketch.stretch()), signs.map(sketch => sketch.stretch()))
}

// A street of any length, with ends at any place, times at any minute, and any users. Its stretches
// share a few places and restrictions, so that they often meet, or miss by the smallest step. They
// come from a seed, since generated numbers lean toward 0, where nothing would be far apart.
pub data FineStreet { length: StreetLength, car_length: CarLength, seed: u64 }

pub fn FineStreet.street(self) -> Street {
  var dice = random.new(@seed +% u64(@length * 101 + @car_length))
  length = pick(edit dice, [Int(@length), 200 + dice.below(1000)])
  var places: List<Int> = [0, length], clocks: List<Int> = [0, day_minutes - 1]
  for _ in 0..3 {
    (place, clock) = (dice.below(length), dice.below(day_minutes - 1))
    places.extend([place, place + 1, min(place + @car_length, length)])
    clocks.extend([clock, clock + 1])
  }

  var rules = List<Restriction?>()
  for _ in 0..3 { rules.push(any_restriction(edit dice, clocks)) }
  orders = any_stretches(edit dice, places, rules)

  // Some signs are right, as they would be on a real street.
  rules.push(none)
  signs = some_of(edit dice, orders) + any_stretches(edit dice, places, rules)
  Street { name: "Test Street", length, car_length: @car_length, orders, signs }
}

// The same street, with about two thirds of its differences decided, and in no special order.
pub fn FineStreet.decided(self) -> Street {
  decided_among(@street(), [none, :change_sign, :amend_order], @seed)
}

fn decided_among(take street: Street, choices: List<Remedy?>, seed: u64) -> Street {
  var dice = random.new(seed), found = differences(street)
  dice.shuffle(edit found)
  for difference in found { decide(edit street, difference, pick(edit dice, choices)) }
  street
}

// More stretches to enter in the street, which often touch its own in place or in time.
pub fn FineStreet.entries(self) -> List<Stretch> {
  street = @street()
  var dice = random.new(@seed +% u64(@length))
  var places: List<Int> = [0, street.length], clocks: List<Int> = [0]
  for stretch in street.orders + street.signs {
    places.extend([stretch.span.from, stretch.span.from + 1, stretch.span.to - 1, stretch.span.to])
    if stretch.restriction is some(rule) { clocks.extend([Int(rule.hours.start), rule.hours.end]) }
  }

  var rules: List<Restriction?> = [none]
  for _ in 0..3 { rules.push(any_restriction(edit dice, clocks)) }
  any_stretches(edit dice, places, rules)
}

// A street whose signs follow its orders, with each end measured a little out, and often by about
// the tolerance. A few signs are wrong, a few weren't surveyed, and a few differences are decided.
pub data WheeledStreet { tolerance: Tolerance, seed: u64 }

pub fn WheeledStreet.street(self) -> Street {
  var dice = random.new(@seed +% u64(@tolerance))
  var rules: List<Restriction?> = [none, residents(0, 1).restriction]
  for _ in 0..3 { rules.push(any_restriction(edit dice, [0, 510, 511, 1110])) }

  var orders = List<Stretch>(), signs = List<Stretch>(), ordered_to = 0, signed_to = 0
  for _ in 0..10 {
    rule = pick(edit dice, rules)
    ordered = Span { from: ordered_to, to: ordered_to + pick(edit dice, [2, 49, 50, 50, 100, 101]) }
    slip = dice.below(2 * @tolerance + 3) - @tolerance - 1
    signed = Span { from: signed_to, to: max(signed_to + 1, ordered.to + slip) }
    if rule is not none { orders.push(Stretch { span: ordered, restriction: rule }) }
    match dice.below(12) {
      0 => {}
      1 => signs.push(Stretch { span: signed, restriction: pick(edit dice, rules) })
      else => signs.push(Stretch { span: signed, restriction: rule })
    }

    // A stray sign along just the slip makes it more than an end that has shifted.
    if signed.to < ordered.to and dice.below(6) == 0 {
      span = Span { from: signed.to, to: ordered.to }
      signs.push(Stretch { span, restriction: pick(edit dice, rules) })
    }

    (ordered_to, signed_to) = (ordered.to, signed.to)
  }

  length = max(ordered_to, signed_to)
  street = Street { name: "Test Street", length, tolerance: @tolerance, orders, signs }
  decided_among(street, [none, none, none, none, none, :change_sign, :amend_order], @seed)
}

// A street whose bays are all kept for fifty hours a week, so that a remedy often leaves both the
// spaces and the space-hours as they were. Some differences are decided.
pub data EvenStreet { seed: u64 }

pub fn EvenStreet.street(self) -> Street {
  var dice = random.new(@seed)
  (orders, signs) = (even_bays(edit dice), even_bays(edit dice))
  decided_among(street_of(orders, signs), [none, none, :change_sign, :amend_order], @seed)
}

fn even_bays(edit dice: random.Rng) -> List<Stretch> {
  hours = [
    zone_hours,
    zone_hours,
    Hours { ..zone_hours, start: zone_hours.start + 1, end: zone_hours.end + 1 },
    Hours { days: Day.all[2..], start: 20 * 60, end: 6 * 60 },
  ]
  users: List<List<Group>> = [
    [:residents],
    [:residents],
    [:residents, :paying],
    [:business, :residents],
    [:loading],
  ]

  var bays = List<Stretch>(), from = 0
  while from < 300 {
    to = min(300, from + pick(edit dice, [1, 49, 50, 50, 100, 100]))
    bays.push(kept(from, to, pick(edit dice, users), hours: pick(edit dice, hours)))
    from = to
  }

  bays
}

fn any_restriction(edit dice: random.Rng, clocks: [Int]) -> Restriction {
  var days: List<Day> = if dice.below(4) == 0 { Day.all } else { some_of(edit dice, Day.all) }
  if days.is_empty() { days.push(pick(edit dice, Day.all)) }
  users = if dice.below(4) == 0 { [] } else { some_of(edit dice, Group.all) }
  start = pick(edit dice, clocks)
  end = if dice.below(4) == 0 { start } else { pick(edit dice, clocks) }
  Restriction { users, hours: Hours { days, start, end } }
}

fn any_stretches(edit dice: random.Rng, places: [Int], rules: [Restriction?]) -> List<Stretch> {
  var stretches = List<Stretch>()
  for _ in 0..dice.below(8) {
    (one, other) = (pick(edit dice, places), pick(edit dice, places))
    if one == other { continue }
    span = Span { from: min(one, other), to: max(one, other) }
    stretches.push(Stretch { span, restriction: pick(edit dice, rules) })
  }

  stretches
}

fn pick<T: Copy + Owned>(edit dice: random.Rng, items: [T]) -> T { items[dice.below(items.size)] }

fn some_of<T: Copy + Owned>(edit dice: random.Rng, items: [T]) -> List<T> {
  var chosen = List<T>()
  for item in items {
    if dice.below(2) == 0 { chosen.push(item) }
  }

  chosen
}
