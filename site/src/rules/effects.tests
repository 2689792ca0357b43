import ../words
import ./comparison { compare }
import ./decisions { decide }
import ./generators { EvenStreet, FineStreet, Sketch, WheeledStreet, sketched }
import ./helpers { differences, kept, no_sign, residents, street_of }
import ./model
import ./tolerance { findings_on, sections_with }

test "two remedies may make room for a car that neither does alone" {
  var street = street_of([residents(0, 60)], [kept(0, 30, []), no_sign(30, 60)])
  sections = compare(street)
  span = sections[1].span
  expect Plan(street).effect_of(street, span, :change_sign).gain.spaces == 0
  decide(edit street, sections[0], :change_sign)
  expect Plan(street).effect_of(street, span, :change_sign).gain
    == Supply { spaces: 1, space_minutes: 50 * 60 }
  expect Plan(street).effect_of(street, span, :amend_order).gain.spaces == -1
}

test "a remedy's effect is what a recount of the whole street finds" (
  orders: List<Sketch>,
  signs: List<Sketch>,
  choices: [Remedy?; 10],
  remedy: Remedy,
) {
  var street = sketched(orders, signs)
  for i, difference in differences(street) { decide(edit street, difference, choices[i]) }
  expect_recounts_to_match(street, remedy)
}

test "a remedy's effect is what a recount finds, with any ends, times and users" (
  fine: FineStreet,
  remedy: Remedy,
) {
  expect_recounts_to_match(fine.decided(), remedy)
}

fn expect_recounts_to_match(street: Street, remedy: Remedy) {
  plan = Plan(street)
  for difference in differences(street) {
    var trial = copy street
    decide(edit trial, difference, none)
    before = supply_in(after_work(trial), remedy.changes)
    decide(edit trial, difference, remedy)
    after = supply_in(after_work(trial), remedy.changes)
    expect plan.effect_of(street, difference.span, remedy).gain == after.minus(before)
  }
}

test "a remedy that changes neither total says what the model finds, minute by minute" (
  even: EvenStreet,
  remedy: Remedy,
) {
  set_time_limit(120s)
  street = even.street()
  plan = Plan(street)
  for difference in differences(street) {
    before = cars_after_work(street, difference, none, remedy.changes)
    after = cars_after_work(street, difference, remedy, remedy.changes)
    (kept_before, kept_after) =
      (by_minute(before, model.is_for_residents), by_minute(after, model.is_for_residents))
    said = words.effect(plan.effect_of(street, difference.span, remedy))
    if before.size != after.size {
      expect said.contains(words.spaces_gained(after.size - before.size))
    } else if kept_before != kept_after {
      expect said == "Same spaces, at other hours"
    } else if by_minute(before, model.is_for_residents_alone)
        != by_minute(after, model.is_for_residents_alone) {
      expect said == "Same spaces, shared differently"
    } else {
      expect said == "No change to resident spaces"
    }
  }
}

// The residents' cars on the whole street, if she makes this choice too.
fn cars_after_work(
  street: Street,
  difference: Section,
  choice: Remedy?,
  source: Source,
) -> List<model.Week> {
  var trial = copy street
  decide(edit trial, difference, choice)
  model.park_cars(after_work(trial).stretches(source), street.length, street.car_length)
    .filter(week => week.any(model.is_for_residents))
}

fn by_minute(cars: [model.Week], is_counted: fn(u8) -> Bool) -> List<Int> {
  List.filled_by(7 * 1440, minute => cars.count(week => is_counted(week[minute])))
}

test "the gain from the ends within tolerance is what the model counts" (wheeled: WheeledStreet) {
  street = wheeled.street()
  slivers = sections_with(findings_on(street), :within_tolerance)
  var signs = copy street.signs
  for sliver in slivers {
    signs = outside(signs, sliver.span) + inside(street.orders, sliver.span)
  }

  expect gain_if_as_ordered(street, slivers) == parked(signs, street) - parked(street.signs, street)
}

fn parked(signs: [Stretch], street: Street) -> Int {
  model.park_cars(signs, street.length, street.car_length)
    .count(week => week.any(model.is_for_residents))
}

test "the tolerance changes no remedy's effect" (wheeled: WheeledStreet, remedy: Remedy) {
  street = wheeled.street()
  exact = Street { ..street, tolerance: 0 }
  (plan, exact_plan) = (Plan(street), Plan(exact))
  expect plan.bays(remedy.changes) == exact_plan.bays(remedy.changes)
  for difference in differences(street) {
    expect plan.effect_of(street, difference.span, remedy)
      == exact_plan.effect_of(exact, difference.span, remedy)
  }
}
