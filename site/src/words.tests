import ./rules/clashes { clashes_in }
import ./rules/comparison { compare }
import ./rules/helpers { kept, no_sign, street_of }
import ./rules/kerb { Stretch }

test "a distance reads back as it was written" (tenths: Distance) {
  expect read_distance(distance(tenths)) == tenths
}

test "what isn't a distance is refused" {
  expect read_distance(each("", "ten", "-1", "1.25", "2000.1", "1,5")) is none
}

test "days in a row are written as a range" {
  expect days([:sunday, :monday, :tuesday, :wednesday]) == "Mon–Wed, Sun"
  expect days([:saturday, :sunday]) == "Sat, Sun"
}

fn times_unsigned(orders: List<Stretch>) -> Text {
  spells(clashes_in(compare(street_of(orders, [no_sign(0, 300)]))[0])[0].spells)
}

fn ban(on: List<Day>, start_hour: Int, end_hour: Int) -> Stretch {
  kept(0, 300, [], hours: Hours { days: on, start: start_hour * 60, end: end_hour * 60 })
}

test "the times of a clash are written as a sign would write them" {
  expect times_unsigned([kept(0, 300, [])]) == "Mon–Fri 08:00–18:00"
  expect times_unsigned([ban([:saturday, :sunday], 22, 2)]) == "Sat, Sun 22:00–02:00 next day"
  expect times_unsigned([ban([:friday], 20, 0)]) == "Fri 20:00–midnight"
  expect times_unsigned([ban([:sunday, :monday], 0, 0)]) == "Mon, Sun all day"
  expect times_unsigned([ban(Day.all, 9, 9)]) == "At all times"
  expect times_unsigned([ban([:saturday, :sunday], 9, 9), ban([:tuesday], 7, 8)])
    == "Tue 07:00–08:00; Sat 09:00 to Mon 09:00"
}
