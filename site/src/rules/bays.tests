import ./generators { FineStreet, Sketch, minute_step, place_step }
import ./helpers { kept, no_sign, residents }
import ./hours { Day, Hours }
import ./model

fn spaces(stretches: List<Stretch>) -> Int { resident_supply(find_bays(stretches, 300, 50)).spaces }

test "only whole cars are counted" {
  expect spaces([]) == 0
  expect spaces([residents(0, 49)]) == 0
  expect spaces([residents(0, 149)]) == 2
  expect spaces([residents(0, 150)]) == 3
}

test "adjoining stretches make one bay, and the smallest gap breaks it" {
  expect spaces([residents(0, 75), residents(75, 150)]) == 3
  expect spaces([residents(0, 75), residents(76, 151)]) == 2
}

test "a yellow line across a bay breaks it" {
  expect spaces([residents(0, 200), kept(90, 110, [])]) == 2
}

test "a car can't stand half in a resident bay and half in a shared one" {
  expect spaces([residents(0, 75), kept(75, 150, [:residents, :paying])]) == 2
}

test "a stretch that's entered twice is counted once" {
  expect spaces([residents(0, 100), residents(0, 100)]) == 2
}

test "other people's bays and unrestricted kerb aren't resident spaces" {
  expect spaces([kept(0, 100, [:loading]), no_sign(100, 300)]) == 0
}

test "spaces count only during their hours" {
  night = Hours { days: [:sunday], start: 22 * 60, end: 60 }
  bays = find_bays([residents(0, 100), kept(150, 300, [:residents], hours: night)], 300, 50)
  expect resident_spaces_at(bays, Day.monday.at(30)) == 3
  expect resident_spaces_at(bays, Day.monday.at(60)) == 0
  expect resident_spaces_at(bays, Day.monday.at(600)) == 2
  expect resident_supply(bays) == Supply { spaces: 5, space_minutes: (2 * 50 + 3 * 3) * 60 }
}

test "the count is that of someone who walks the kerb and parks cars" (
  sketches: List<Sketch>,
  car: CarLength,
) {
  stretches = sketches.map(sketch => sketch.stretch())
  var walked = Supply { spaces: 0, space_minutes: 0 }, room = 0, last_week = List<Access>()
  for place in 0..300 by place_step {
    rules = restrictions_at(stretches, place)
    week = List.filled_by(21, third => access_at(rules, third * minute_step))
    room = if week == last_week { room + place_step } else { place_step }
    thirds_kept = week.count(access => access is :only(users) and users.has(:residents))
    while room >= car and thirds_kept > 0 {
      room -= car
      walked.spaces += 1
      walked.space_minutes += thirds_kept * minute_step
    }

    last_week = week
  }

  expect resident_supply(find_bays(stretches, 300, car)) == walked
}

test "resident spaces are the cars that the model parks, with any ends, times and users" (
  fine: FineStreet,
  source: Source,
  minute: WeekMinute,
) {
  street = fine.street()
  cars = model.park_cars(street.stretches(source), street.length, street.car_length)
  minutes_kept = cars.map(week => week.count(model.is_for_residents))

  bays = bays_of(street, source)
  expect resident_supply(bays)
    == Supply { spaces: minutes_kept.count(it => it > 0), space_minutes: minutes_kept.sum() }
  expect resident_spaces_at(bays, minute)
    == cars.count(week => model.is_for_residents(week[minute]))
}
