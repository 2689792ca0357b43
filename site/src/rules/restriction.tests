const all_monday = Hours { days: [:monday], start: 0, end: 0 }
const monday_peak = Hours { days: [:monday], start: 420, end: 600 }

test "anyone may park outside a restriction's hours" {
  bay = Restriction { users: [:residents], hours: monday_peak }
  expect access_at([bay], 599) == :only([:residents])
  expect access_at([bay], 600) == :anyone
}

test "the order that users were ticked in makes no difference" {
  bay = Restriction { users: [:paying, :residents, :paying], hours: all_monday }
  expect access_at([bay], 0) == :only([:residents, :paying])
}

test "a driver has to satisfy every restriction in force" {
  bay = Restriction { users: [:residents, :paying], hours: all_monday }
  expect access_at([bay, Restriction { users: [], hours: monday_peak }], 500) == :only([])
  expect access_at([Restriction { users: [:residents, :loading], hours: monday_peak }, bay], 500)
    == :only([:residents])
}
