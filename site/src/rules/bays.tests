import ./helpers { kept, no_sign }
import ./hours { Day, Hours }

fn spaces(stretches: List<Stretch>) -> Int { resident_supply(find_bays(stretches, 300, 50)).spaces }

test "only whole cars are counted" {
  expect spaces([]) == 0
  expect spaces([kept(0, 49, [:residents])]) == 0
  expect spaces([kept(0, 149, [:residents])]) == 2
  expect spaces([kept(0, 150, [:residents])]) == 3
}

test "adjoining stretches make one bay, and the smallest gap breaks it" {
  expect spaces([kept(0, 75, [:residents]), kept(75, 150, [:residents])]) == 3
  expect spaces([kept(0, 75, [:residents]), kept(76, 151, [:residents])]) == 2
}

test "a yellow line across a bay breaks it" {
  expect spaces([kept(0, 200, [:residents]), kept(90, 110, [])]) == 2
}

test "a car can't stand half in a resident bay and half in a shared one" {
  expect spaces([kept(0, 75, [:residents]), kept(75, 150, [:residents, :paying])]) == 2
}

test "a stretch that's entered twice is counted once" {
  expect spaces([kept(0, 100, [:residents]), kept(0, 100, [:residents])]) == 2
}

test "other people's bays and unrestricted kerb aren't resident spaces" {
  expect spaces([kept(0, 100, [:loading]), no_sign(100, 300)]) == 0
}

test "spaces count only during their hours" {
  night = Hours { days: [:sunday], start: 22 * 60, end: 60 }
  bays =
    find_bays([kept(0, 100, [:residents]), kept(150, 300, [:residents], hours: night)], 300, 50)
  expect resident_spaces_at(bays, Day.monday.at(30)) == 3
  expect resident_spaces_at(bays, Day.monday.at(60)) == 0
  expect resident_spaces_at(bays, Day.monday.at(600)) == 2
  expect resident_supply(bays) == Supply { spaces: 5, space_minutes: (2 * 50 + 3 * 3) * 60 }
}
