test "daytime hours include their first minute and not their last" {
  hours = Hours { days: [:tuesday], start: 510, end: 1110 }
  expect not hours.has(Day.tuesday.at(509)) and hours.has(Day.tuesday.at(510))
  expect hours.has(Day.tuesday.at(1109)) and not hours.has(Day.tuesday.at(1110))
  expect not hours.has(Day.wednesday.at(600))
}

test "Friday night carries into Saturday morning, and leaves Friday morning alone" {
  hours = Hours { days: [:friday], start: 22 * 60, end: 120 }
  expect hours.has(Day.friday.at(23 * 60)) and hours.has(Day.saturday.at(119))
  expect not hours.has(Day.saturday.at(120)) and not hours.has(Day.saturday.at(23 * 60))
  expect not hours.has(Day.friday.at(60))
}

test "Sunday night carries into Monday morning" {
  hours = Hours { days: [:sunday], start: 22 * 60, end: 120 }
  expect hours.has(week_minutes - 1) and hours.has(0) and hours.has(119) and not hours.has(120)
}

test "midnight to midnight is that one whole day" {
  hours = Hours { days: [:monday], start: 0, end: 0 }
  expect hours.has(0) and hours.has(day_minutes - 1) and not hours.has(day_minutes)
  expect not hours.is_overnight()
}
