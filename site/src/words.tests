import ./rules/comparison { compare }
import ./rules/generators { FineStreet }
import ./rules/helpers { differences, kept, no_sign, street_of }
import ./rules/kerb { Stretch }
import ./rules/mismatches { mismatches_in, minutes_differing }
import ./rules/model

test "a distance reads back as it was written" (tenths: Distance) {
  expect read_distance(distance(tenths)) == tenths
}

test "what isn't a distance is refused" {
  expect read_distance(each("", "ten", "-1", "1.25", "2000.1", "1,5")) is none
}

test "days in a row are written as a range" {
  expect days([:sunday, :monday, :tuesday, :wednesday]) == "Mon–Wed, Sun"
  expect days([:saturday, :sunday]) == "Sat, Sun"
}

fn times_unsigned(orders: List<Stretch>) -> Text {
  spells(mismatches_in(compare(street_of(orders, [no_sign(0, 300)]))[0])[0].spells)
}

fn ban(on: List<Day>, start_hour: Int, end_hour: Int) -> Stretch {
  kept(0, 300, [], hours: Hours { days: on, start: start_hour * 60, end: end_hour * 60 })
}

test "the times of a mismatch are written as a sign would write them" {
  expect times_unsigned([kept(0, 300, [])]) == "Mon–Fri 08:30–18:30"
  expect times_unsigned([ban([:saturday, :sunday], 22, 2)]) == "Sat, Sun 22:00–02:00 next day"
  expect times_unsigned([ban([:friday], 20, 0)]) == "Fri 20:00–midnight"
  expect times_unsigned([ban([:sunday, :monday], 0, 0)]) == "Mon, Sun all day"
  expect times_unsigned([ban(Day.all, 9, 9)]) == "At all times"
  expect times_unsigned([ban([:saturday, :sunday], 9, 9), ban([:tuesday], 7, 8)])
    == "Tue 07:00–08:00; Sat 09:00 to Mon 09:00"
}

// These read times as an officer would, and share nothing with the code that writes them.
fn read_day(name: Str) -> Int {
  ["Mon", "Tue", "Wed", "Thu", "Fri", "Sat", "Sun"].find(name) else panic("not a day")
}

fn read_days(text: Str) -> List<Int> {
  var found = List<Int>()
  for row in text.replace("Every day", "Mon–Sun").split_text(", ") {
    (first, last) = row.cut_text("–")
    for day in read_day(first)..=read_day(last else first) { found.push(day) }
  }

  found
}

fn read_clock(text: Str) -> Int {
  if text == "midnight" { return 1440 }
  digits = text.replace(":", "").parse_digits(10) else panic("not a time")
  digits / 100 * 60 + digits % 100
}

fn read_moment(text: Str) -> Int { read_day(text[..3]) * 1440 + read_clock(text[4..]) }

// Returns where each spell in a phrase starts and ends.
fn read_phrase(phrase: Str) -> List<(Int, Int)> {
  if phrase == "At all times" { return [(0, 10_080)] }
  if phrase.cut_text(" to ") is (first, some(last)) {
    (start, end) = (read_moment(first), read_moment(last))
    return [(start, if end > start { end } else { end + 10_080 })]
  }

  plain = phrase.replace("all day", "00:00–midnight").replace(" next day", "")
  (on, some(clocks)) = plain.cut_last(' ') else panic("no times")
  (from, some(to)) = clocks.cut_text("–") else panic("no end")
  carry = if phrase.ends_with(" next day") { 1440 } else { 0 }
  read_days(on).map(day => (day * 1440 + read_clock(from), day * 1440 + read_clock(to) + carry))
}

fn read_times(text: Str) -> List<Bool> {
  var week = List.filled(10_080, false)
  for phrase in text.split_text("; ") {
    for (start, end) in read_phrase(phrase) {
      for minute in start..end { week[minute % week.size] = true }
    }
  }

  week
}

test "the times on a card read back as just the minutes that differ" (fine: FineStreet) {
  street = fine.street()
  for difference in differences(street) {
    place = difference.span.to - 1
    (ordered, signed) = (model.week_at(street.orders, place), model.week_at(street.signs, place))
    var unlisted =
      List.filled_by(10_080, minute => ordered[minute] != signed[minute]).count(it => it)
    expect minutes_differing(difference) == unlisted

    for mismatch in mismatches_in(difference) {
      sides = (model.turned_away(mismatch.ordered), model.turned_away(mismatch.signed))
      listed = read_times(spells(mismatch.spells))
      expect listed == List.filled_by(10_080, minute => (ordered[minute], signed[minute]) == sides)
      unlisted -= listed.count(it => it)
    }

    expect unlisted == 0
  }
}

test "a restriction's wording reads back as its hours and its users" (fine: FineStreet) {
  for stretch in fine.street().orders {
    restriction = stretch.restriction else panic("an order has a restriction")
    week = model.week_at([stretch], stretch.span.from)
    expect read_times(times(restriction.hours)) == week.map(refused => refused != 0)
    for group in Group.all {
      expect users_and_times(restriction).contains(group.label) == restriction.users.has(group)
    }
  }
}

test duration {
  59     => "59 min"
  60     => "1 h"
  61     => "1 h 1 min"
  10_079 => "167 h 59 min"
}

test space_hours {
  1      => "0.02"
  90     => "1.5"
  105    => "1.75"
  60_000 => "1,000"
}

test "several spans are named once each, in order along the street" {
  (near, far) = (Span { from: 90, to: 360 }, Span { from: 580, to: 700 })
  expect spans([far, near, far]) == "9–36 m, 58–70 m"
}
