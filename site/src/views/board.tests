import test_tabs { BrowserTab, css, open_tab, wait }
import ../rules/helpers as streets {
  elm_road, kept, no_sign, no_waiting, residents, street_of, zone_hours,
}
import ../rules/hours { Hours }
import ../rules/street { Street }
import ./helpers { choose, open_with_saved, set_tolerance, verdicts }

with test_tabs

test "the two kerbs are drawn as they are on Monday morning" {
  tab = open_tab("/")
  expect tab.texts(css(".lane-orders .bay")) == [
    "No waiting",
    "Residents only",
    "Residents or Pay by phone",
    "Loading only",
    "Residents only",
    "No waiting",
  ]
  expect tab.texts(css(".lane-signs .others")) == ["Loading only", "Blue Badge only"]
  expect tab.count(css(".lane-orders .residents .car")) == 6 + 8
  expect tab.count(css(".lane-signs .residents .car")) == 5 + 2 + 2
  expect tab.attribute(css(".unknown"), "aria-label") == "102–120 m: Not surveyed"

  style = tab.attribute(css(".unknown"), "style") else ""
  expect style.contains("left: 85%") and style.contains("width: 15%")
}

test "the slider shows Sunday night's ban still in force on Monday morning" {
  tab = open_tab("/")
  expect tab.texts(css(".verdict.now strong")) == ["1", "4"]
  tab.type("Time of week", "60")
  expect tab.value("Day") == "monday" and tab.value("Time") == "01:00"
  expect tab.texts(css(".verdict.now strong")) == ["1", "3", "4"]
  expect tab.texts(css(".lane-orders .bay"))[3] == "No waiting"
  expect tab.texts(css(".lane-signs .bay"))[3] == "Anyone may park"
}

test "playing goes round the end of the week, until a time is chosen" {
  tab = open_tab("/")
  tab.type("Day", "sunday")
  tab.type("Time", "23:00")
  tab.click("Play the week")
  wait(1s)
  expect tab.value("Day") == "monday"
  tab.type("Time of week", "600")
  wait(1s)
  expect tab.value("Time") == "10:00" and tab.is_visible("Play the week")
}

test "a complaint is answered for its place and time" {
  tab = open_tab("/")
  tab.type("Check a complaint at", "40")
  expect tab.texts(css(".answer .badge")) == ["Agrees"]
  tab.type("Day", "saturday")
  expect tab.texts(css(".answer"))
    == ["Differs Saturday 10:00. Order: Anyone may park. Signs: Residents or Pay by phone."]

  // The order is at rest here, and no sign is recorded, but that isn't agreement.
  tab.type("Check a complaint at", "105")
  expect tab.texts(css(".answer"))
    == ["Not surveyed Saturday 10:00. Order: Anyone may park. Signs: Unknown."]
  tab.type("Check a complaint at", "120.1")
  expect tab.texts(css(".answer")) == ["Enter a distance from 0 to 120 m, to the nearest 0.1 m."]
}

test "the chart draws Saturday's difference in its place, and a click on it goes there" {
  tab = open_tab("/")
  tab.resize(1300, 1000)
  saturday = css(".week-map .column:nth-child(4) .mismatch")
  (chart, patch) = (tab.bounding_box(css(".week-map")), tab.bounding_box(saturday))
  expect ((patch.x - chart.x) / chart.width * 120.0).round() == 36.0
  expect (patch.width / chart.width * 120.0).round() == 22.0
  expect ((patch.y - chart.y) / chart.height * 336.0).round() == 5.0 * 48.0 + 17.0
  expect (patch.height / chart.height * 168.0).round() == 10.0

  tab.point_at(saturday, patch.width / 2.0, patch.height / 2.0)
  tab.pointer_down()
  tab.pointer_up()
  expect tab.value("Day") == "saturday" and tab.texts(css(".answer .badge")) == ["Differs"]
}

test "the preview shows the decided work as done, and ends when there's none" {
  tab = open_tab("/")
  choose(tab, 1, :change_sign)
  tab.click("Show after the work")
  expect verdicts(tab)[1..3] == ["6–36 m: Agrees", "36–58 m: Differs at other times"]
  expect tab.count(css(".lane-signs .residents .car")) == 6 + 2 + 2
  tab.click("Undo")
  choose(tab, 1, :amend_order)
  expect verdicts(tab)[1] == "6–9 m: Differs now"
}

test "the pin, the chart's time line and the slider's marks are where they should be" {
  tab = open_tab("/")
  tab.resize(1300, 1000)
  for number in [1, 3, 4] { choose(tab, number, :change_sign) }
  tab.click("Show after the work")
  tab.type("Check a complaint at", "86")
  tab.type("Time of week", "{2 * 24 * 60}")
  expect tab.texts(css(".answer .badge")) == ["Agrees"]

  chart = tab.bounding_box(css(".week-map"))
  (pin, line) = (tab.bounding_box(css(".pin")), tab.bounding_box(css(".time-line")))
  expect ((pin.x + pin.width / 2.0 - chart.x) / chart.width * 120.0).round() == 86.0
  expect ((line.y + line.height / 2.0 - chart.y) / chart.height * 168.0).round() == 48.0

  // Only Saturday's difference is left, from 08:30 for ten hours.
  (week, mark) = (tab.bounding_box(css(".week")), tab.bounding_box(css(".mark")))
  expect ((mark.x - week.x) / week.width * 336.0).round() == 5.0 * 48.0 + 17.0
  expect (mark.width / week.width * 168.0).round() == 10.0
}

test "the slider's mark for the week's last minute isn't cut off" {
  last_minute = kept(0, 300, [], hours: Hours { days: [:sunday], start: 1439, end: 0 })
  tab = open_with_saved([street_of([last_minute], [no_sign(0, 300)])])
  (week, mark) = (tab.bounding_box(css(".week")), tab.bounding_box(css(".mark")))
  expect mark.width == 2.0 and mark.x + mark.width <= week.x + week.width
}

fn answer_at(tab: BrowserTab, target: Str, x: F64, y: F64) -> List<Text> {
  tab.point_at(target, x, y)
  tab.pointer_down()
  tab.pointer_up()
  tab.texts(css(".answer .badge"))
}

test "a click on the red line for half an hour's difference says that it differs" {
  early = kept(0, 300, [:residents], hours: Hours { ..zone_hours, start: zone_hours.start - 30 })
  tab = open_with_saved([street_of([residents(0, 300)], [early])])
  tab.resize(1300, 1000)
  expect answer_at(tab, css(".mismatch:first-of-type"), 50.0, 0.1) == ["Differs"]
}

test "a click gives the verdict that's drawn under it, right up to its corners" {
  set_time_limit(120s)
  one_minute = kept(2, 4, [], hours: Hours { days: [:friday], start: 607, end: 608 })
  tab = open_with_saved([
    Street {
      name: "Short Cut",
      length: 10,
      orders: [one_minute],
      signs: [no_sign(0, 6), no_sign(8, 10)],
    },
  ])
  tab.resize(1300, 1000)

  for (selector, verdict) in [
    (".mismatch", "Differs"),
    (".column:nth-of-type(3)", "Agrees"),
    (".column.unsurveyed", "Not surveyed"),
    (".unknown", "Not surveyed"),
  ] {
    box = tab.bounding_box(css(selector))
    for x in [2.0, box.width - 2.0] {
      for y in [0.5, box.height - 1.0] { expect answer_at(tab, css(selector), x, y) == [verdict] }
    }
  }
}

test "a click on either edge of an enlarged mark checks that mark's own kerb" {
  set_time_limit(120s)
  signs = [residents(0, 100), no_sign(100, 101), residents(101, 200), residents(201, 4000)]
  tab = open_with_saved([
    Street { name: "Long Lane", length: 4000, orders: [residents(0, 4000)], signs },
  ])
  tab.resize(1366, 900)

  for (selector, place, verdict) in [
    (".verdict.differs", "10", "Differs"),
    (".verdict.unsurveyed", "20", "Not surveyed"),
    (".mismatch:nth-of-type(3)", "10", "Differs"),
    (".column.unsurveyed", "20", "Not surveyed"),
  ] {
    for x in [0.6, 5.4] {
      tab.type("Check a complaint at", "")
      expect answer_at(tab, css(selector), x, 4.0) == [verdict]
      expect tab.value("Check a complaint at") == place
    }
  }
}

test "kerb within tolerance is never red, on the chart or the slider either" {
  tab = open_with_saved([elm_road()])
  expect verdicts(tab) == [
    "0–10 m: Agrees",
    "10–10.2 m: Within tolerance",
    "10.2–29.7 m: Agrees",
    "29.7–30 m: Within tolerance",
    "30–40 m: Agrees",
  ]
  expect tab.count(css("#board .differs, .verdict strong, .mismatch, .mark")) == 0

  // A sliver's week has five working days, and six spells around them.
  expect tab.count(css(".tolerated")) == 2 * 11
  set_tolerance(tab, "0.2")
  expect verdicts(tab)[3] == "29.7–30 m: Differs now"
  expect [".tolerated", ".mismatch", ".mark"].map(drawn => tab.count(css(drawn))) == [11, 11, 11]
}

test "a complaint is within tolerance only where and when it would otherwise differ" {
  tab = open_with_saved([elm_road()])
  tab.type("Check a complaint at", "10.1")
  expect tab.texts(css(".answer"))
    == ["Within tolerance Monday 10:00. Order: Residents only. Signs: No waiting."]

  set_tolerance(tab, "0.2")
  for (place, verdict) in [
    ("9.9", "Agrees"), ("10", "Within tolerance"), ("10.2", "Agrees"), ("29.7", "Differs"),
  ] {
    tab.type("Check a complaint at", place)
    expect tab.texts(css(".answer .badge")) == [verdict]
  }
}

test "a complaint about a sliver agrees at a time when both sides allow the same" {
  street = street_of([residents(0, 200)], [residents(0, 199), no_sign(199, 300)])
  tab = open_with_saved([Street { ..street, tolerance: 1 }])
  tab.type("Check a complaint at", "19.9")
  expect tab.texts(css(".answer .badge")) == ["Within tolerance"]
  tab.type("Day", "sunday")
  expect tab.texts(css(".answer .badge")) == ["Agrees"]
}

test "the preview allows the tolerance on the street as it will be" {
  signs = [no_waiting(0, 102), no_sign(102, 297), no_waiting(297, 400)]
  tab = open_with_saved([Street { ..elm_road(), signs }])
  expect tab.texts(css(".verdict strong")) == ["1", "2", "3"]
  choose(tab, 2, :change_sign)
  tab.click("Show after the work")
  expect tab.texts(css(".verdict.within_tolerance")) == ["Within tolerance", "Within tolerance"]
  tab.type("Check a complaint at", "10.1")
  expect tab.texts(css(".answer .badge")) == ["Within tolerance"]
}
