import test_tabs { BrowserTab, css, open_tab }
import ../rules/helpers as streets { kept, residents, weekdays, zone_hours }
import ../rules/hours { Day, Hours }
import ../rules/kerb { Stretch }
import ../rules/street { Street }
import ./helpers {
  add_street, begin_stretch, cards, choose, chosen_remedies, open_panel, open_with_saved, save,
  set_tolerance,
}

with test_tabs

test "each place and period that differs is listed" {
  tab = open_tab("/")
  expect cards(tab) == ["6–9 m", "36–58 m", "58–70 m", "83–89.6 m"]
  expect tab.texts(css(".extent")) == [168, 10, 9, 168].map(hours => "differs for {hours} h a week")

  out_of_hours = "Mon–Thu 18:30–08:30 next day; Fri 18:30 to Mon 08:30"
  expect tab.texts(css(".mismatches b")) == [
    "Mon–Fri 08:30–18:30",
    out_of_hours,
    "Sat 08:30–18:30",
    "Mon, Sat, Sun 00:00–03:00",
    "Mon–Fri 08:30–18:30",
    out_of_hours,
  ]
  expect tab.texts(css(".difference:first-child .mismatches span"))
    == ["Order: Residents only. Signs: No waiting.", "Order: Anyone may park. Signs: No waiting."]
  expect tab.texts(css(".difference:last-child .extract b")) == ["Residents only"]
  expect tab.texts(css(".difference:last-child .plate b")) == ["Blue Badge only"]
  expect tab.texts(css(".gap b")) == ["102–120 m has not been surveyed."]
}

test "each remedy says what it would do to resident spaces" {
  tab = open_tab("/")
  expect tab.texts(css(".change_sign small")) == [
    "+1 resident space on the street",                    // 27 m becomes 30 m.
    "Same spaces, −40 space-hours a week on the street",  // Four cars lose ten hours.
    "No change to resident spaces on the street",
    "+2 resident spaces on the street",  // 13 m and 12.4 m become 32 m.
  ]
  expect tab.texts(css(".amend_order small")) == [
    "−1 resident space in the orders",
    "Same spaces, +40 space-hours a week in the orders",
    "No change to resident spaces in the orders",
    "−2 resident spaces in the orders",  // 44 m becomes 13 m and 24.4 m.
  ]
}

const nights = Hours { days: weekdays, start: 20 * 60, end: 6 * 60 }

fn remedies_on_mill_lane(order: Stretch, sign: Stretch) -> List<Text> {
  street = Street { name: "Mill Lane", length: 400, orders: [order], signs: [sign] }
  open_with_saved([street]).texts(css(".remedy small"))
}

fn on_both_sides(effect: Str) -> List<Text> { ["{effect} on the street", "{effect} in the orders"] }

test "a remedy says when the same spaces would be kept at other hours" {
  sign = each(
    kept(0, 400, [:residents], hours: nights),
    kept(0, 400, [:residents], hours: Hours { ..zone_hours, start: 8 * 60, end: 18 * 60 }),
    kept(0, 400, [:residents, :paying], hours: nights),
  )
  expect remedies_on_mill_lane(residents(0, 400), sign)
    == on_both_sides("Same spaces, at other hours")
}

test "a remedy says when the same spaces would be shared differently" {
  shared = kept(0, 400, [:residents, :paying])
  expect remedies_on_mill_lane(residents(0, 400), shared)
    == on_both_sides("Same spaces, shared differently")
}

test "a remedy gives a change in space-hours, rather than saying that the hours have moved" {
  six_days = kept(0, 400, [:residents], hours: Hours { ..zone_hours, days: Day.all[..6] })
  expect remedies_on_mill_lane(residents(0, 400), six_days)[1]
    == "Same spaces, +80 space-hours a week in the orders"
}

test "a remedy says no change if residents only share with someone else, or if no car fits" {
  (order, sign) = each(
    (kept(0, 400, [:residents, :paying]), kept(0, 400, [:residents, :business])),
    (residents(0, 40), kept(0, 40, [:residents], hours: nights)),
  )
  expect remedies_on_mill_lane(order, sign) == on_both_sides("No change to resident spaces")
}

test "a decision can be changed, and taken back" {
  tab = open_tab("/")
  choose(tab, 2, :change_sign)
  choose(tab, 2, :amend_order)
  expect chosen_remedies(tab) == ["Amend the order"]
  choose(tab, 2, :amend_order)
  expect chosen_remedies(tab).is_empty()
}

test "Show goes to a place and a time that differ" {
  tab = open_tab("/")
  for number in 1..=4 {
    tab.click("Show difference {number}")
    expect tab.texts(css(".answer .badge")) == ["Differs"]
  }

  expect tab.value("Check a complaint at") == "86.3"
}

test "the widest tolerance hides none of the example's faults" {
  tab = open_tab("/")
  set_tolerance(tab, "1")
  expect cards(tab) == ["6–9 m", "36–58 m", "58–70 m", "83–89.6 m"]
  expect tab.texts(css(".gap b")) == ["102–120 m has not been surveyed."]
}

test "a street is said to agree only once all of it has been surveyed" {
  tab = open_tab("/")
  add_street(tab, "Mill Lane", "40")
  open_panel(tab, "Differences")
  tab.click("Enter the survey for 0–40 m")
  tab.type("To (m)", "39.9")
  tab.type("What is here", "no_sign")
  tab.click("Save")
  expect tab.count(css(".alert.success")) == 0
  tab.click("Enter the survey for 39.9–40 m")
  tab.type("What is here", "no_sign")
  tab.click("Save")
  expect tab.count(css(".alert.success")) == 1
}

fn message_in_differences(tab: BrowserTab) -> List<Text> {
  open_panel(tab, "Differences")
  tab.texts(css(".alert"))
}

test "a new street with no differences says how far its survey has got" {
  set_time_limit(120s)
  tab = open_tab("/")
  add_street(tab, "Mill Lane", "40")
  expect message_in_differences(tab) == [
    "There is nothing to compare yet. Enter the orders, and then the signs that the survey found.",
  ]
  open_panel(tab, "Resident spaces")
  for card in [".spaces-orders", ".spaces-signs"] {
    expect tab.texts(css("{card} p.muted")) == ["No bay is kept for residents."]
  }

  for (panel, to) in [("Orders", "40"), ("Sign survey", "20")] {
    begin_stretch(tab, panel, :bay, "0", to)
    expect save(tab) is none
  }

  expect message_in_differences(tab)
    == ["There are no differences on the kerb that has been surveyed so far."]
  expect tab.texts(css(".totals dt, .totals dd"))[2..] == ["Resident spaces surveyed so far", "4"]

  begin_stretch(tab, "Sign survey", :bay, "20", "40")
  expect save(tab) is none
  expect message_in_differences(tab)
    == ["The signs agree with the orders along the whole kerb, all week."]
  expect tab.texts(css(".totals dt, .totals dd"))[2..] == ["Resident spaces on the street", "8"]
  open_panel(tab, "Work lists")
  expect tab.texts(css(".surveyors p")) == ["The whole kerb has been surveyed."]
}
