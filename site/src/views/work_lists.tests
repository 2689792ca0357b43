import csv
import test_tabs { BrowserTab, css, open_tab }
import ../example { example_street }
import ../rules/helpers as streets {
  decided_both_ways, differences, elm_road, kept, no_sign, residents, street_of,
}
import ../rules/hours { Hours }
import ../rules/street { Street }
import ./helpers {
  add_street, backup_of, choose, open_backup, open_panel, open_with_saved, set_tolerance, verdicts,
}

with test_tabs

fn with_three_decisions() -> BrowserTab {
  tab = open_tab("/")
  choose(tab, 4, :amend_order)
  choose(tab, 1, :change_sign)
  choose(tab, 2, :amend_order)
  open_panel(tab, "Work lists")
  tab
}

test "each decision and each gap goes to its own team" {
  tab = with_three_decisions()
  expect tab.texts(css(".sign_crew td:not(:last-child)")) == [
    "6–9 m",
    "Replace signs",
    "No waiting (At all times)",
    "Residents only (Mon–Fri 08:30–18:30)",
  ]
  expect tab.texts(css(".order_team td:not(:last-child)")) == [
    "36–58 m",
    "Vary the order",
    "Residents or Pay by phone (Mon–Fri 08:30–18:30)",
    "Residents or Pay by phone (Mon–Sat 08:30–18:30)",
    "83–89.6 m",
    "Vary the order",
    "Residents only (Mon–Fri 08:30–18:30)",
    "Blue Badge only (At all times)",
  ]
  expect tab.texts(css(".surveyors td:not(:last-child)"))[..2] == ["102–120 m", "Survey the kerb"]
  expect tab.is_visible("These lists leave out 1 undecided difference.")
  expect tab.texts(css("[role=tab] .badge")) == ["4", "4", "8", "8"]
}

test "a difference stays until its work is done, and a double click does one job" {
  tab = with_three_decisions()
  expect verdicts(tab).has("36–58 m: Differs at other times")
  tab.double_click("Mark done: 36–58 m")
  expect verdicts(tab).has("36–58 m: Agrees") and not tab.is_visible("Mark done: 36–58 m")
  expect tab.is_visible("Mark done: 83–89.6 m") and tab.count(css(".toast[data-kind=info]")) == 0
  tab.click("Undo")
  expect tab.is_visible("Mark done: 36–58 m")
}

test "marking a job done records no sign that its card and its list left out" {
  street = street_of([kept(0, 300, []), residents(100, 200)], [no_sign(0, 300)])
  tab = open_tab("/")
  open_backup(tab, backup_of([street]))
  expect tab.texts(css(".extract p"))
    == ["No waiting Mon–Fri 08:30–18:30", "Residents only Mon–Fri 08:30–18:30 at 10–20 m"]

  choose(tab, 1, :change_sign)
  open_panel(tab, "Work lists")
  expect tab.texts(css(".sign_crew td"))[..4] == [
    "0–30 m",
    "Put up signs",
    "No sign",
    "No waiting (Mon–Fri 08:30–18:30) Residents only (Mon–Fri 08:30–18:30) at 10–20 m",
  ]

  tab.click("Mark done: 0–30 m")
  open_panel(tab, "Sign survey")
  expect tab.texts(css("tbody td:first-child")) == ["0–30 m", "10–20 m"]
}

data Line { team: Text, to: Text, now: Text, wanted: Text }

Line is csv.Csv {
  team as "Team"
  to as "To (m)"
  now as "Now"
  wanted as "Should be"
}

test "the download has every job" {
  tab = with_three_decisions()
  tab.click("Download CSV")
  lines = csv.decode<Line>(tab.downloads()[0].text(), ',')
  expect lines[0].now == "No waiting (At all times)"
  expect lines[0].wanted == "Residents only (Mon–Fri 08:30–18:30)"
  expect lines.map(line => "{line.team} {line.to}") == [
    "Sign crew 9",
    "Traffic orders team 58",
    "Traffic orders team 89.6",
    "Surveyors 120",
    "Undecided ",
  ]
}

test "a printout has the street's name and its jobs, and no controls" {
  tab = with_three_decisions()
  tab.set_printing(true)
  expect tab.is_visible(css("h1")) and tab.is_visible("Replace signs")
  expect not tab.is_visible("Mark done: 6–9 m") and not tab.is_visible("Time of week")
}

test "a difference that was saved as decided both ways goes to one team" {
  street = example_street()
  decisions = decided_both_ways(differences(street)[0])
  tab = open_with_saved([Street { ..street, decisions }])
  open_panel(tab, "Work lists")
  expect tab.texts(css("td:nth-child(2)")) == ["Replace signs", "Survey the kerb"]
  expect tab.is_visible("These lists leave out 3 undecided differences.")
}

test "whatever decisions were saved, the jobs are those of the cards that show as decided" {
  set_time_limit(120s)
  example = example_street()
  street = each(
    Street { name: "Too Short", length: 50 },
    Street { ..example, signs: [] },
    Street { ..example, signs: example.signs[..3] },
    example,
  )

  decisions = differences(example).flat_map(decided_both_ways)
  tab = open_with_saved([Street { ..street, decisions }])
  decided = tab.texts(css(".decided + h2"))
  expect decided.size == differences(street).size
  open_panel(tab, "Work lists")
  expect tab.texts(css(".sign_crew td:first-child, .order_team td:first-child")) == decided
}

fn download(tab: BrowserTab) -> List<Text> {
  open_panel(tab, "Work lists")
  tab.click("Download CSV")
  files = tab.downloads()
  files[files.size - 1].text().replace("\u{feff}", "").lines().map(line => "{line}")
}

test "the download ends by saying how many differences are undecided, while any are" {
  set_time_limit(120s)
  street = `Tanner’s Grove,"N16, north side"`
  survey_job = "{street},Surveyors,102,120,Survey the kerb,Not surveyed,Every sign recorded"
  tab = open_tab("/")
  expect download(tab) == [
    "Street,Side,Team,From (m),To (m),Work,Now,Should be",
    survey_job,
    "{street},Undecided,,,These lists leave out 4 undecided differences.,,",
  ]

  open_panel(tab, "Differences")
  for number in 1..=3 { choose(tab, number, :change_sign) }
  expect download(tab).last()
    == "{street},Undecided,,,These lists leave out 1 undecided difference.,,"

  open_panel(tab, "Differences")
  choose(tab, 4, :amend_order)
  expect download(tab).last() == survey_job
}

test "the page, the printout and the download say how many are within tolerance" {
  set_time_limit(120s)
  tab = open_with_saved([elm_road()])
  both = "These lists leave out 2 differences within the 0.3 m tolerance."
  expect download(tab)[1..] == ["Elm Road,,Within tolerance,,,{both},,"]
  expect tab.texts(css(".alert")) == [both]
  tab.set_printing(true)
  expect tab.is_visible(both)
  tab.set_printing(false)

  set_tolerance(tab, "0.2")
  one = "These lists leave out 1 difference within the 0.2 m tolerance."
  other = "These lists leave out 1 undecided difference."
  expect tab.texts(css(".alert")) == [one, other]
  expect download(tab)[1..]
    == ["Elm Road,,Within tolerance,,,{one},,", "Elm Road,,Undecided,,,{other},,"]

  set_tolerance(tab, "0")
  expect tab.texts(css(".alert")) == ["These lists leave out 2 undecided differences."]
}

test "an order for 24 hours from Sunday differs until Monday, to the street's end, and is revoked" {
  ban = kept(0, 400, [], hours: Hours { days: [:sunday], start: 10 * 60, end: 10 * 60 })
  tab = open_with_saved([
    Street { name: "Mill Lane", length: 400, orders: [ban], signs: [no_sign(0, 400)] },
  ])
  expect tab.texts(css(".extent, .mismatches b"))
    == ["differs for 24 h a week", "Sun 10:00–10:00 next day"]

  tab.type("Check a complaint at", "40")
  tab.type("Day", "monday")
  for (time, verdict) in [("09:59", "Differs"), ("10:00", "Agrees")] {
    tab.type("Time", time)
    expect tab.texts(css(".answer .badge")) == [verdict]
  }

  choose(tab, 1, :amend_order)
  open_panel(tab, "Work lists")
  expect tab.texts(css(".order_team td:not(:last-child)"))
    == ["0–40 m", "Revoke the order", "No waiting (Sun 10:00–10:00 next day)", "No order"]
}

test "a spreadsheet can't take a street's name in the download for a formula" {
  tab = open_tab("/")
  add_street(tab, "=1+1", "40")
  expect tab.texts(css("h1")) == ["=1+1"]
  expect download(tab)[1..]
    == [`"'=1+1","","Surveyors","0","40","Survey the kerb","Not surveyed","Every sign recorded"`]
}
