import csv
import test_tabs { BrowserTab, css, open_tab }
import ./helpers { choose, open_panel, verdicts }

with test_tabs

fn with_three_decisions() -> BrowserTab {
  tab = open_tab("/")
  choose(tab, 4, :amend_order)
  choose(tab, 1, :change_sign)
  choose(tab, 2, :amend_order)
  open_panel(tab, "Work lists")
  tab
}

test "each decision and each gap goes to its own team" {
  tab = with_three_decisions()
  expect tab.texts(css(".sign_crew td:not(:last-child)")) == [
    "6–9 m",
    "Replace signs",
    "No waiting (At all times)",
    "Residents only (Mon–Fri 08:30–18:30)",
  ]
  expect tab.texts(css(".order_team td:not(:last-child)")) == [
    "36–58 m",
    "Vary the order",
    "Residents or Pay by phone (Mon–Fri 08:30–18:30)",
    "Residents or Pay by phone (Mon–Sat 08:30–18:30)",
    "83–89.6 m",
    "Vary the order",
    "Residents only (Mon–Fri 08:30–18:30)",
    "Blue Badge only (At all times)",
  ]
  expect tab.texts(css(".surveyors td:not(:last-child)"))[..2] == ["102–120 m", "Survey the kerb"]
  expect tab.is_visible("These lists leave out 1 undecided difference.")
  expect tab.texts(css("[role=tab] .badge")) == ["4", "4", "8", "8"]
}

test "a difference stays until its work is done, and a double click does one job" {
  tab = with_three_decisions()
  expect verdicts(tab).has("36–58 m: Differs at other times")
  tab.double_click("Mark done: 36–58 m")
  expect verdicts(tab).has("36–58 m: Agrees") and not tab.is_visible("Mark done: 36–58 m")
  expect tab.is_visible("Mark done: 83–89.6 m") and tab.count(css(".toast[data-kind=info]")) == 0
  tab.click("Undo")
  expect tab.is_visible("Mark done: 36–58 m")
}

data Line { team: Text, to: Text, now: Text, wanted: Text }

Line is csv.Csv {
  team as "Team"
  to as "To (m)"
  now as "Now"
  wanted as "Should be"
}

test "the download has every job" {
  tab = with_three_decisions()
  tab.click("Download CSV")
  lines = csv.decode<Line>(tab.downloads()[0].text(), ',')
  expect lines[0].now == "No waiting (At all times)"
  expect lines[0].wanted == "Residents only (Mon–Fri 08:30–18:30)"
  expect lines.map(line => "{line.team} {line.to}")
    == ["Sign crew 9", "Traffic orders team 58", "Traffic orders team 89.6", "Surveyors 120"]
}

test "a printout has the street's name and its jobs, and no controls" {
  tab = with_three_decisions()
  tab.set_printing(true)
  expect tab.is_visible(css("h1")) and tab.is_visible("Replace signs")
  expect not tab.is_visible("Mark done: 6–9 m") and not tab.is_visible("Time of week")
}
