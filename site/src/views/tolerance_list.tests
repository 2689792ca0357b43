import test_tabs { BrowserTab, css, open_tab }
import ../rules/helpers as streets { elm_road, kept, no_sign, no_waiting, residents, zone_hours }
import ../rules/hours { Day, Hours }
import ../rules/kerb { Stretch }
import ../rules/street { Street }
import ./helpers { cards, choose, open_panel, open_with_saved, set_tolerance }

with test_tabs

const both_slivers: List<Text> = ["10–10.2 m", "29.7–30 m"]
const all_clear = "No differences beyond the 0.3 m tolerance have been found."

// Unfolds the list if need be, and reads its distances.
fn listed(tab: BrowserTab) -> List<Text> {
  if tab.count(css("details[open]")) == 0 { tab.click(css("summary")) }
  tab.texts(css(".tolerance-list td:first-child"))
}

fn with_signs(signs: List<Stretch>) -> Street { Street { ..elm_road(), signs } }

test "slivers have no cards, but rows in a list that starts folded" {
  tab = open_with_saved([elm_road(), Street { ..elm_road(), id: 1 }])
  expect cards(tab).is_empty() and tab.texts(css(".alert")) == [all_clear]
  expect tab.texts(css("[role=tab] .badge")) == ["0", "0", "3", "3"]
  expect not tab.is_visible("Show 29.7–30 m")

  tab.click("Within tolerance (2)")
  expect tab.texts(css(".tolerance-list td:nth-child(-n+3)")) == both_slivers.flat_map(kerb => [
    kerb,
    "Residents only (Mon–Fri 08:30–18:30)",
    "No waiting (At all times)",
  ])
  effects: List<Text> = [
    "No change to resident spaces on the street",
    "−1 resident space in the orders",
  ]
  expect tab.texts(css(".remedy small")) == effects + effects

  tab.click("Show 29.7–30 m")
  expect tab.value("Check a complaint at") == "29.8"
  expect tab.texts(css(".answer .badge")) == ["Within tolerance"]
  tab.type("Street", "1")
  expect not tab.is_visible("Show 29.7–30 m")
}

test "a row says when its remedy would move a space from a resident bay to a shared one" {
  orders = [residents(0, 100), kept(100, 199, [:residents, :paying])]
  signs = [residents(0, 99), kept(99, 199, [:residents, :paying])]
  tab = open_with_saved([Street { name: "Mill Lane", length: 199, tolerance: 1, orders, signs }])
  expect listed(tab) == ["9.9–10 m"]
  expect tab.texts(css(".remedy small")) == [
    "Same spaces, shared differently on the street",
    "Same spaces, shared differently in the orders",
  ]
}

test "a lower tolerance makes cards of slivers, and an empty list is absent" {
  tab = open_with_saved([elm_road()])
  set_tolerance(tab, "0.2")
  expect cards(tab) == ["29.7–30 m"] and listed(tab) == ["10–10.2 m"]
  expect tab.texts(css(".verdict strong, .numeral")) == ["1", "1"]
  expect tab.is_visible("Within tolerance (1)") and tab.count(css(".alert")) == 0
  set_tolerance(tab, "0")
  expect cards(tab) == both_slivers and tab.count(css(".tolerance-list")) == 0
}

test "a remedy from the list makes a card and a job at any tolerance, until it's taken back" {
  set_time_limit(120s)
  tab = open_with_saved([elm_road()])
  tab.click("Within tolerance (2)")
  tab.double_click(css("tr:has([aria-label='Show 10–10.2 m']) .amend_order"))
  expect tab.texts(css(".numeral.decided")) == ["1"] and listed(tab) == ["29.7–30 m"]
  expect tab.texts(css(".summary dd")) == ["39.5 m", "0.3 m", "0.2 m", "0 m", "4 → 3", "3"]

  // The space has been lost already, so the other end costs no more.
  expect tab.texts(css("td .amend_order small")) == ["No change to resident spaces in the orders"]

  open_panel(tab, "Work lists")
  for metres in ["0", "1"] {
    set_tolerance(tab, metres)
    expect tab.texts(css(".order_team td:first-child")) == ["10–10.2 m"]
  }

  open_panel(tab, "Differences")
  expect cards(tab) == ["10–10.2 m"] and tab.count(css(".toast")) == 0
  choose(tab, 1, :amend_order)
  expect cards(tab).is_empty() and listed(tab) == both_slivers
}

test "a sliver that isn't a shifted end between agreeing kerb stays a card" {
  signs = elm_road().signs
  (street, card) = each(
    (with_signs(signs[..2] + [no_waiting(297, 300)]), "29.7–30 m"),
    (with_signs(signs[1..] + [no_sign(0, 2), no_waiting(2, 102)]), "0–0.2 m"),
    (with_signs(signs[1..] + [no_waiting(0, 100), no_sign(100, 102)]), "10–10.2 m"),
    (Street { ..elm_road(), orders: elm_road().orders + [no_waiting(200, 202)] }, "20–20.2 m"),
  )
  expect cards(open_with_saved([street])) == [card]
}

test "two short signs that make one long difference are one card" {
  signs = [no_waiting(0, 102), no_waiting(102, 104), residents(104, 297), no_waiting(297, 400)]
  tab = open_with_saved([with_signs(signs)])
  expect cards(tab) == ["10–10.4 m"] and listed(tab) == ["29.7–30 m"]
}

test "once the bay between them is put right, only the undecided sliver is within tolerance" {
  set_time_limit(120s)
  six_days = kept(102, 297, [:residents], hours: Hours { ..zone_hours, days: Day.all[..6] })
  tab = open_with_saved([with_signs([no_waiting(0, 102), six_days, no_waiting(297, 400)])])
  expect cards(tab) == ["10–10.2 m", "10.2–29.7 m", "29.7–30 m"]
  for number in [1, 2] { choose(tab, number, :change_sign) }
  open_panel(tab, "Work lists")
  tab.click("Mark done: 10.2–29.7 m")
  expect tab.texts(css(".sign_crew td:first-child")) == ["10–10.2 m"]
  open_panel(tab, "Differences")
  expect cards(tab) == ["10–10.2 m"] and listed(tab) == ["29.7–30 m"]
}

test "an end may shift either way, and against kerb that has no restriction" {
  elm = elm_road()
  tab = open_with_saved([
    each(
      Street { ..elm, orders: elm.orders[..2], signs: elm.signs[..2] + [no_sign(297, 400)] },
      Street { ..elm, orders: elm.signs, signs: elm.orders },
    ),
  ])
  expect cards(tab).is_empty() and listed(tab) == both_slivers
}

test "a gap in the survey is still given beside the message about the tolerance" {
  tab = open_with_saved([Street { ..elm_road(), length: 500 }])
  expect tab.texts(css(".alert, .gap b")) == [all_clear, "40–50 m has not been surveyed."]
}

test "the list of differences within tolerance fits a phone" {
  set_time_limit(120s)
  tab = open_with_saved([elm_road()])
  tab.resize(360, 740)
  expect listed(tab) == both_slivers and not tab.overflows_horizontally(css("html"))
}
