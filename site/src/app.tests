import test_tabs { becomes_true, css, open_tab }
import ./views/helpers { cards, choose, chosen_remedies, open_panel }

with test_tabs

test "README.md's example goes from a complaint to a finished job, with the figures that it gives" {
  tab = open_tab("/")
  expect tab.texts(css(".summary dd")) == ["58.4 m", "43.6 m", "18 m", "18", "13"]
  expect cards(tab).size == 4

  tab.type("Check a complaint at", "7.5")
  expect tab.texts(css(".answer"))
    == ["Differs Monday 10:00. Order: Residents only. Signs: No waiting."]
  expect cards(tab)[0] == "6–9 m" and tab.texts(css(".extent"))[0] == "differs for 168 h a week"
  expect tab.texts(css(".remedy small"))[..2]
    == ["+1 resident space on the street", "−1 resident space in the orders"]

  choose(tab, 1, :change_sign)
  expect tab.texts(css(".totals dd")) == ["18", "13 → 14"]
  open_panel(tab, "Work lists")
  expect tab.texts(css(".sign_crew td:not(:last-child)")) == [
    "6–9 m",
    "Replace signs",
    "No waiting (At all times)",
    "Residents only (Mon–Fri 08:30–18:30)",
  ]
  expect tab.is_visible("These lists leave out 3 undecided differences.")

  tab.click("Mark done: 6–9 m")
  expect tab.texts(css(".answer .badge")) == ["Agrees"]
  expect tab.texts(css(".summary dd")) == ["61.4 m", "40.6 m", "18 m", "18", "14"]
  open_panel(tab, "Differences")
  expect cards(tab).size == 3
}

test "decisions are still there after a reload" {
  tab = open_tab("/")
  choose(tab, 3, :amend_order)
  tab.reload()
  expect chosen_remedies(tab) == ["Amend the order"]
}

test "changes are undone and redone one at a time, by button or by key" {
  tab = open_tab("/")
  expect tab.is_disabled("Undo") and tab.is_disabled("Redo")
  choose(tab, 1, :change_sign)
  choose(tab, 2, :amend_order)
  tab.click("Undo")
  expect chosen_remedies(tab) == ["Change the sign"]
  tab.press("ctrl+z")
  expect chosen_remedies(tab).is_empty()
  tab.press("ctrl+shift+z")
  tab.click("Redo")
  expect chosen_remedies(tab) == ["Change the sign", "Amend the order"]
}

test "two tabs keep each other's decisions, and Undo can't erase the other's" {
  (first, second) = (open_tab("/"), open_tab("/"))
  choose(first, 1, :change_sign)
  choose(second, 2, :amend_order)
  expect chosen_remedies(first) == ["Change the sign", "Amend the order"]
  expect first.is_disabled("Undo")
}

test "every tab fits a phone, and Show brings its difference into view" {
  set_time_limit(120s)
  tab = open_tab("/")
  tab.resize(360, 740)
  tab.click("Show difference 4")
  expect becomes_true(2s, () => 0.0 < tab.bounding_box(css(".pin")).x < 360.0)

  choose(tab, 3, :change_sign)
  for name in ["Differences", "Work lists", "Resident spaces", "Orders", "Sign survey"] {
    open_panel(tab, name)
    expect not tab.overflows_horizontally(css("html"))
  }
}

test "random use never breaks the page" {
  set_time_limit(180s)
  open_tab("/").run_random_steps(80)
}

test "she's told if what was saved can't be read" {
  tab = open_tab("/")
  expect tab.count(css(".alert.warning")) == 0
  tab.store(:unsent, "casebook", `{"streets":[]}`)
  tab.reload()
  expect tab.has_text(css(".alert.warning"), "could not be read")
}

test "streets that can't be read can still be downloaded after she has made a change" {
  damaged = `{"streets":[{"name":"Mill Lane","length":400},{"id":2,"name":"Well Walk","length":0}]}`
  tab = open_tab("/")
  tab.store(:unsent, "casebook", damaged)
  tab.reload()
  choose(tab, 1, :change_sign)
  tab.click("Download the unreadable streets")
  expect tab.downloads()[0].text() == damaged
}

test "saved text that couldn't be read is offered as it was, from then on" {
  damaged = each("Dear Sir", `{"streets":[{"name":"Mill La`, `{"roads":["Mill Lane"]}`)
  offer = "Download the unreadable streets"
  tab = open_tab("/")
  choose(tab, 2, :change_sign)
  expect not tab.is_visible(offer)

  tab.store(:unsent, "casebook", damaged)
  tab.click(offer)
  choose(tab, 1, :change_sign)
  choose(tab, 3, :change_sign)
  tab.reload()
  tab.click(offer)
  expect tab.downloads().map(file => file.text()) == [damaged, damaged]
}
