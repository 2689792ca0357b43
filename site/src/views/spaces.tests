import test_tabs { css, open_tab }
import ../rules/helpers as streets { elm_road, no_sign, no_waiting, residents }
import ../rules/street { Street }
import ./helpers { choose, open_panel, open_with_saved, set_tolerance }

with test_tabs

test "spaces are given bay by bay, for the week, and for the slider's time" {
  tab = open_tab("/")
  choose(tab, 2, :change_sign)
  choose(tab, 4, :amend_order)
  open_panel(tab, "Resident spaces")
  tab.type("Day", "saturday")
  expect tab.texts(css(".spaces-orders dd")) == ["18 → 16", "0", "900 → 800"]
  expect tab.texts(css(".spaces-signs dd")) == ["13", "4 → 0", "690 → 650"]
  expect tab.texts(css(".spaces-orders li")) == [
    "6–36 m 0 m left over 6 cars",
    "36–58 m 2 m left over 4 cars",
    "70–114 m 4 m left over 8 cars",
    "6–36 m 0 m left over 6 cars",
    "36–58 m 2 m left over 4 cars",
    "70–83 m 3 m left over 2 cars",
    "89.6–114 m 4.4 m left over 4 cars",
  ]
  expect tab.is_visible("This leaves out 18 m that has not been surveyed.")
}

test "the street's card says what its ends within tolerance cost together, unless that's nothing" {
  tab = open_with_saved([elm_road()])
  open_panel(tab, "Resident spaces")
  expect tab.texts(css(".spaces-signs .alert"))
    == ["With the ends within tolerance as ordered: +1 resident space."]
  expect tab.count(css(".alert")) == 1
  set_tolerance(tab, "0.2")
  expect tab.count(css(".alert")) == 0
}

test "a bay that measures a little long would lose a space" {
  elm = elm_road()
  tab = open_with_saved([Street { ..elm, orders: elm.signs, signs: elm.orders }])
  open_panel(tab, "Resident spaces")
  expect tab.texts(css(".totals dd")) == ["3", "4"]
  expect tab.is_visible("With the ends within tolerance as ordered: −1 resident space.")
}

test "the line about the ends leaves out work that she has decided" {
  signs = [no_waiting(0, 102), residents(102, 270), no_sign(270, 300), no_waiting(300, 400)]
  tab = open_with_saved([Street { ..elm_road(), signs }])
  choose(tab, 1, :change_sign)
  open_panel(tab, "Resident spaces")
  expect tab.count(css(".alert")) == 0

  open_panel(tab, "Work lists")
  tab.click("Mark done: 27–30 m")
  open_panel(tab, "Resident spaces")
  expect tab.is_visible("With the ends within tolerance as ordered: +1 resident space.")
}
