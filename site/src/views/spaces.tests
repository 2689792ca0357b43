import test_tabs { css, open_tab }
import ../rules/helpers as streets { elm_road }
import ./helpers { choose, open_panel, open_with_saved, set_tolerance }

with test_tabs

test "the summary adds up the kerb and the spaces" {
  tab = open_tab("/")
  expect tab.texts(css(".lengths dd")) == ["58.4 m", "43.6 m", "18 m"]
  expect tab.texts(css(".totals dd")) == ["{6 + 4 + 8}", "{5 + 4 + 2 + 2}"]
  choose(tab, 1, :change_sign)
  choose(tab, 4, :amend_order)
  expect tab.texts(css(".totals dd")) == ["18 → 16", "13 → 14"]
}

test "the summary has a fourth length while the tolerance is above 0" {
  tab = open_with_saved([elm_road()])
  expect tab.texts(css(".lengths dt")) == ["Agrees", "Within tolerance", "Differs", "Not surveyed"]
  expect tab.texts(css(".summary dd")) == ["39.5 m", "0.5 m", "0 m", "0 m", "4", "3"]
  set_tolerance(tab, "0.1")
  expect tab.texts(css(".summary dd")) == ["39.5 m", "0 m", "0.5 m", "0 m", "4", "3"]
  set_tolerance(tab, "0")
  expect tab.texts(css(".lengths dt")) == ["Agrees", "Differs", "Not surveyed"]
  expect tab.texts(css(".summary dd")) == ["39.5 m", "0.5 m", "0 m", "4", "3"]
}

test "spaces are given bay by bay, for the week, and for the slider's time" {
  tab = open_tab("/")
  choose(tab, 2, :change_sign)
  choose(tab, 4, :amend_order)
  open_panel(tab, "Resident spaces")
  tab.type("Day", "saturday")
  expect tab.texts(css(".spaces-orders dd")) == ["18 → 16", "0", "900 → 800"]
  expect tab.texts(css(".spaces-signs dd")) == ["13", "4 → 0", "690 → 650"]
  expect tab.texts(css(".spaces-orders li")) == [
    "6–36 m 0 m left over 6 cars",
    "36–58 m 2 m left over 4 cars",
    "70–114 m 4 m left over 8 cars",
    "6–36 m 0 m left over 6 cars",
    "36–58 m 2 m left over 4 cars",
    "70–83 m 3 m left over 2 cars",
    "89.6–114 m 4.4 m left over 4 cars",
  ]
  expect tab.is_visible("This leaves out 18 m that has not been surveyed.")
}
