import test_tabs { BrowserTab, css, open_tab }
import ../rules/helpers as streets { elm_road }
import ./helpers { choose, open_with_saved, set_tolerance }

with test_tabs

test "the summary adds up the kerb and the spaces" {
  tab = open_tab("/")
  expect tab.texts(css(".lengths dd")) == ["58.4 m", "43.6 m", "18 m"]
  expect tab.texts(css(".totals dd")) == ["{6 + 4 + 8}", "{5 + 4 + 2 + 2}"]
  choose(tab, 1, :change_sign)
  choose(tab, 4, :amend_order)
  expect tab.texts(css(".totals dd")) == ["18 → 16", "13 → 14"]
}

test "the summary has a fourth length while the tolerance is above 0" {
  tab = open_with_saved([elm_road()])
  expect tab.texts(css(".lengths dt")) == ["Agrees", "Within tolerance", "Differs", "Not surveyed"]
  expect tab.texts(css(".summary dd")) == ["39.5 m", "0.5 m", "0 m", "0 m", "4", "3"]
  set_tolerance(tab, "0.1")
  expect tab.texts(css(".summary dd")) == ["39.5 m", "0 m", "0.5 m", "0 m", "4", "3"]
  set_tolerance(tab, "0")
  expect tab.texts(css(".lengths dt")) == ["Agrees", "Differs", "Not surveyed"]
  expect tab.texts(css(".summary dd")) == ["39.5 m", "0.5 m", "0 m", "4", "3"]
}

fn lengths_in_each_row(tab: BrowserTab) -> List<Int> {
  var rows = Map<Int, Int>()
  for box in tab.bounding_boxes(css(".lengths > div")) {
    rows.get_or_insert(box.y.to_int() else panic("a box has a place"), 0) += 1
  }

  rows.values()
}

test "a phone has the four lengths two by two, and three of them in one row" {
  set_time_limit(120s)
  tab = open_with_saved([elm_road()])
  tab.resize(1280, 800)
  expect lengths_in_each_row(tab) == [4]

  tab.resize(390, 800)
  expect lengths_in_each_row(tab) == [2, 2] and not tab.overflows_horizontally(css("html"))
  boxes = tab.bounding_boxes(css(".lengths > div"))
  expect boxes[0].x == boxes[2].x and boxes[1].x == boxes[3].x

  set_tolerance(tab, "0")
  expect lengths_in_each_row(tab) == [3]
}
