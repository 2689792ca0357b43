import test_tabs { BrowserTab, css }
import ../rules/helpers as streets { elm_road }
import ./helpers { open_with_saved, set_tolerance }

with test_tabs

fn lengths_in_each_row(tab: BrowserTab) -> List<Int> {
  var rows = Map<Int, Int>()
  for box in tab.bounding_boxes(css(".lengths > div")) {
    rows.get_or_insert(box.y.to_int() else panic("a box has a place"), 0) += 1
  }

  rows.values()
}

test "a phone has the four lengths two by two, and three of them in one row" {
  set_time_limit(120s)
  tab = open_with_saved([elm_road()])
  tab.resize(1280, 800)
  expect lengths_in_each_row(tab) == [4]

  tab.resize(390, 800)
  expect lengths_in_each_row(tab) == [2, 2] and not tab.overflows_horizontally(css("html"))
  boxes = tab.bounding_boxes(css(".lengths > div"))
  expect boxes[0].x == boxes[2].x and boxes[1].x == boxes[3].x

  set_tolerance(tab, "0")
  expect lengths_in_each_row(tab) == [3]
}
