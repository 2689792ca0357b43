import test_tabs { BrowserTab, css, open_tab }

with test_tabs

fn point_at_metres(tab: BrowserTab, metres: F64) {
  tape = css(".tape-signs")
  tab.point_at(tape, tab.bounding_box(tape).width * metres / 120.0, 30.0)
}

fn start_drag(from: F64, to: F64) -> BrowserTab {
  tab = open_tab("/")
  tab.resize(1300, 1000)
  point_at_metres(tab, from)
  tab.pointer_down()
  point_at_metres(tab, to)
  tab
}

test "a drag, even a backward one, starts a stretch that meets its neighbour" {
  tab = start_drag(95.1, 89.3)
  tab.pointer_up()
  expect tab.is_visible("New sign")
  expect (tab.value("From (m)"), tab.value("To (m)")) == ("89.6", "95")
}

test "Escape abandons a drag" {
  tab = start_drag(25.0, 50.0)
  expect tab.texts(css(".measured")) == ["25–50 m"]
  tab.press("escape")
  tab.pointer_up()
  expect tab.count(css(".measured")) == 0 and not tab.is_visible("New sign")
}

test "a click that wobbles checks the place, and starts no stretch" {
  tab = start_drag(86.1, 86.4)
  tab.pointer_up()
  expect tab.texts(css(".answer .badge")) == ["Differs"] and not tab.is_visible("New sign")
}
