import test_tabs { css, open_tab, wait }

with test_tabs

test "the two kerbs are drawn as they are on Monday morning" {
  tab = open_tab("/")
  expect tab.texts(css(".lane-orders .bay")) == [
    "No waiting",
    "Residents only",
    "Residents or Pay by phone",
    "Loading only",
    "Residents only",
    "No waiting",
  ]
  expect tab.texts(css(".lane-signs .others")) == ["Loading only", "Blue Badge only"]
  expect tab.count(css(".lane-orders .residents .car")) == 6 + 8
  expect tab.count(css(".lane-signs .residents .car")) == 5 + 2 + 2
  expect tab.attribute(css(".unknown"), "aria-label") == "102–120 m: Not surveyed"

  style = tab.attribute(css(".unknown"), "style") else ""
  expect style.contains("left: 85%") and style.contains("width: 15%")
}

test "the slider shows Sunday night's ban still in force on Monday morning" {
  tab = open_tab("/")
  expect tab.texts(css(".verdict.now strong")) == ["1", "4"]
  tab.type("Time of week", "60")
  expect tab.value("Day") == "monday" and tab.value("Time") == "01:00"
  expect tab.texts(css(".verdict.now strong")) == ["1", "3", "4"]
  expect tab.texts(css(".lane-orders .bay"))[3] == "No waiting"
  expect tab.texts(css(".lane-signs .bay"))[3] == "Anyone may park"
}

test "playing goes round the end of the week, until a time is chosen" {
  tab = open_tab("/")
  tab.type("Day", "sunday")
  tab.type("Time", "23:00")
  tab.click("Play the week")
  wait(1s)
  expect tab.value("Day") == "monday"
  tab.type("Time of week", "600")
  wait(1s)
  expect tab.value("Time") == "10:00" and tab.is_visible("Play the week")
}
