import test_tabs { css, open_tab }
import ./helpers { add_street, open_panel, pick_from_menu, verdicts }

with test_tabs

test "a new street is all unsurveyed, and is still open after a reload" {
  tab = open_tab("/")
  add_street(tab, " Mill Lane ", "45.5")
  tab.reload()
  expect tab.texts(css("h1")) == ["Mill Lane"]
  expect verdicts(tab) == ["0–45.5 m: Not surveyed"]
  expect tab.is_visible("Add a stretch")
  open_panel(tab, "Differences")
  expect tab.count(css(".alert.success")) == 0
  tab.type("Street", "0")
  expect tab.texts(css("h1")) == ["Tanner’s Grove"]
}

test "a street is said to agree only once all of it has been surveyed" {
  tab = open_tab("/")
  add_street(tab, "Mill Lane", "40")
  open_panel(tab, "Differences")
  tab.click("Enter the survey for 0–40 m")
  tab.type("To (m)", "39.9")
  tab.type("What is here", "no_sign")
  tab.click("Save")
  expect tab.count(css(".alert.success")) == 0
  tab.click("Enter the survey for 39.9–40 m")
  tab.type("What is here", "no_sign")
  tab.click("Save")
  expect tab.count(css(".alert.success")) == 1
}

test "a street can't be made shorter than its stretches, and longer cars mean fewer spaces" {
  tab = open_tab("/")
  pick_from_menu(tab, "Edit street details")
  tab.type("Length of kerb (m)", "119")
  tab.type("Space for one car (m)", "6")
  tab.click("Save")
  expect tab.is_visible("Some stretches go past 119 m. Shorten or delete those first.")
  tab.type("Length of kerb (m)", "130")
  tab.click("Save")
  expect tab.texts(css(".totals dd")) == ["{5 + 3 + 7}", "{4 + 3 + 2 + 2}"]
}

test "Undo brings back a deleted street" {
  tab = open_tab("/")
  add_street(tab, "Mill Lane", "40")
  pick_from_menu(tab, "Delete this street")
  tab.click("Delete")
  expect tab.count(css(".tools option")) == 1
  tab.click("Undo")
  expect tab.texts(css("h1")) == ["Mill Lane"]
}

test "two tabs that delete the same street don't delete another" {
  first = open_tab("/")
  add_street(first, "Mill Lane", "40")
  add_street(first, "Well Walk", "40")
  second = open_tab("/")
  pick_from_menu(first, "Delete this street")
  pick_from_menu(second, "Delete this street")
  first.click("Delete")
  second.click("Delete")
  expect second.count(css(".tools option")) == 2
}

test "renaming a street keeps the lengths that another tab has saved meanwhile" {
  (first, second) = (open_tab("/"), open_tab("/"))
  pick_from_menu(first, "Edit street details")
  pick_from_menu(second, "Edit street details")
  second.type("Length of kerb (m)", "150")
  second.type("Space for one car (m)", "6")
  second.click("Save")
  first.type("Name", "Tanner’s Row")
  first.click("Save")
  expect second.texts(css("h1")) == ["Tanner’s Row"]
  expect second.texts(css(".summary dd")) == ["58.4 m", "43.6 m", "48 m", "15", "11"]
}
