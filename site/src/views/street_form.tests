import test_tabs { BrowserTab, css, open_tab }
import ./helpers {
  add_street, entries, open_backup, open_panel, pick_from_menu, save, set_tolerance, verdicts,
}

with test_tabs

test "a new street is all unsurveyed, and is still open after a reload" {
  tab = open_tab("/")
  add_street(tab, " Mill Lane ", "45.5")
  tab.reload()
  expect tab.texts(css("h1")) == ["Mill Lane"]
  expect verdicts(tab) == ["0–45.5 m: Not surveyed"]
  expect tab.is_visible("Add a stretch")
  open_panel(tab, "Differences")
  expect tab.count(css(".alert.success")) == 0
  tab.type("Street", "0")
  expect tab.texts(css("h1")) == ["Tanner’s Grove"]
}

test "a street can't be made shorter than its stretches, and longer cars mean fewer spaces" {
  tab = open_tab("/")
  pick_from_menu(tab, "Edit street details")
  tab.type("Length of kerb (m)", "119")
  tab.type("Space for one car (m)", "6")
  tab.click("Save")
  expect tab.is_visible("Some stretches go past 119 m. Shorten or delete those first.")
  tab.type("Length of kerb (m)", "130")
  tab.click("Save")
  expect tab.texts(css(".totals dd")) == ["{5 + 3 + 7}", "{4 + 3 + 2 + 2}"]
}

fn tolerance_in(tab: BrowserTab) -> Text {
  pick_from_menu(tab, "Edit street details")
  shown = tab.value("Measuring tolerance (m)")
  tab.click("Cancel")
  shown
}

test "each street has its own tolerance, which starts at 0" {
  tab = open_tab("/")
  expect tolerance_in(tab) == "0"
  set_tolerance(tab, "1")
  add_street(tab, "Mill Lane", "40")
  expect tolerance_in(tab) == "0"
  tab.type("Street", "0")
  expect tolerance_in(tab) == "1"
}

test "a tolerance that's out of range, too fine or blank is refused" {
  tab = open_tab("/")
  set_tolerance(tab, each("1.1", "0.25", "-0.1", ""))
  expect tab.is_visible("The measuring tolerance must be from 0 to 1 m, to the nearest 0.1 m.")
  tab.click("Cancel")
  expect tab.is_disabled("Undo")
}

test "Undo brings back a tolerance, which a reload and a backup both keep" {
  office = open_tab("/")
  for metres in ["0.2", "0"] { set_tolerance(office, metres) }
  expect tolerance_in(office) == "0"
  office.click("Undo")
  office.reload()
  expect tolerance_in(office) == "0.2"

  office.click("Download a backup")
  home = open_tab("/", browser: "home")
  open_backup(home, office.downloads()[0].text())
  expect tolerance_in(home) == "0.2"
}

test "renaming a street keeps the lengths that another tab has saved meanwhile" {
  (first, second) = (open_tab("/"), open_tab("/"))
  pick_from_menu(first, "Edit street details")
  pick_from_menu(second, "Edit street details")
  second.type("Length of kerb (m)", "150")
  second.type("Space for one car (m)", "6")
  second.click("Save")
  first.type("Name", "Tanner’s Row")
  first.click("Save")
  expect second.texts(css("h1")) == ["Tanner’s Row"]
  expect second.texts(css(".summary dd")) == ["58.4 m", "43.6 m", "48 m", "15", "11"]
}

test "renaming a street keeps the tolerance that another tab has saved meanwhile" {
  (first, second) = (open_tab("/"), open_tab("/"))
  pick_from_menu(first, "Edit street details")
  set_tolerance(second, "0.3")
  first.type("Name", "Tanner’s Row")
  first.click("Save")
  expect second.texts(css("h1")) == ["Tanner’s Row"]
  expect tolerance_in(first) == "0.3" and tolerance_in(second) == "0.3"
}

test "a new street needs a name, and a length and a car's space that are in range" {
  set_time_limit(120s)
  bad_length = "The kerb’s length must be from 1 to 2000 m, to the nearest 0.1 m."
  bad_space = "A car’s space must be from 2 to 10 m, to the nearest 0.1 m."
  tab = open_tab("/")
  tab.click("New street")
  for (name, length, space, refusal) in [
    (" ", "40", "5", some("Give the street a name.")),
    ("Mill Lane", "0.9", "5", some(bad_length)),
    ("Mill Lane", "2000.1", "5", some(bad_length)),
    ("Mill Lane", "40", "1.9", some(bad_space)),
    ("Mill Lane", "40", "10.1", some(bad_space)),
    ("Mill Lane", "2000 m", "10", none),
  ] {
    tab.type("Name", name)
    tab.type("Length of kerb (m)", length)
    tab.type("Space for one car (m)", space)
    expect save(tab) == refusal
  }

  expect tab.texts(css(".lengths .unsurveyed dd")) == ["2000 m"]
}

test "the details of a street that another tab has deleted aren't saved to any street" {
  first = open_tab("/")
  add_street(first, "Mill Lane", "40")
  pick_from_menu(first, "Edit street details")
  second = open_tab("/")
  pick_from_menu(second, "Delete this street")
  second.click("Delete")

  first.type("Name", "Mill Road")
  expect save(first) == "This street has been deleted in another tab."
  expect entries(first) == ["Tanner’s Grove, N16, north side — 4 differences"]
  second.click("More")
  expect second.is_disabled("Delete this street")
}
