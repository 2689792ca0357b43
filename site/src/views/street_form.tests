import test_tabs { BrowserTab, css, open_tab }
import ./helpers { add_street, open_backup, pick_from_menu, set_tolerance }

with test_tabs

fn tolerance_in(tab: BrowserTab) -> Text {
  pick_from_menu(tab, "Edit street details")
  shown = tab.value("Measuring tolerance (m)")
  tab.click("Cancel")
  shown
}

test "each street has its own tolerance, which starts at 0" {
  tab = open_tab("/")
  expect tolerance_in(tab) == "0"
  set_tolerance(tab, "1")
  add_street(tab, "Mill Lane", "40")
  expect tolerance_in(tab) == "0"
  tab.type("Street", "0")
  expect tolerance_in(tab) == "1"
}

test "a tolerance that's out of range, too fine or blank is refused" {
  tab = open_tab("/")
  set_tolerance(tab, each("1.1", "0.25", "-0.1", ""))
  expect tab.is_visible("The measuring tolerance must be from 0 to 1 m, to the nearest 0.1 m.")
  tab.click("Cancel")
  expect tab.is_disabled("Undo")
}

test "Undo brings back a tolerance, which a reload and a backup both keep" {
  office = open_tab("/")
  for metres in ["0.2", "0"] { set_tolerance(office, metres) }
  expect tolerance_in(office) == "0"
  office.click("Undo")
  office.reload()
  expect tolerance_in(office) == "0.2"

  office.click("Download a backup")
  home = open_tab("/", browser: "home")
  open_backup(home, office.downloads()[0].text())
  expect tolerance_in(home) == "0.2"
}

test "renaming a street keeps the tolerance that another tab has saved meanwhile" {
  (first, second) = (open_tab("/"), open_tab("/"))
  pick_from_menu(first, "Edit street details")
  set_tolerance(second, "0.3")
  first.type("Name", "Tanner’s Row")
  first.click("Save")
  expect second.texts(css("h1")) == ["Tanner’s Row"]
  expect tolerance_in(first) == "0.3" and tolerance_in(second) == "0.3"
}
