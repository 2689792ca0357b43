import test_tabs { BrowserTab, css, open_tab }
import ../example { example_street }
import ../rules/decisions { Decision }
import ../rules/helpers as streets {
  decided_both_ways, differences, elm_road, kept, no_waiting, zone_hours,
}
import ../rules/hours { Day, Hours }
import ./helpers {
  add_street, backup_of, cards, choose, entries, open_backup, open_panel, open_with_saved,
  pick_from_menu, set_tolerance, streets_in,
}

with test_tabs

test "Undo brings back a deleted street" {
  tab = open_tab("/")
  add_street(tab, "Mill Lane", "40")
  pick_from_menu(tab, "Delete this street")
  tab.click("Delete")
  expect entries(tab).size == 1
  tab.click("Undo")
  expect tab.texts(css("h1")) == ["Mill Lane"]
}

test "two tabs that delete the same street don't delete another" {
  first = open_tab("/")
  add_street(first, "Mill Lane", "40")
  add_street(first, "Well Walk", "40")
  second = open_tab("/")
  pick_from_menu(first, "Delete this street")
  pick_from_menu(second, "Delete this street")
  first.click("Delete")
  second.click("Delete")
  expect entries(second).size == 2
}

const elm = Street { ..elm_road(), id: 1, tolerance: 0 }
const tanners_entry = "Tanner’s Grove, N16, north side — 4 differences"

test "each entry says how its street stands, whichever is open" {
  tab = open_tab("/")
  expect entries(tab) == [tanners_entry]
  open_backup(tab, backup_of([elm]))
  expect tab.texts(css("h1")) == ["Elm Road"]
  expect entries(tab) == [tanners_entry, "Elm Road — 2 differences"]
  tab.type("Street", "0")
  expect entries(tab) == [tanners_entry, "Elm Road — 2 differences"]
}

test "each street in the list is judged by its own tolerance" {
  tab = open_with_saved([elm, example_street()])
  tab.type("Street", "1")
  set_tolerance(tab, "0.2")
  expect entries(tab) == ["Elm Road — 1 difference", tanners_entry]
  set_tolerance(tab, "0.3")
  expect entries(tab) == ["Elm Road — within tolerance", tanners_entry]
  tab.type("Street", "0")
  expect entries(tab) == ["Elm Road — within tolerance", tanners_entry]
}

test "a sliver counts in its street's entry while it's decided" {
  set_time_limit(120s)
  tab = open_with_saved([elm_road()])
  tab.click("Within tolerance (2)")
  tab.click(css("tr:has([aria-label='Show 10–10.2 m']) .amend_order"))
  expect entries(tab) == ["Elm Road — 1 difference, 1 decided"]
  choose(tab, 1, :amend_order)
  expect entries(tab) == ["Elm Road — within tolerance"]
}

test "a decided difference counts in its street's entry until its job is done" {
  set_time_limit(120s)
  tab = open_with_saved([elm])
  choose(tab, 1, :change_sign)
  expect entries(tab) == ["Elm Road — 2 differences, 1 decided"]
  choose(tab, 2, :amend_order)
  expect entries(tab) == ["Elm Road — 2 differences, 2 decided"]
  tab.click("Show after the work")
  expect entries(tab) == ["Elm Road — 2 differences, 2 decided"]

  open_panel(tab, "Work lists")
  tab.click("Mark done: 10–10.2 m")
  expect entries(tab) == ["Elm Road — 1 difference, 1 decided"]
  tab.click("Mark done: 29.7–30 m")
  expect entries(tab) == ["Elm Road — signs agree"]
  tab.click("Undo")
  expect entries(tab) == ["Elm Road — 1 difference, 1 decided"]
  tab.click("Redo")
  expect entries(tab) == ["Elm Road — signs agree"]
}

test "an entry takes two signs that adjoin as one, over the whole week" {
  (hours, ending) =
    each((zone_hours, "signs agree"), (Hours { ..zone_hours, days: Day.all[..6] }, "1 difference"))
  bays = [kept(100, 180, [:residents], hours: hours), kept(180, 300, [:residents], hours: hours)]
  tab = open_with_saved([
    Street { ..elm, signs: [no_waiting(0, 100), bays[0], bays[1], no_waiting(300, 400)] },
  ])
  for minute in [Day.saturday.at(10 * 60), Day.monday.at(10 * 60)] {
    tab.type("Time of week", "{minute}")
    expect entries(tab) == ["Elm Road — {ending}"]
  }
}

test "an entry doesn't say that the signs agree while any kerb is unsurveyed" {
  tab = open_with_saved([Street { ..elm, signs: elm.orders, length: 401 }])
  add_street(tab, "Mill Lane", "40")
  expect entries(tab) == ["Elm Road — not fully surveyed", "Mill Lane — not fully surveyed"]
}

test "an entry with only slivers says so if its survey is unfinished, and one with cards doesn't" {
  tab = open_with_saved([elm_road()])
  expect entries(tab) == ["Elm Road — within tolerance"]
  pick_from_menu(tab, "Edit street details")
  tab.type("Length of kerb (m)", "400")
  tab.click("Save")
  expect entries(tab) == ["Elm Road — within tolerance, not fully surveyed"]
  set_tolerance(tab, "0")
  expect entries(tab) == ["Elm Road — 2 differences"]
}

test "entries follow a save in another tab" {
  first = open_with_saved([example_street(), elm])
  second = open_tab("/")
  second.type("Street", "1")
  set_tolerance(second, "0.3")
  expect first.texts(css("h1")) == ["Tanner’s Grove"]
  expect entries(first) == [tanners_entry, "Elm Road — within tolerance"]
}

test "an entry counts the decisions that she finds on opening the street, and saves nothing" {
  twice = decided_both_ways(differences(elm)[0])
  lapsed = Decision { difference: differences(example_street())[0], remedy: :change_sign }
  saved = [example_street(), Street { ..elm, decisions: twice + [lapsed] }]
  tab = open_with_saved(saved)
  expect entries(tab) == [tanners_entry, "Elm Road — 2 differences, 1 decided"]
  tab.type("Street", "1")
  expect cards(tab).size == 2 and tab.count(css(".numeral.decided")) == 1
  expect tab.stored(:unsent, "casebook") == backup_of(saved)
}

test "only the list of streets adds an ending to a street's name" {
  set_time_limit(120s)
  tab = open_with_saved([example_street(), elm])
  tab.type("Street", "1")
  expect tab.texts(css(".nameplate")) == ["Elm Road"]
  open_panel(tab, "Work lists")
  tab.click("Download CSV")
  tab.click("Download a backup")
  [sheet, backup] = tab.downloads() else panic("two files were downloaded")
  expect sheet.name == "Elm Road work lists.csv"
  expect sheet.text().lines()[1].starts_with("Elm Road,,")
  expect streets_in(backup.text()) == [example_street(), elm]

  pick_from_menu(tab, "Delete this street")
  expect tab.is_visible("Delete Elm Road?")
  tab.click("Delete")
  expect tab.is_visible("Deleted Elm Road. Undo brings it back.")
}

test "the list of streets takes the room that there is, and pushes nothing off a phone" {
  set_time_limit(120s)
  tab = open_with_saved([example_street()])
  tab.resize(1280, 800)
  narrower = tab.bounding_box("Street").width
  choose(tab, 1, :change_sign)
  expect tab.bounding_box("Street").width > narrower

  add_street(tab, "Saint Bartholomew the Great and Little Approach", "40")
  for width in [320, 390] {
    tab.resize(width, 800)
    expect not tab.overflows_horizontally(css("html"))
    for control in ["Street", "New street", "Undo", "Redo", "More"] {
      box = tab.bounding_box(control)
      expect box.x >= 0.0 and box.x + box.width <= F64(width)
    }
  }
}
