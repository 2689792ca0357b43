import test_tabs { BrowserTab, css, open_tab }
import ./rules/helpers as streets { no_sign, street_of }
import ./views/helpers {
  add_street, backup_of, choose, entries, open_backup, open_panel, open_with_saved, pick_from_menu,
  stored_streets, streets_in,
}

with test_tabs

const mill_lane = Street { id: 1, name: "Mill Lane", length: 400 }
const well_walk = Street { id: 2, name: "Well Walk", length: 400 }

// A tab that's frozen, or that she has left and come Back to, misses another tab's save like this.
fn save_unheard(tab: BrowserTab, streets: List<Street>) {
  tab.store(:unsent, "casebook", backup_of(streets), is_heard: false)
}

test "Undo in a tab that has been asleep keeps a street that was added meanwhile" {
  tab = open_tab("/")
  choose(tab, 1, :change_sign)
  save_unheard(tab, stored_streets(tab) + [well_walk])
  tab.click("Undo")
  expect stored_streets(tab).has(well_walk) and entries(tab).size == 2
}

type Change =
  | decision
  | job_done
  | new_stretch
  | deleted_stretch
  | details
  | new_street
  | deleted_street
  | backup
  | undo
  | redo

// The example is open, with a job to do, and with a step to undo and one to redo.
fn ready_for_any_change() -> BrowserTab {
  tab = open_with_saved([example_street(), mill_lane])
  choose(tab, 1, :change_sign)
  choose(tab, 2, :change_sign)
  tab.click("Undo")
  tab
}

fn make(tab: BrowserTab, change: Change) {
  match change {
    :decision => choose(tab, 3, :amend_order)
    :job_done => {
      open_panel(tab, "Work lists")
      tab.click("Mark done: 6–9 m")
    }
    :new_stretch => {
      tab.click(css(".gap button"))
      tab.click("Save")
    }
    :deleted_stretch => {
      open_panel(tab, "Orders")
      tab.click("Delete 0–6 m, No waiting")
    }
    :details => {
      pick_from_menu(tab, "Edit street details")
      tab.type("Space for one car (m)", "6")
      tab.click("Save")
    }
    :new_street => add_street(tab, "New Road", "40")
    :deleted_street => {
      pick_from_menu(tab, "Delete this street")
      tab.click("Delete")
    }
    :backup => open_backup(tab, backup_of([street_of([], [])]))
    :undo => tab.click("Undo")
    :redo => tab.click("Redo")
  }
}

test "no change is saved over work that this tab hasn't seen, and a form can be sent again" {
  set_time_limit(180s)
  change = each(Change.all)
  tab = ready_for_any_change()
  known = stored_streets(tab)[0]
  newer = [Street { ..known, signs: known.signs + [no_sign(1020, 1100)] }, mill_lane, well_walk]
  save_unheard(tab, newer)

  make(tab, change)
  expect stored_streets(tab) == newer and entries(tab).size == 3
  expect tab.count(css(".toast")) == 1 and tab.has_text(css(".toast"), "Another tab")
  expect tab.count(css("[aria-label=Undo]:disabled, [aria-label=Redo]:disabled")) == 2

  if change is :new_stretch | :details | :new_street {
    tab.click("Save")
    after = stored_streets(tab)
    expect after != newer and after.has(well_walk) and after[0].signs.has(no_sign(1020, 1100))
  }
}

test "a backup has the streets that this tab hasn't seen" {
  tab = open_tab("/")
  save_unheard(tab, [mill_lane, well_walk])
  tab.click("Download a backup")
  expect streets_in(tab.downloads()[0].text()) == [mill_lane, well_walk]
}

test "the browser asks before a street that it couldn't save is lost" {
  tab = open_tab("/")
  tab.set_storage_full(true)
  add_street(tab, "New Road", "40")
  tab.reload()
  expect tab.browser_messages() == ["Leave site?"]
}

test "she's warned until her work has been saved, and a backup has it meanwhile" {
  tab = open_tab("/")
  tab.set_storage_full(true)
  choose(tab, 1, :change_sign)
  expect tab.has_text(css(".alert.danger"), "could not save")
  tab.click("Download a backup")
  expect streets_in(tab.downloads()[0].text())[0].decisions.size == 1

  tab.set_storage_full(false)
  choose(tab, 2, :change_sign)
  expect tab.count(css(".alert.danger")) == 0 and stored_streets(tab)[0].decisions.size == 2
  tab.reload()
  expect tab.browser_messages().is_empty()
}

test "a tab with unsaved work doesn't erase what another has saved since" {
  (first, second) = (open_tab("/"), open_tab("/"))
  first.set_storage_full(true)
  choose(first, 1, :change_sign)
  first.set_storage_full(false)
  choose(second, 2, :amend_order)
  first.click("Undo")
  expect stored_streets(second)[0].decisions.map(it => it.remedy) == [:amend_order]
}

test "Redo shows the street that it changes" {
  tab = open_with_saved([example_street(), mill_lane])
  choose(tab, 1, :change_sign)
  tab.type("Street", "1")
  tab.click("Undo")
  tab.click("Redo")
  expect tab.texts(css("h1")) == ["Tanner’s Grove"]
}

test "each Undo and Redo shows the street that it changes, wherever she has gone since" {
  tab = open_with_saved([example_street(), Street { ..example_street(), id: 1 }, well_walk])
  for id in ["0", "1"] {
    tab.type("Street", id)
    choose(tab, 1, :change_sign)
  }

  elsewhere = each("0", "1", "2")
  for button in ["Undo", "Undo", "Redo", "Undo", "Redo", "Redo", "Undo"] {
    tab.type("Street", elsewhere)
    before = stored_streets(tab)
    tab.click(button)
    changed = stored_streets(tab).filter(it => not before.has(it))
    expect changed.map(it => "{it.id}") == [tab.value("Street")]
  }
}

test "Undo goes back 100 changes, and no further" {
  set_time_limit(180s)
  tab = open_tab("/")
  for _ in 0..101 { choose(tab, 1, :change_sign) }
  for _ in 0..100 {
    expect tab.is_enabled("Undo")
    tab.click("Undo")
  }

  expect tab.is_disabled("Undo")
  expect entries(tab) == ["Tanner’s Grove, N16, north side — 4 differences, 1 decided"]
}
