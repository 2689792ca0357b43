import test_tabs { css, open_tab }
import ./example { example_street }
import ./rules/helpers as streets {
  decided_both_ways, differences, elm_road, kept, no_sign, residents, street_of,
}
import ./rules/hours { Hours }
import ./views/helpers {
  add_street, backup_of, cards, choose, chosen_remedies, entries, open_backup, open_panel,
  open_with_saved, pick_from_menu, verdicts,
}

with test_tabs

test "a backup carries streets and decisions to another browser, once, and replaces nothing" {
  office = open_tab("/")
  choose(office, 4, :amend_order)
  add_street(office, "Mill Lane", "40")
  office.click("Download a backup")

  home = open_tab("/", browser: "home")
  for _ in 0..2 { open_backup(home, office.downloads()[0].text()) }
  expect entries(home) == [
    "Tanner’s Grove, N16, north side — 4 differences",
    "Tanner’s Grove (from backup), N16, north side — 4 differences, 1 decided",
    "Mill Lane — not fully surveyed",
  ]
  expect home.texts(css(".totals dd")) == ["18 → 16", "13"]
  expect home.is_visible("Every street in that backup is here already.")
}

test "a file that isn't a sound backup changes nothing" {
  tab = open_tab("/")
  open_backup(
    tab,
    each(
      "Dear Sir",
      `{"streets":[]}`,
      `{"streets":[{"name":"A","length":100,"signs":[{"span":{"from":0,"to":101}}]}]}`,
      `{"streets":[{"name":"A","length":100,"signs":[{"span":{"from":50,"to":50}}]}]}`,
      `{"streets":[{"name":"A","length":100},{"name":"B","length":100,"tolerance":11}]}`,
      `{"streets":[{"name":"A","length":100,"tolerance":-1}]}`,
    ),
  )
  expect tab.has_text(css(".toast"), "isn’t a backup") and tab.is_disabled("Undo")
}

const no_days = Hours { days: [], start: 0, end: 0 }

fn decided_twice() -> Street {
  Street { ..example_street(), decisions: decided_both_ways(differences(example_street())[0]) }
}

test "a street that the forms would refuse is left out, and she's told why" {
  (street, name, reason) = each(
    (Street { name: " ", length: 100 }, "A street", "it has no name"),
    (
      street_of([kept(0, 50, [:residents], hours: no_days)], []),
      "Test Street",
      "one of its restrictions has no days",
    ),
    (
      street_of([], [kept(0, 50, [], hours: no_days)]),
      "Test Street",
      "one of its restrictions has no days",
    ),
    (street_of([no_sign(0, 50)], []), "Test Street", "one of its orders has no restriction"),
    (decided_twice(), "Tanner’s Grove", "one of its differences is decided twice"),
  )

  tab = open_tab("/")
  open_backup(tab, backup_of([street]))
  expect tab.is_visible("{name} was left out, since {reason}.") and tab.count(css(".toast")) == 1
  expect entries(tab).size == 1 and tab.is_disabled("Undo")
}

test "one flawed street doesn't keep the others out" {
  tab = open_tab("/")
  open_backup(tab, backup_of([Street { name: "", length: 100 }, street_of([], [])]))
  expect entries(tab)[1..] == ["Test Street — not fully surveyed"]
  expect tab.is_visible("Added 1 street.")
  expect tab.is_visible("A street was left out, since it has no name.")
}

test "a flawed street that's already saved still opens, and its order isn't shown as in force" {
  street = street_of([kept(0, 50, [:residents], hours: no_days)], [kept(0, 50, [])])
  tab = open_with_saved([street])
  expect tab.texts(css(".extract p")) == ["Residents only Never in force"]
}

test "a street that was saved as decided twice is backed up as it's shown" {
  office = open_with_saved([decided_twice()])
  office.click("Download a backup")
  home = open_tab("/", browser: "home")
  open_backup(home, office.downloads()[0].text())
  expect chosen_remedies(home) == ["Change the sign"]
}

test "bays that contradict each other still open, and count as they did until one is deleted" {
  street = street_of([residents(0, 200), kept(0, 200, [:paying])], [kept(0, 200, [])])

  is_backup = each(true, false)
  tab = if is_backup { open_tab("/") } else { open_with_saved([street]) }
  if is_backup { open_backup(tab, backup_of([street])) }
  expect verdicts(tab)[0] == "0–20 m: Agrees" and tab.texts(css(".totals dd")) == ["0", "0"]

  open_panel(tab, "Orders")
  tab.click("Delete 0–20 m, Pay by phone only")
  expect verdicts(tab)[0] == "0–20 m: Differs now" and tab.texts(css(".totals dd")) == ["4", "0"]
}

// Elm Road, as the page wrote it before streets had a tolerance.
fn older_backup() -> Text {
  weekdays = `"monday","tuesday","wednesday","thursday","friday"`
  ban = `{"users":[],"hours":{"days":[` + weekdays + `,"saturday","sunday"],"start":0,"end":0}}`
  bay = `{"users":["residents"],"hours":{"days":[` + weekdays + `],"start":510,"end":1110}}`
  `{"streets":[{"id":7,"name":"Elm Road","side":"","length":400,"car_length":50,"orders":[`
    + [written(0, 100, ban), written(100, 300, bay), written(300, 400, ban)].join(",")
    + `],"signs":[`
    + [written(0, 102, ban), written(102, 297, bay), written(297, 400, ban)].join(",")
    + `],"decisions":[]}]}`
}

fn written(from: Int, to: Int, restriction: Str) -> Text {
  `{"span":{"from":` + "{from},\"to\":{to}},\"restriction\":{restriction}}"
}

test "a backup or a saved street from before the tolerance opens with none" {
  tab = open_tab("/")
  is_backup = each(true, false)
  if is_backup {
    open_backup(tab, older_backup())
  } else {
    tab.store(:unsent, "casebook", older_backup())
  }

  tab.reload()
  expect cards(tab) == ["10–10.2 m", "29.7–30 m"]
  pick_from_menu(tab, "Edit street details")
  expect tab.value("Measuring tolerance (m)") == "0"
}

test "a backup's street is renamed if another has its name and side, and is added only once" {
  set_time_limit(120s)
  versions = [
    elm_road(),
    Street { ..elm_road(), tolerance: 2 },
    Street { ..elm_road(), tolerance: 0 },
    Street { ..elm_road(), side: "west side" },
  ]
  listed: List<Text> = [
    "Elm Road — within tolerance",
    "Elm Road (from backup) — 1 difference",
    "Elm Road (from backup) — 2 differences",
    "Elm Road, west side — within tolerance",
  ]
  nothing_new = "Every street in that backup is here already."

  tab = open_tab("/")
  for street in versions { open_backup(tab, backup_of([street])) }
  expect entries(tab)[1..] == listed and not tab.is_visible(nothing_new)
  open_backup(tab, backup_of([versions[1]]))
  expect entries(tab)[1..] == listed and tab.is_visible(nothing_new)
}
