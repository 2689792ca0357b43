import test_tabs { css, open_tab }
import ./views/helpers { add_street, choose, open_backup }

with test_tabs

test "a backup carries streets and decisions to another browser, once, and replaces nothing" {
  office = open_tab("/")
  choose(office, 4, :amend_order)
  add_street(office, "Mill Lane", "40")
  office.click("Download a backup")

  home = open_tab("/", browser: "home")
  for _ in 0..2 { open_backup(home, office.downloads()[0].text()) }
  expect home.texts(css(".tools option")) == [
    "Tanner’s Grove, N16, north side",
    "Tanner’s Grove (from backup), N16, north side",
    "Mill Lane",
  ]
  expect home.texts(css(".totals dd")) == ["18 → 16", "13"]
  expect home.is_visible("Every street in that backup is here already.")
}

test "a file that isn't a sound backup changes nothing" {
  tab = open_tab("/")
  open_backup(
    tab,
    each(
      "Dear Sir",
      `{"streets":[]}`,
      `{"streets":[{"name":"A","length":100,"signs":[{"span":{"from":0,"to":101}}]}]}`,
      `{"streets":[{"name":"A","length":100,"signs":[{"span":{"from":50,"to":50}}]}]}`,
    ),
  )
  expect tab.has_text(css(".toast"), "isn’t a backup") and tab.is_disabled("Undo")
}
