import test_tabs { css, open_tab, wait }
import ../rules/helpers as streets { kept, residents, street_of, zone_hours }
import ../rules/hours { Hours }
import ../rules/street { Street }
import ./helpers { open_panel, open_with_saved, verdicts }

with test_tabs

test "deleting a sign leaves its kerb unsurveyed" {
  tab = open_tab("/")
  open_panel(tab, "Sign survey")
  tab.click("Delete 9–36 m, Residents only")
  expect verdicts(tab)[2] == "9–36 m: Not surveyed"
}

test "a double click on Delete leaves the other order on the same kerb" {
  tab = open_tab("/")
  tab.resize(1300, 1500)  // The page mustn't scroll away from the pointer as it gets shorter.
  open_panel(tab, "Orders")
  tab.double_click("Delete 58–70 m, Loading only")
  expect not tab.is_visible("Delete 58–70 m, Loading only")
  expect tab.is_visible("Delete 58–70 m, No waiting") and tab.count(css("tbody tr")) == 7
}

test "a repeated press deletes one stretch, however like it the next one is" {
  set_time_limit(180s)
  next = each(
    residents(0, 100),
    kept(0, 100, [:loading]),
    kept(0, 100, [:residents], hours: Hours { ..zone_hours, days: [:saturday] }),
    residents(100, 200),
  )

  tab = open_with_saved([street_of([residents(0, 100), next], [])])
  tab.resize(1300, 1500)
  open_panel(tab, "Orders")
  delete = css("tr[aria-rowindex='2'] [data-tip=Delete]")
  if each("mouse", "keyboard") == "mouse" {
    tab.double_click(delete)
  } else {
    tab.press_in(delete, "enter")
    tab.press("enter")
  }

  expect tab.count(css("[data-tip=Delete]")) == 1
}

test "a long table stays where it was after a delete" {
  set_time_limit(120s)
  orders = List.filled_by(each(80, 240), i => kept(i * 10, i * 10 + 10, []))
  tab = open_with_saved([Street { name: "Long Road", length: 2400, orders }])
  tab.resize(1300, 3000)
  open_panel(tab, "Orders")
  tab.scroll_by("Delete 0–1 m, No waiting", 0.0, 1000.0)
  wait(1s)

  before = tab.bounding_box("Delete 59–60 m, No waiting")
  tab.click("Delete 60–61 m, No waiting")
  wait(1s)
  expect tab.bounding_box("Delete 59–60 m, No waiting") == before
}
