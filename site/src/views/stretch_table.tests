import test_tabs { css, open_tab }
import ../rules/helpers as streets { daytime, kept, street_of }
import ../rules/hours { Hours }
import ./helpers { open_panel, open_with_saved }

with test_tabs

test "a double click on Delete leaves the other order on the same kerb" {
  tab = open_tab("/")
  tab.resize(1300, 1500)  // The page mustn't scroll away from the pointer as it gets shorter.
  open_panel(tab, "Orders")
  tab.double_click("Delete 58–70 m, Loading only")
  expect not tab.is_visible("Delete 58–70 m, Loading only")
  expect tab.is_visible("Delete 58–70 m, No waiting") and tab.count(css("tbody tr")) == 7
}

test "a repeated press deletes one stretch, however like it the next one is" {
  set_time_limit(180s)
  next = each(
    kept(0, 100, [:residents]),
    kept(0, 100, [:loading]),
    kept(0, 100, [:residents], hours: Hours { ..daytime, days: [:saturday] }),
    kept(100, 200, [:residents]),
  )

  tab = open_with_saved([street_of([kept(0, 100, [:residents]), next], [])])
  tab.resize(1300, 1500)
  open_panel(tab, "Orders")
  delete = css("tr[aria-rowindex='2'] [data-tip=Delete]")
  if each("mouse", "keyboard") == "mouse" {
    tab.double_click(delete)
  } else {
    tab.press_in(delete, "enter")
    tab.press("enter")
  }

  expect tab.count(css("[data-tip=Delete]")) == 1
}
