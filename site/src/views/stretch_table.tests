import test_tabs { css, open_tab }
import ./helpers { open_panel }

with test_tabs

test "a double click on Delete leaves the other order on the same kerb" {
  tab = open_tab("/")
  tab.resize(1300, 1500)  // The page mustn't scroll away from the pointer as it gets shorter.
  open_panel(tab, "Orders")
  tab.double_click("Delete 58–70 m, Loading only")
  expect not tab.is_visible("Delete 58–70 m, Loading only")
  expect tab.is_visible("Delete 58–70 m, No waiting") and tab.count(css("tbody tr")) == 7
}
