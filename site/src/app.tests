import test_tabs { css, open_tab }
import ./views/helpers { choose }

with test_tabs

const chosen = ".remedy[aria-pressed=true] b"

test "decisions are still there after a reload" {
  tab = open_tab("/")
  choose(tab, 3, :amend_order)
  tab.reload()
  expect tab.texts(css(chosen)) == ["Amend the order"]
}

test "changes are undone and redone one at a time, by button or by key" {
  tab = open_tab("/")
  expect tab.is_disabled("Undo") and tab.is_disabled("Redo")
  choose(tab, 1, :change_sign)
  choose(tab, 2, :amend_order)
  tab.click("Undo")
  expect tab.texts(css(chosen)) == ["Change the sign"]
  tab.press("ctrl+z")
  expect tab.count(css(chosen)) == 0
  tab.press("ctrl+shift+z")
  tab.click("Redo")
  expect tab.texts(css(chosen)) == ["Change the sign", "Amend the order"]
}

test "two tabs keep each other's decisions, and Undo can't erase the other's" {
  (first, second) = (open_tab("/"), open_tab("/"))
  choose(first, 1, :change_sign)
  choose(second, 2, :amend_order)
  expect first.texts(css(chosen)) == ["Change the sign", "Amend the order"]
  expect first.is_disabled("Undo")
}
