import test_tabs { css, open_tab }

with test_tabs

const embargo = "Done: Lift the review embargo"

test "a finished step stays finished after a reload, and in a second tab" {
  (tab, other) = (open_tab("/"), open_tab("/"))
  expect tab.texts(css("h1")) == ["Moonberry Farm"] and other.is_visible(embargo)
  tab.click(embargo)
  tab.reload()
  expect not tab.is_visible(embargo) and not other.is_visible(embargo)
}

test "undo and redo take a change back and forth, but never another tab's" {
  tab = open_tab("/")
  expect tab.is_disabled("Undo")
  tab.click(embargo)
  tab.click("Undo")
  expect tab.is_visible(embargo)
  tab.click("Redo")
  expect not tab.is_visible(embargo) and tab.is_enabled("Undo")
  open_tab("/").click("Go live: Open the game in Europe")
  expect tab.is_disabled("Undo")
}
