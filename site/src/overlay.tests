import test_tabs { css, open_tab }

with test_tabs

const note = "Note on Open the game in Europe"

test "a stray Escape doesn't throw away a handover's notes" {
  tab = open_tab("/")
  tab.click("Start handover from Seoul")
  tab.type(note, "The second shard is still warming up")
  tab.press("escape")
  expect tab.count(css(".passes")) == 1
}

test "a click beside a hold doesn't throw away its reason" {
  tab = open_tab("/")
  tab.click("Hold Brazil")
  tab.type("Reason", "Payments fail")
  tab.point_at(css("dialog"), -20.0, -20.0)
  tab.pointer_down()
  tab.pointer_up()
  expect tab.count(css(".moves")) == 1
}
