import test_tabs { css, open_tab }
import ./driving { press }

with test_tabs

const note = "Note on Open the game in Europe"

test "a stray Escape doesn't throw away a handover's notes" {
  tab = open_tab("/")
  tab.click("Start handover from Seoul")
  tab.type(note, "The second shard is still warming up")
  tab.press("escape")
  expect tab.count(css(".passes")) == 1
}

test "a click beside a hold doesn't throw away its reason" {
  tab = open_tab("/")
  tab.click("Hold Brazil")
  tab.type("Reason", "Payments fail")
  tab.point_at(css("dialog"), -20.0, -20.0)
  tab.pointer_down()
  tab.pointer_up()
  expect tab.count(css(".moves")) == 1
}

// Each dialog that takes words: its screen, the button that opens it, and one of its fields.
const dialogs: List<(Text, Text, Text)> = [
  ("Control room", "Start handover from Seoul", note),
  ("Control room", "Hold Brazil", "Reason"),
  ("Plan", "Edit Moonberry Farm", "Name"),
  ("Plan", "Edit Seoul", "Name"),
  ("Plan", "Add region", "Name"),
  ("Plan", "Add local step", "What has to be done"),
  ("Plan", "Add simultaneous step", "What has to be done or announced"),
]

test "Escape and a reload ask first exactly when something has been typed" {
  set_time_limit(120s)
  (screen, button, field) = dialogs[each(0..dialogs.size)]
  tab = open_tab("/")
  press(tab, [screen, button])
  tab.type(field, "Some words")
  tab.press("escape")
  tab.click("Keep editing")
  expect tab.value(field) == "Some words"
  tab.press("escape")
  tab.click("Discard")

  tab.click(button)
  tab.press("escape")
  expect tab.count(css("dialog")) == 0
  tab.reload()
  expect tab.browser_messages().is_empty()

  press(tab, [screen, button])
  tab.type(field, "Some words")
  tab.reload()
  expect tab.browser_messages() == ["Leave site?"]
}
