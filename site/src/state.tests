import test_tabs { BrowserTab, css, open_tab }
import ./driving { press, store, stored }

with test_tabs

const europe = "Go live: Open the game in Europe"

// Has a tab miss what another does, as it would while it's frozen.
fn miss(tab: BrowserTab, buttons: [Str]) {
  other = open_tab("/", browser: "other")
  store(other, stored(tab))
  press(other, buttons)
  store(tab, stored(other), is_heard: false)
}

test "a tab that missed the end of a rehearsal doesn't open a region for real" {
  tab = open_tab("/")
  miss(tab, ["End rehearsal", "Use the real clock"])
  tab.click(europe)
  expect tab.is_visible("Real time") and tab.texts(css(".dial .count")) == ["0 of 5"]
}

test "Undo doesn't erase an opening that its tab missed" {
  tab = open_tab("/")
  tab.click("+15 min")
  miss(tab, [europe])
  tab.click("Undo")
  expect tab.texts(css(".dial .count")) == ["3 of 5"]
  expect tab.is_disabled("Undo") and tab.is_disabled("Redo")
}

const every_kind_of_change: List<List<Text>> = [
  ["Done: Lift the review embargo"],
  ["Scale up the servers · Wed 3 Mar, 22:00 · Finished", "Mark as not done"],
  ["Hold Brazil", "Hold until Fri 5 Mar"],
  ["Hold Brazil", "Hold until Fri 5 Mar", "Lift hold on Brazil"],
  ["Hold Brazil", "Hold until Fri 5 Mar", "Move to Fri 5 Mar, 11:00: Out now worldwide"],
  ["Start handover from Seoul", "Continue", "Hand over"],
  ["Start handover from Seoul", "Continue", "Hand over", "Got it, Seoul"],
  ["Plan", "Edit Start the harvest festival", "Remove"],
  ["New", "Empty plan", "Replace"],
  ["Next event"],
  ["Restart"],
  ["+15 min", "Undo"],
  ["+15 min", "Undo", "Redo"],
]

test "a tab changes only a launch that it has shown, and says when it's out of date" {
  set_time_limit(120s)
  buttons = every_kind_of_change[each(0..every_kind_of_change.size)]
  tab = open_tab("/")
  press(tab, buttons[..buttons.size - 1])
  miss(tab, [europe])
  saved = stored(tab)
  tab.click(buttons[buttons.size - 1])
  expect stored(tab) == saved
  expect tab.screen().contains("Another tab has just changed the launch")

  // Undo and Redo would now erase the other tab's work.
  expect tab.count(css(".tools button:disabled")) == 2
}

test "a handover from a tab that was out of date keeps its words, and works at the second try" {
  tab = open_tab("/")
  press(tab, ["Start handover from Seoul", "Continue"])
  tab.type("Message", "Good luck")
  miss(tab, [europe])
  tab.click("Hand over")
  tab.click("Hand over")
  expect tab.texts(css(".received small, .received q")) == ["2 steps for you", "Good luck"]
}

test "work goes on if the saved launch can't be read, or the device is full" {
  set_time_limit(120s)
  tab = open_tab("/")
  tab.click("+15 min")
  if each(true, false) { store(tab, "[") } else { tab.set_storage_full(true) }
  press(tab, ["Done: Lift the review embargo", europe, "Undo", "Redo", "Checklist"])
  expect tab.is_visible("11 of 27 steps done")
}
