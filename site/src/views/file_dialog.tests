import test_tabs { BrowserTab, css, open_tab }
import ./swapping { choose_file, download }

with test_tabs

const unchanged = "Nothing would change."
const embargo = "Done: Lift the review embargo"

// The second has opened the first's file by Replace.
fn two_browsers() -> (BrowserTab, BrowserTab) {
  (a, b) = (open_tab("/"), open_tab("/", browser: "b"))
  choose_file(b, download(a))
  b.click("Replace")
  (a, b)
}

fn press(tab: BrowserTab, buttons: [Str]) {
  for button in buttons { tab.click(button) }
}

fn rehearsed(tab: BrowserTab) -> List<Text> { tab.texts(css("dialog .rehearsed li")) }

test "a merge brings in a tick and a handover, keeps this copy's work, and is one step of Undo" {
  set_time_limit(120s)
  (a, b) = two_browsers()
  press(a, ["Done: Check crashes and purchases (India)", "Start handover from Seoul"])
  a.type("Note on Send the lunchtime push (India)", "Check the link")
  press(a, ["Continue", "Hand over"])
  press(b, ["Go live: Open the game in Europe", "Hold Brazil", "Hold until Fri 5 Mar"])
  (from_a, from_b) = (download(a), download(b))

  choose_file(b, from_a)
  expect rehearsed(b) == [
    "Finished “Check crashes and purchases (India)” on Thu 4 Mar, 07:20.",
    "Seoul handed over 2 steps on Thu 4 Mar, 07:20.",
  ]
  expect b.count(css("dialog .real li")) == 0 and not b.is_visible(unchanged)
  b.click("Cancel")
  expect download(b) == from_b

  choose_file(b, from_a)
  b.click("Merge")
  expect b.is_visible("Check crashes and purchases (India) · Thu 4 Mar, 04:30 · Finished")
  expect b.texts(css(".region small"))[2] == "Live since 07:20"
  expect b.texts(css(".on-hold strong")) == ["Brazil"]
  expect b.texts(css(".desk.studio-1 .trail")) == ["From Seoul: Check the link"]
  expect b.count(css(".studio-1 .received")) == 1

  choose_file(b, from_a)
  expect b.is_visible(unchanged) and rehearsed(b).is_empty()
  press(b, ["Merge", "Undo"])
  expect download(b) == from_b

  choose_file(a, from_b)
  expect a.texts(css("dialog .caution")) == [
    "“Europe and Brazil, come and play” would become untrue of Brazil.",
    "“Out now worldwide” would become untrue of Brazil.",
  ]
}

fn choose(tab: BrowserTab, position: Int, side: Str) {
  tab.click(css("dialog fieldset:nth-of-type({position}) .{side} input"))
}

test "each entry that differs has to be chosen, and a finished step can't be left out" {
  set_time_limit(120s)
  (a, b) = two_browsers()
  press(a, ["Plan", "Edit Start the harvest festival"])
  a.type("What has to be done or announced", "Start the spring festival")
  press(a, ["Save", "Add simultaneous step"])
  a.type("What has to be done or announced", "Thank the players")
  a.type("Time in UTC", "18:00")
  a.type("Skill", "Community")
  press(a, ["Save", "Checklist", "Done: Thank the players"])
  press(b, ["Plan", "Edit Helsinki"])
  b.type("Shift ends", "23:00")
  press(b, ["Save", "Control room"])

  choose_file(b, download(a))
  expect b.texts(css("dialog legend")) == [
    "Studio: Helsinki",
    "Simultaneous step: Start the harvest festival",
    "Simultaneous step: Thank the players",
  ]
  expect b.texts(css(".mine strong"))
    == ["Helsinki", "Start the harvest festival", "Not in the plan"]
  expect b.texts(css(".theirs strong"))
    == ["Helsinki", "Start the spring festival", "Thank the players"]
  expect b.has_text(css("fieldset:first-of-type .mine"), "09:00–23:00")
  expect b.has_text(css("fieldset:first-of-type .theirs"), "09:00–18:00")
  expect rehearsed(b) == ["Finished “Thank the players” on Thu 4 Mar, 07:20."]
  expect b.count(css("dialog input:checked")) == 0 and b.is_disabled("Merge")
  for position in [2, 3] { choose(b, position, "theirs") }
  expect b.is_disabled("Merge")

  b.click("All from here")
  expect b.count(css(".mine input:checked")) == 3 and b.is_disabled("Merge")
  expect b.texts(css("dialog .alert"))
    == ["“Thank the players” is finished in the rehearsal, so the plan has to keep it."]
  b.click("All from the file")
  choose(b, 1, "mine")
  b.click("Merge")
  for pin in [
    "Start the spring festival · Thu 4 Mar, 17:00 · Helsinki",
    "Thank the players · Thu 4 Mar, 18:00 · Finished",
    "Send day-one numbers to the press · Thu 4 Mar, 20:00 · Helsinki",
  ] {
    expect b.is_visible(pin)
  }
}
