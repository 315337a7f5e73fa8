import test_tabs { BrowserTab, css, open_tab }
import ../driving { download, go_to, log, merge_file, press }

with test_tabs

const late_from_seoul = "Hand over late from Seoul"
const crashes = "Check crashes and purchases (India)"

fn offering_late(tab: BrowserTab) -> List<Text> { tab.texts(css(".desk:has(button.late) h2")) }

fn hand_over(tab: BrowserTab, start: Str) { press(tab, [start, "Continue", "Hand over"]) }

test "a studio that's five minutes late can still hand over, with its notes" {
  tab = open_tab("/")
  expect offering_late(tab).is_empty()
  for _ in 0..3 { tab.click("+15 min") }
  expect tab.texts(css(".dropped")) == List.filled(3, "Left by Seoul with no handover")
  expect offering_late(tab) == ["Seoul"]
  tab.click(late_from_seoul)
  tab.type("Note on {crashes}", "Refunds look high")
  tab.click("Continue")
  passed: List<Text> = [
    "{crashes} → Helsinki: Refunds look high",
    "Open the game in Europe → Helsinki",
    "Send the lunchtime push (India) → Helsinki",
  ]
  expect tab.texts(css(".passing li")) == passed
  tab.click("Copy for chat")
  expect (tab.copied() else "").starts_with("Handover from Seoul (times in UTC+2)\n- {passed[0]}\n")
  tab.click("Hand over")

  expect tab.count(css(".dropped")) == 0 and offering_late(tab).is_empty()
  expect tab.texts(css(".studio-1 .trail"))[0] == "From Seoul: Refunds look high"
  expect tab.texts(css(".studio-1 .received p > *"))
    == ["Seoul handed over at 10:05", "3 steps for you"]
  tab.click("Log")
  expect tab.texts(css(".log time, .log strong"))[..2] == ["Thu 4 Mar, 08:05", "Handed over"]
  expect tab.texts(css(".log p")) == passed
}

test "a second, late handover has just the step that wasn't in the first" {
  tab = open_tab("/")
  press(tab, ["Hold Europe", "Hold until Fri 5 Mar"])
  hand_over(tab, "Start handover from Seoul")
  tab.click("+1 hour")
  expect offering_late(tab).is_empty()
  press(tab, ["Lift hold on Europe", late_from_seoul])
  expect tab.texts(css(".passes strong")) == ["Open the game in Europe"]
  press(tab, ["Continue", "Hand over"])
  expect tab.count(css(".dropped")) == 0 and offering_late(tab).is_empty()
}

test "a late handover isn't offered for steps that have been passed on, and can't take them back" {
  (tab, other) = (open_tab("/"), open_tab("/"))
  go_to(tab, 15, 20)
  other.click(late_from_seoul)
  expect other.count(css(".passes li")) == 3
  hand_over(tab, "Start handover from Helsinki")
  expect offering_late(tab).is_empty()

  // The other tab's dialog was open all along.
  expect other.is_visible("That shift's steps have all been finished or handed over.")
  press(other, ["Continue", "Hand over"])
  expect tab.texts(css(".desk.studio-2 .now .trail")) == List.filled(12, "From Helsinki")
}

test "each studio that left steps behind is offered its own late handover" {
  tab = open_tab("/")
  go_to(tab, 21, 35)
  expect offering_late(tab) == ["Helsinki", "Montréal"]
  hand_over(tab, "Hand over late from Montréal")
  tab.click("Hand over late from Helsinki")
  expect tab.texts(css(".passes strong")) == ["Lift the review embargo"]
  press(tab, ["Continue", "Hand over"])
  expect tab.count(css(".dropped")) == 0 and offering_late(tab).is_empty()
}

test "a step that an earlier shift has just handed over late is in the later shift's too" {
  tab = open_tab("/")
  go_to(tab, 22, 20)
  hand_over(tab, "Hand over late from Helsinki")
  tab.click("Hand over late from Montréal")
  listed = tab.texts(css(".passes strong"))
  expect listed.size == 16 and listed.has("Open the game in Europe")
  expect listed.has("Start the harvest festival")
  press(tab, ["Continue", "Hand over"])
  expect tab.count(css(".dropped")) == 0 and offering_late(tab).is_empty()
}

test "a studio that's back on shift isn't offered a late handover, though its marks remain" {
  tab = open_tab("/")
  press(tab, ["Plan", "Edit Helsinki"])
  tab.type("Shift ends", "01:00")
  press(tab, ["Save", "Control room"])
  go_to(tab, 21, 59)
  expect offering_late(tab) == ["Seoul"]
  go_to(tab, 22, 0)
  expect offering_late(tab).is_empty()
  expect tab.texts(css(".dropped")) == List.filled(3, "Left by Seoul with no handover")
}

fn in_handover(label: Str) -> Text { css(".passes button[aria-label='{label}']") }

test "a step that's ticked off in a late handover is that studio's, after a correction or a merge" {
  set_time_limit(120s)
  (a, b) = (open_tab("/"), open_tab("/", browser: "b"))
  go_to(a, 8, 5)
  press(a, [
    "Done: Send the lunchtime push (India)",
    late_from_seoul,
    in_handover("Done: {crashes}"),
    "Cancel",
  ])

  by_seoul = "Finished “{crashes}” · Seoul"
  expect log(a)[..2] == [
    "Thu 4 Mar, 08:05 {by_seoul}",
    "Thu 4 Mar, 08:05 Finished “Send the lunchtime push (India)” · Helsinki",
  ]
  press(a, ["{crashes} · Thu 4 Mar, 04:30 · Finished", "Change time"])
  a.type("Time in UTC", "04:40")
  a.click("Save")
  expect a.texts(css(".verdict")) == ["Done by Seoul on Thu 4 Mar, 04:40 (UTC)."]
  a.click("Close")
  merge_file(b, download(a))
  for tab in [a, b] { expect log(tab).has("Thu 4 Mar, 04:40 {by_seoul}") }
}

test "an uncovered step and an opening are Helsinki's only if they're done in its late handover" {
  set_time_limit(120s)
  (embargo, europe) = ("Done: Lift the review embargo", "Go live: Open the game in Europe")
  is_inside = each(true, false)
  tab = open_tab("/")
  go_to(tab, 16, 20)
  buttons: List<Text> = if is_inside {
    [
      "Hand over late from Helsinki",
      in_handover(embargo),
      in_handover(europe),
      "Go live anyway",
      "Cancel",
    ]
  } else {
    [css(".uncovered button[aria-label='{embargo}']"), europe, "Go live anyway"]
  }

  press(tab, buttons)
  lines = if is_inside {
    ["Europe went live · Helsinki", "Finished “Lift the review embargo” · Helsinki"]
  } else {
    ["Europe went live · Montréal", "Finished “Lift the review embargo”"]
  }

  expect log(tab)[..2] == lines.map(line => "Thu 4 Mar, 16:20 {line}")
}

test "all that's finished in any handover is that studio's, whoever else is in" {
  set_time_limit(120s)
  (team, id, hours, minutes, count) = each(
    ("Helsinki", 1, 7, 20, 7),
    ("Seoul", 0, 7, 59, 3),
    ("Seoul", 0, 8, 0, 3),
    ("Seoul", 0, 15, 30, 3),
    ("Helsinki", 1, 15, 30, 14),
    ("Helsinki", 1, 16, 0, 14),
    ("Helsinki", 1, 21, 45, 14),
    ("Montréal", 2, 21, 45, 16),
    ("Montréal", 2, 22, 20, 16),
  )
  tab = open_tab("/")
  go_to(tab, hours, minutes)
  earlier = log(tab).size
  tab.click(css(".desk.studio-{id} :is(.early, .call button, button.late)"))
  for _ in 0..count {
    tab.click(css(".passes li:nth-child(1 of :has(button:enabled)) button"))
    if tab.is_visible("Go live anyway") { tab.click("Go live anyway") }
  }

  expect tab.count(css(".passes button:enabled")) == 0
  tab.click("Cancel")
  lines = log(tab)
  expect lines.size == earlier + count
  expect lines[..count].filter(line => not line.ends_with(" · {team}")) == []
}
