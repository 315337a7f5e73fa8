import test_tabs { css, open_tab }
import ../driving { end_rehearsal, press }

with test_tabs

const crashes = "Check crashes and purchases (India)"

test "a handover moves the unfinished steps, with their notes, to the next studio" {
  tab = open_tab("/")
  expect tab.texts(css(".call p > *")) == ["Shift ends in 40 min", "3 steps to pass on"]
  tab.click("Start handover from Seoul")
  tab.type("Note on {crashes}", "Refunds look high")
  tab.click(css(".passes button", text: "Go live"))
  tab.click("Continue")
  tab.type("Message", "Good luck")
  tab.click("Back")
  expect tab.value("Note on {crashes}") == "Refunds look high"
  tab.click("Continue")
  tab.click("Hand over")

  expect tab.count(css(".studio-0 .job")) == 0 and tab.is_visible("Handed over")
  expect tab.texts(css(".studio-1 .now time")) == ["06:30", "09:00", "09:15"]
  expect tab.texts(css(".trail")) == ["From Seoul: Refunds look high", "From Seoul"]
  expect tab.texts(css(".studio-1 .received p > *"))
    == ["Seoul handed over at 09:20", "2 steps for you", "Good luck"]
  tab.click("Got it, Seoul")
  tab.click("+1 hour")
  expect tab.count(css(".received, .dropped")) == 0
}

test "a canceled handover moves nothing, and the steps are picked up when the shift ends" {
  tab = open_tab("/")
  tab.click("Start handover from Seoul")
  tab.click("Continue")
  tab.click("Cancel")
  expect tab.count(css(".studio-0 .job")) == 3
  tab.click("Next event")
  expect tab.texts(css(".studio-1 .dropped")) == List.filled(3, "Left by Seoul with no handover")
}

test "the briefing warns of holds, untrue announcements and gaps, in the reader's time" {
  tab = open_tab("/")
  tab.click("Hold North America")
  tab.click("Hold until Fri 5 Mar")
  tab.click("Start handover from Seoul")
  tab.click("Continue")
  warnings: List<Text> = [
    "North America is held until Fri 5 Mar, 16:00.",
    "“Out now worldwide” would be untrue of North America.",
    "“Send day-one numbers to the press” is uncovered on Thu 4 Mar, 22:00.",
  ]
  expect tab.texts(css(".watch li")) == warnings
  tab.click("Copy for chat")
  copied = tab.copied() else ""
  expect copied.starts_with("Handover from Seoul (times in UTC+2)\n- {crashes} → Helsinki\n")
  expect copied.ends_with(warnings.join("\n! "))
}

test "a handover that's still being written when the shift ends can be finished" {
  tab = open_tab("/")
  tab.click("Start handover from Seoul")
  tab.type("Note on {crashes}", "Half done")
  open_tab("/").click("+1 hour")
  tab.click("Continue")
  tab.click("Hand over")
  expect tab.texts(css(".studio-1 .trail"))[0] == "From Seoul: Half done"
  expect tab.count(css(".dropped")) == 0
}

test "a step that the next shift lacks the skill for stays with its studio, and then is uncovered" {
  tab = open_tab("/")
  for _ in 0..8 { tab.click("+1 hour") }
  tab.click("Start handover from Helsinki")
  expect tab.texts(css(".passes li:has(.nobody) strong")) == ["Lift the review embargo"]
  tab.type("Note on Lift the review embargo", "Ask Aino")
  tab.click("Continue")
  tab.click("Hand over")
  expect tab.texts(css(".desk.studio-1 .title")) == ["Lift the review embargo"]
  expect tab.texts(css(".received small")) == ["13 steps for you, and 1 left uncovered"]
  tab.click("+1 hour")
  expect tab.texts(css(".uncovered strong"))[0] == "Lift the review embargo"
  expect tab.texts(css(".uncovered .trail")) == ["From Helsinki: Ask Aino"]
}

test "steps that are handed over early stay put until their receiver is in" {
  tab = open_tab("/")
  tab.click("Hand over early from Helsinki")
  tab.click("Continue")
  tab.click("Hand over")
  expect tab.texts(css(".desk.studio-1 .next time"))[0] == "11:00"
  expect tab.texts(css(".desk.studio-1 .next .trail"))[0] == "For Montréal, once it's in"
  expect tab.texts(css(".studio-2 .next time"))[0] == "08:00"
  for _ in 0..8 { tab.click("+1 hour") }

  // It's called again at the end, for its press step and the three that Seoul left at 08:00.
  expect tab.texts(css(".studio-1 .call small")) == ["4 steps to pass on"]
}

test "a double click doesn't skip the briefing" {
  tab = open_tab("/")
  tab.click("Start handover from Seoul")
  tab.double_click("Continue")
  expect tab.is_visible("Hand over")
}

test "a rehearsed handover closes if another tab ends or restarts the rehearsal" {
  (tab, other) = (open_tab("/"), open_tab("/"))
  tab.click("Start handover from Seoul")
  other.click("Restart")
  other.click("Undo")
  expect not tab.is_visible("Continue")
  tab.click("Start handover from Seoul")
  expect tab.is_visible("Continue")
  end_rehearsal(other)
  expect not tab.is_visible("Continue")
}

test "with two studios on shift, each step goes to the one that's chosen for it" {
  tab = open_tab("/")
  press(tab, ["Plan", "Edit Montréal"])
  tab.type("Shift starts", "02:15")
  press(tab, ["Save", "Control room", "Start handover from Seoul"])
  tab.type("Receiver of {crashes}", "To Montréal")
  press(tab, ["Continue", "Hand over"])
  expect tab.texts(css(".desk.studio-2 .now .title")) == ["Check crashes and purchases"]
  expect tab.texts(css(".received small")) == ["2 steps for you", "1 step for you"]
}

test "a receiver whose shift is moved meanwhile isn't given the step, and the note is kept" {
  (tab, other) = (open_tab("/"), open_tab("/"))
  tab.click("Start handover from Seoul")
  tab.type("Note on {crashes}", "Half done")
  press(other, ["Plan", "Edit Helsinki"])
  other.type("Shift starts", "11:00")
  other.click("Save")
  tab.click("Continue")
  expect tab.texts(css(".passing li"))[0] == "{crashes} → uncovered: Half done"
  tab.click("Hand over")
  expect tab.texts(css(".received small")) == ["0 steps for you, and 3 left uncovered"]
}

test "a handover that was left open all night doesn't undo the next shift's" {
  (tab, other) = (open_tab("/"), open_tab("/"))
  for _ in 0..14 { tab.click("+1 hour") }
  press(tab, ["Start handover from Montréal", "Continue"])
  for _ in 0..10 { other.click("+1 hour") }
  press(other, ["Start handover from Seoul", "Continue", "Hand over"])
  tab.click("Hand over")
  expect other.count(css(".desk.studio-0 .job")) == 0
  expect other.texts(css(".desk.studio-1 .trail")) == List.filled(16, "From Seoul")
}

fn change_shift(name: Str, field: Str, value: Str) {
  other = open_tab("/")
  press(other, ["Plan", "Edit {name}"])
  other.type(field, value)
  other.click("Save")
}

test "a studio whose shift is extended meanwhile doesn't hand over to itself" {
  tab = open_tab("/")
  tab.click("Start handover from Seoul")
  change_shift("Seoul", "Shift ends", "17:15")
  press(tab, ["Continue", "Hand over"])
  expect tab.texts(css(".studio-1 .received small")) == ["3 steps for you"]
  expect tab.count(css(".desk.studio-0 .job")) == 0 and tab.is_visible("Handed over")
}

test "a handover keeps its notes if its shift is shortened meanwhile" {
  tab = open_tab("/")
  tab.click("Hand over early from Helsinki")
  tab.type("Note on Lift the review embargo", "Ask Aino")
  change_shift("Helsinki", "Shift ends", "17:00")
  expect tab.is_visible("Continue") and tab.value("Note on Lift the review embargo") == "Ask Aino"
}

test "a handover that's open as its shift is edited comes to say what a new one would" {
  set_time_limit(120s)
  (field, value) = each(
    ("Shift ends", "18:15"),
    ("Shift ends", "07:00"),
    ("Shift ends", "16:00"),
    ("Shift ends", "09:30"),
    ("Shift starts", "02:00"),
    ("Shift starts", "09:15"),
    ("Clock offset", "UTC+1:45"),
    ("Clock offset", "UTC+5"),
  )
  tab = open_tab("/")
  press(tab, ["Hand over early from Helsinki", "Continue"])
  change_shift("Helsinki", field, value)
  fresh = open_tab("/")
  fresh.click(css(".studio-1 .early, .studio-1 .call button"))
  fresh.click("Continue")
  expect tab.texts(css("dialog")) == fresh.texts(css("dialog"))
  tab.click("Hand over")
  expect tab.texts(css(".studio-1 .handed")) == ["Handed over"]
}

test "a step that's held after its handover is no longer promised to the receiver" {
  tab = open_tab("/")
  press(tab, [
    "Start handover from Seoul",
    "Continue",
    "Hand over",
    "Hold Europe",
    "Hold until Fri 5 Mar",
  ])

  expect tab.texts(css(".desk.studio-0 .title")) == ["Open the game in Europe"]
  expect tab.texts(css(".desk.studio-0 .trail")) == ["From Seoul"]
}

test "a studio that handed over all it had isn't blamed for a step that a lift brings back" {
  tab = open_tab("/")
  press(tab, [
    "Hold Europe",
    "Hold until Fri 5 Mar",
    "Start handover from Seoul",
    "Continue",
    "Hand over",
    "+1 hour",
    "Lift hold on Europe",
  ])

  marked = ".studio-1 .now .job:has(.dropped)"
  expect tab.texts(css("{marked} .title")) == ["Open the game in Europe"]
  expect tab.texts(css(".dropped")) == ["Not in Seoul's handover"]
}
