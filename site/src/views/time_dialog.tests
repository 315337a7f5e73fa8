import test_tabs { BrowserTab, css, open_tab }
import ../driving {
  choose_file, download, end_rehearsal, log, logged, merge_file, press, store, stored,
}

with test_tabs

const europe = "Open the game in Europe · Thu 4 Mar, 07:00"
const japan = "Open the game in Japan · Wed 3 Mar, 23:00"
const crashes = "Check crashes and purchases (Japan) · Thu 4 Mar, 01:00"
const asia = "Now live in Japan and India · Thu 4 Mar, 03:00"
const push = "Send the lunchtime push (Japan) · Thu 4 Mar, 03:30"

fn open_form(tab: BrowserTab, step: Str) { press(tab, ["{step} · Finished", "Change time"]) }

// Saves a time, and returns the reason if it's refused.
fn save(tab: BrowserTab, time: Str) -> Text? {
  tab.type(css("input[type=time]"), time)
  tab.click("Save")
  tab.texts(css("dialog .alert")).first()
}

fn change(tab: BrowserTab, step: Str, time: Str) {
  open_form(tab, step)
  expect save(tab, time) is none
  tab.click("Close")
}

fn europe_opened_late() -> BrowserTab {
  tab = open_tab("/")
  press(tab, ["+1 hour", "Go live: Open the game in Europe"])
  tab
}

test "an opening goes by its corrected time, nothing else moves, and one Undo takes it back" {
  tab = europe_opened_late()
  open_form(tab, europe)
  expect tab.value("Date") == "2027-03-04" and tab.value("Time in UTC") == "08:20"
  expect save(tab, "07:05") is none
  expect tab.texts(css(".verdict")) == ["Done by Helsinki on Thu 4 Mar, 07:05 (UTC)."]
  tab.click("Close")
  expect tab.texts(css(".region small"))[2] == "Live since 07:05"
  expect logged(tab, "Europe went live") == ["Thu 4 Mar, 07:05 Europe went live · Helsinki"]
  expect tab.is_visible("{europe} · Finished")
  expect tab.is_visible("Check crashes and purchases (Europe) · Thu 4 Mar, 09:00 · Helsinki")
  tab.click("Undo")
  expect tab.texts(css(".region small"))[2] == "Live since 08:20"
}

test "a time that's too early, still to come or blank is refused with the reason" {
  tab = europe_opened_late()
  saved = stored(tab)
  open_form(tab, europe)
  expect save(tab, "06:59") == "An opening or a release can't be set to before it was due."
  expect save(tab, "08:21") == "That time is still to come."
  expect save(tab, "") == "Enter a time."
  for date in ["", "1969-12-31"] {
    tab.type("Date", date)
    expect save(tab, "07:00") == "Enter a date in the years 2000 to 2999."
  }

  expect stored(tab) == saved
  tab.type("Date", "2027-03-04")
  expect save(tab, "07:00") is none
  tab.click("Close")
  change(tab, crashes, "00:30")
  expect logged(tab, "Europe went live") == ["Thu 4 Mar, 07:00 Europe went live · Helsinki"]
  expect logged(tab, "purchases (Japan)")
    == ["Thu 4 Mar, 00:30 Finished “Check crashes and purchases (Japan)” · Seoul"]
}

test "a time is entered in the displayed zone, and saving the recorded one changes nothing" {
  smoke = "Smoke-test the store build (Japan) · Thu 4 Mar, 07:00"
  tab = open_tab("/")
  tab.type("Show times in", "Seoul (UTC+9)")
  before = download(tab)
  open_form(tab, smoke)
  expect tab.value("Date") == "2027-03-04" and tab.value("Time in UTC+9") == "07:00"
  press(tab, ["Save", "Close"])
  expect download(tab) == before and tab.is_disabled("Undo")
  change(tab, smoke, "06:40")
  tab.type("Show times in", "Universal time (UTC)")
  expect log(tab).last() == "Wed 3 Mar, 21:40 Finished “Smoke-test the store build (Japan)” · Seoul"
}

fn checklist(tab: BrowserTab) -> List<Text> {
  tab.click("Checklist")
  cells = tab.texts(css("tbody time, .checklist .step, .checklist .where, .checklist .standing"))
  tab.click("Control room")
  cells
}

test "later times reorder the Log, and leave Checklist as it was" {
  tab = open_tab("/")
  tab.resize(1300, 2000)
  before = checklist(tab)
  change(tab, japan, "23:10")
  change(tab, asia, "03:45")
  expect log(tab)[1..3] == [
    "Thu 4 Mar, 03:45 Released “Now live in Japan and India” · Seoul",
    "Thu 4 Mar, 03:30 Finished “Send the lunchtime push (Japan)” · Seoul",
  ]
  expect logged(tab, "Japan went live") == ["Wed 3 Mar, 23:10 Japan went live · Seoul"]
  expect before.size == 4 * 27 and checklist(tab) == before
}

test "a release stays after its regions' openings, or above them in the same minute" {
  tab = open_tab("/")
  open_form(tab, japan)
  tab.type("Date", "2027-03-04")
  expect save(tab, "03:01")
    == "That's after the release of “Now live in Japan and India”, which names this region."
  press(tab, ["Cancel", "Close"])
  change(tab, asia, "03:45")
  change(tab, "Open the game in India · Thu 4 Mar, 02:30", "03:45")
  open_form(tab, asia)
  expect save(tab, "03:44") == "That's before India went live, and this announcement names it."
  press(tab, ["Cancel", "Close"])
  expect logged(tab, "03:45") == [
    "Thu 4 Mar, 03:45 Released “Now live in Japan and India” · Seoul",
    "Thu 4 Mar, 03:45 India went live · Seoul",
  ]
}

test "a correction travels, the earlier of two counts, and an older file undoes neither" {
  set_time_limit(120s)
  is_changed_on_both = each(false, true)
  (a, b) = (open_tab("/"), open_tab("/", browser: "b"))
  older = download(a)
  choose_file(b, older)
  b.click("Replace")
  change(a, crashes, "01:40")
  choose_file(b, download(a))
  expect b.texts(css("dialog .rehearsed li")) == [
    "Finished “Check crashes and purchases (Japan)” on Thu 4 Mar, 01:40, in place of this copy's tick of Thu 4 Mar, 01:00.",
  ]
  b.click("Cancel")
  if is_changed_on_both { change(b, crashes, "01:20") }

  (from_a, from_b) = (download(a), download(b))
  time = if is_changed_on_both { "01:20" } else { "01:40" }
  for (tab, from_other) in [(a, from_b), (b, from_a)] {
    for file in [from_other, older] {
      merge_file(tab, file)
      expect logged(tab, "purchases (Japan)")
        == ["Thu 4 Mar, {time} Finished “Check crashes and purchases (Japan)” · Seoul"]
    }
  }
}

const scale = "Scale up the servers · Wed 3 Mar, 22:00"

// The real clock says Mon 1 Mar, 09:00.
fn scaled_up_for_real() -> BrowserTab {
  tab = open_tab("/")
  end_rehearsal(tab)
  press(tab, ["Checklist", "Done: Scale up the servers", "Control room"])
  tab
}

test "a correction in a rehearsal stays there, and one in real time goes by the real clock" {
  tab = scaled_up_for_real()
  tab.click("Rehearse")
  change(tab, scale, "08:30")
  expect log(tab) == ["Mon 1 Mar, 08:30 Finished “Scale up the servers”"]
  end_rehearsal(tab)
  expect log(tab) == ["Mon 1 Mar, 09:00 Finished “Scale up the servers”"]

  open_form(tab, scale)
  expect save(tab, "09:01") == "That time is still to come."
  expect save(tab, "08:45") is none
  tab.reload()
  expect log(tab) == ["Mon 1 Mar, 08:45 Finished “Scale up the servers”"]
}

test "a correction that was begun in a rehearsal can't land on the real launch" {
  tab = scaled_up_for_real()
  tab.click("Rehearse")
  open_form(tab, scale)
  tab.type("Time in UTC", "08:30")
  end_rehearsal(open_tab("/"))
  expect tab.count(css("dialog")) == 0
  expect log(tab) == ["Mon 1 Mar, 09:00 Finished “Scale up the servers”"]
}

const tick_changed =
  "Another tab has changed this step since you opened it. Cancel, and see how it stands now."

test "a tick that another tab has taken back can't be corrected, and the step stays open" {
  (tab, other) = (open_tab("/"), open_tab("/"))
  open_form(tab, push)
  press(other, ["{push} · Finished", "Mark as not done"])
  expect save(tab, "03:40") == tick_changed
  press(tab, ["Cancel", "Close"])
  expect tab.is_visible("{push} · Seoul") and logged(tab, "push (Japan)").is_empty()
}

test "another tab's correction isn't overwritten, even by a tab that missed it" {
  (tab, other) = (open_tab("/"), open_tab("/", browser: "other"))
  open_form(tab, push)
  change(other, push, "03:50")
  is_heard = each(true, false)
  store(tab, stored(other), is_heard: is_heard)
  if not is_heard {
    expect save(tab, "03:40") == "Another tab has just changed the launch. Check it, and try again."
  }

  for time in ["03:40", "03:30"] { expect save(tab, time) == tick_changed }
  expect stored(tab) == stored(other)
}

test "another tab's other work, or its choice of zone, doesn't change what a form saves" {
  (tab, other) = (open_tab("/"), open_tab("/"))
  open_form(tab, push)
  change(other, crashes, "01:40")
  other.type("Show times in", "Seoul (UTC+9)")
  expect tab.value("Time in UTC") == "03:30" and save(tab, "03:40") is none
  expect logged(other, ":40") == [
    "Thu 4 Mar, 12:40 Finished “Send the lunchtime push (Japan)” · Seoul",
    "Thu 4 Mar, 10:40 Finished “Check crashes and purchases (Japan)” · Seoul",
  ]
}

test "Escape asks before it discards a typed time, and not once that's saved or canceled" {
  tab = open_tab("/")
  open_form(tab, push)
  expect tab.is_focused("Time in UTC")
  tab.type("Time in UTC", "03:40")
  tab.press("escape")
  press(tab, ["Keep editing", each("Save", "Cancel")])
  tab.press("escape")
  expect tab.count(css("dialog")) == 0 and tab.is_focused("{push} · Finished")
  tab.reload()
  expect tab.browser_messages().is_empty()
}

test "Change time and a step's form both start in the displayed zone, and ask for the date first" {
  (buttons, date, time) = each(
    (["Plan", "Edit Send day-one numbers to the press"], "2027-03-05", "05:00"),
    (
      ["Open the game in Japan · Thu 4 Mar, 08:00 · Finished", "Change time"],
      "2027-03-04",
      "08:00",
    ),
  )
  tab = open_tab("/")
  tab.type("Show times in", "Seoul (UTC+9)")
  press(tab, buttons)
  expect tab.value("Date") == date and tab.value("Time in UTC+9") == time
  tab.type("Date", "")
  expect save(tab, "") == "Enter a date in the years 2000 to 2999."
  tab.type("Date", date)
  expect save(tab, "") == "Enter a time."
}
