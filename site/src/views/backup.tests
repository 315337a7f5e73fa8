// Whatever is done on the page, the file that it downloads has to open again.
import json
import test_tabs { BrowserTab, css, open_tab }
import ../driving { choose_file, download, opened_on, press, stored, today, untick }
import ../rules/clock { day_length }
import ../rules/example
import ../rules/launch { Launch }
import ../rules/launch_file
import ../rules/plan { Plan }
import ../rules/session { Rehearsal, Session }

with test_tabs

const game = "Moonberry Farm"
const festival = "Start the harvest festival"
const embargo = "Lift the review embargo"
const scale = "Scale up the servers"

fn refusal_over(step: Str) -> Text {
  "That would put “{step}” off the calendar, and the launch's file wouldn't open. Check its date in Plan."
}

// Saves a date in one of Plan's forms, and returns the reason if it's refused.
fn set_date(tab: BrowserTab, entry: Str, date: Str) -> Text? {
  press(tab, ["Plan", "Edit {entry}"])
  tab.type(css("input[type=date]"), date)
  tab.click("Save")
  reason = try tab.texts(css("form .alert")).first()
  tab.click("Cancel")
  reason
}

fn has_backup(tab: BrowserTab) -> Bool { launch_file.open(download(tab)) is not none }

test "launch day can't be moved so as to take a step off the calendar, finished or not" {
  set_time_limit(120s)
  (step, year, listed) = each(
    (festival, 2072, "Thu 4 Mar, 17:00 · Servers"),
    (festival, 2207, "Thu 4 Mar, 17:00 · Servers"),
    (scale, 2072, "Finished · Wed 3 Mar, 22:00 · Servers"),
  )
  (a, b) = (open_tab("/"), open_tab("/", browser: "b"))
  expect set_date(a, game, "{year}-03-04") is none and set_date(a, step, "2027-03-04") is none
  before = download(a)
  expect set_date(a, game, "2027-03-04") == refusal_over(step)
  expect download(a) == before
  choose_file(b, before)
  expect b.is_visible("Replace")

  expect set_date(a, step, "{year}-03-04") is none and set_date(a, game, "2027-03-04") is none
  expect a.texts(css(".entry[aria-label='Edit {step}'] small")) == [listed] and has_backup(a)
}

test "such a launch day is refused for its step, even if another tab has changed the day meanwhile" {
  set_time_limit(120s)
  (tab, other) = (open_tab("/"), open_tab("/"))
  press(tab, ["Plan", "Edit {game}"])
  expect set_date(other, game, "2072-03-04") is none
  expect set_date(other, festival, "2027-03-04") is none
  tab.click("Save")
  expect tab.texts(css("form .alert")) == [refusal_over(festival)]
}

// The example as an older version could save it, with some steps in 1982.
fn off_calendar(steps: [Str]) -> Session {
  var saved = example.rehearsal(today)
  var moved = copy saved.real.plan
  for step in steps { moved.world_steps[step].at -= 16_437 * day_length }
  saved.revise(moved)
  saved
}

test "a launch that was saved with steps off the calendar can be mended a step at a time" {
  set_time_limit(120s)
  tab = opened_on(off_calendar(["festival", "embargo"]))
  expect set_date(tab, game, "2027-03-04") is none
  expect set_date(tab, festival, "2027-03-04") is none and not has_backup(tab)
  if each(true, false) {
    expect set_date(tab, embargo, "2027-03-04") is none
  } else {
    press(tab, ["Edit {embargo}", "Remove"])
  }

  expect has_backup(tab)
}

test "launch day can be moved back to mend such a launch" {
  tab = opened_on(off_calendar(["festival"]))
  expect set_date(tab, game, "2072-03-04") is none and has_backup(tab)
}

test "Undo doesn't take a mended launch back to one whose file won't open" {
  set_time_limit(120s)
  tab = opened_on(off_calendar(["festival"]))
  expect set_date(tab, festival, "2027-03-04") is none
  mended = download(tab)
  press(tab, ["+15 min", "Undo", "Undo"])
  expect download(tab) == mended and tab.has_text(css(".toast"), refusal_over(festival))
  tab.click("Redo")
  expect tab.texts(css(".clock-bar time")) == ["Thu 4 Mar, 07:35"] and has_backup(tab)
}

// Its file opens, since the step is finished in both launches, and so keeps the time that it had.
fn off_calendar_but_finished() -> Session {
  var saved = example.rehearsal(today)
  saved.real.finish(:world("scale"), today * day_length)
  saved.revise(off_calendar(["scale"]).real.plan)
  saved
}

test "a finished step whose entered time is off the calendar needs a new one to be unticked" {
  set_time_limit(120s)
  pin = "{scale} · Wed 3 Mar, 22:00"
  tab = opened_on(off_calendar_but_finished())
  untick(tab, pin)
  expect has_backup(tab) and tab.has_text(css(".toast"), refusal_over(scale))
  expect set_date(tab, scale, "2027-03-03") is none
  untick(tab, pin)
  expect tab.is_visible("Done: {scale}") and has_backup(tab)
}

test "nor can a merge untick such a step, and keep that time" {
  set_time_limit(120s)
  var other = example.rehearsal(today)
  other.current().untick(:world("scale"))
  tab = opened_on(off_calendar_but_finished())
  choose_file(tab, json.encode(other))
  press(tab, ["All from here", "Merge"])
  expect tab.has_text(css(".toast"), refusal_over(scale))
  press(tab, ["All from the file", "Merge"])
  expect tab.is_visible("Done: {scale}") and has_backup(tab)
}

test "neither a hold nor a rehearsal's clock can run off the end of the calendar" {
  set_time_limit(120s)
  last_day = 400_000
  run = Launch(Plan { ..example.plan(last_day - 7), world_steps: Map() })
  now = (last_day + 1) * day_length - 1
  tab = opened_on(Session { real: run, rehearsal: Rehearsal { run, now } })
  before = download(tab)
  expect has_backup(tab)
  press(tab, ["+15 min", "Hold Brazil", css("dialog .primary")])
  expect tab.has_text(css(".toast"), "That would put a date off the calendar")
  expect tab.has_text(css(".toast"), refusal_over("Open the game in Brazil"))
  expect stored(tab) == before
}
