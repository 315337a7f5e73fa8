// Whether a launch's file will open. It will if its rehearsal has the real plan, and all its dates
// are on the calendar. A file is the only backup, so changes are put to the same test.
import json
import ./clock { Instant, SavedDay, day_length }
import ./launch { Launch }
import ./plan { Plan, Revision, WorldStep }
import ./session { Session }
import ./words

// The calendar runs from May 1997 to March 3065. That has every date that a form takes, and leaves
// room to move steps about.
const first_day = 10_000
const last_day = 400_000

fn is_on_calendar(moment: Instant) -> Bool { first_day <= moment / day_length <= last_day }

// A file may have been edited by hand.
pub fn open(text: Str) -> Session? {
  claim if result is some(opened) and opened.rehearsal is some(practice) {
    practice.run.plan == opened.real.plan
  }

  claim (result is not none)
    == (json.try_decode<Session>(text) is some(read_in) and can_open(read_in))

  opened = try json.try_decode<Session>(text)
  if can_open(opened) { opened } else { none }
}

pub fn can_open(saved: Session) -> Bool {
  if not stays_on_calendar(saved.real) { return false }
  practice = saved.rehearsal else return true
  practice.run.plan == saved.real.plan
    and is_on_calendar(practice.now)
    and stays_on_calendar(practice.run)
}

// A launch has two kinds of date: when things were done, and when things are set for.
fn stays_on_calendar(run: Launch) -> Bool {
  run.event_times().all(is_on_calendar) and planned_times(run).all(is_on_calendar)
}

// Launch day, when each job is due, and the date that each tick, hold or move sets. Those that
// don't count are here too, since a merge can make them count.
fn planned_times(run: Launch) -> List<Instant> {
  var times = run.plan.job_ids().map(job => run.due(job))
  times.push(run.plan.launch_day * day_length)
  for tick in run.standing_ticks() {
    times.push(tick.due)
    if tick.day is some(day) { times.push(day * day_length) }
  }

  for hold in run.standing_holds() { times.push(hold.until * day_length) }
  for _, moves in run.moves { times += moves.map(move => Instant(move.to)) }
  times
}

// Why a change is refused. If no step's date is to blame, a clock's or a hold's is.
pub data OffCalendar { step: Text? }

// Refuses a save that would stop the file from opening. A launch whose file already won't open can
// be changed, so that it can be mended a step at a time.
pub fn check_save(before: Session, after: Session) {
  if not can_open(after) and can_open(before) {
    fail OffCalendar { step: step_off_calendar(after) }
  }
}

// The title of a step that's due off the calendar, in either launch.
fn step_off_calendar(saved: Session) -> Text? {
  due_off_calendar(saved.real) else due_off_calendar(try saved.rehearsal?.run)
}

fn due_off_calendar(run: Launch) -> Text? {
  job = try run.plan.job_ids().first_where(id => not is_on_calendar(run.due(id)))
  words.full_title(run.plan, job)
}

// Refuses a launch day that would take a simultaneous step off the calendar. `check_save` isn't
// enough for that. A finished step gets its new date only once it's unticked, and a date before
// 1970 can't even be put in a plan.
pub fn check_edit(of: Plan, revision: Revision) {
  if revision is :set_game(_, day) and moved_off_calendar(of, day) is some(step) {
    fail OffCalendar { step: step.title }
  }
}

fn moved_off_calendar(of: Plan, day: SavedDay) -> WorldStep? {
  claim (result is none) == every _, step in of.world_steps {
    moved = step.at + (day - of.launch_day) * 24 * 60
    moved == step.at or 10_000 * 24 * 60 <= moved < 400_001 * 24 * 60
  }

  if day == of.launch_day { return none }
  minutes = (day - of.launch_day) * day_length
  of.world_steps.values().first_where(step => not is_on_calendar(step.at + minutes))
}
