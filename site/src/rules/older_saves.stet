// What older versions of the page saved, and how it's read. A save has no version number, and isn't
// converted as it opens. A missing field takes its default, and the functions here stand in for it
// where the default won't do. The numbers are those of the layouts in saved/, and each layout also
// lacks whatever the later ones lack.
//
// - 0001 lacks `past_holds`. A hold that had ended left no record, so the Log doesn't have it, and
//   its lift has no say in the region's day.
// - 0002 lacks an opening's `day`. See `day_of_opening`.
// - 0003 is from before merging. It lacks stamps, spares, `moves`, and any record of an untick or a
//   Put back, so those don't travel. A tick keeps its empty stamp, and is told from others by the
//   rest of its fields. For holds see `stamped` and `is_unstamped`, and for moves see `only_move`.
// - 0004 lacks a hold's `turn`, which is read as 0.
//
// Older versions also made two edits that are refused now.
//
// - They removed finished steps, and kept the ticks. Code that goes through `done` skips a job that
//   the plan lacks, so such a tick isn't shown and blocks no edit. It counts again if a merge
//   brings its step back, unless it `would_become_release`.
// - They moved steps off the calendar (launch_file.stet). Such a launch still loads from the
//   browser, where it can be mended, but its file doesn't open until then.
import ./clock { Day, Offset, SavedInstant }
import ./launch { Hold, Move, PastHold, Tick }
import ./plan { JobId, Plan }

// An opening with no `day` counts from the day on which it was due, by its region's clock.
pub fn day_of_opening(opening: Tick, offset: Offset) -> Day {
  clock.wall_time(opening.due, offset).day
}

// A hold with no stamp has never been merged, so it has no repeats, and no turn to tell them by.
pub fn is_unstamped(hold: Hold) -> Bool { hold.stamp.is_empty() }

// A merge gives such a hold the stamp and the turn that every other copy of it will get too.
// `earlier` has the holds that ended before it.
pub fn stamped(hold: Hold, region: Str, earlier: [PastHold]) -> Hold {
  claim result.until == hold.until and result.reason == hold.reason and result.at == hold.at
  claim hold.stamp.is_empty() or result == hold

  if not hold.stamp.is_empty() { return hold }
  Hold { ..hold, stamp: "older", turn: launch.turn_after(earlier, region, hold.at) }
}

// An announcement that's in `postponed` but not in `moves` counts as moved once, to that time.
pub fn only_move(to: SavedInstant) -> Move { Move { to, stamp: "" } }

// Whether a tick is for a removed step that a merge would bring back as an announcement. The tick
// is then dropped, since nothing says which regions the step named when it was finished.
pub fn would_become_release(job: JobId, entered: Plan, chosen: Plan) -> Bool {
  not entered.has_job(job) and not chosen.named_by(job).is_empty()
}
