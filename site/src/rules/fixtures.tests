// The example plan, set on Thursday 14 January 2027.
import ./clock { Instant, day_length, hour }
import ./example
import ./launch { Launch }
import ./plan { JobId }

pub const thursday = 20_832
pub const seoul = 0
pub const helsinki = 1
pub const montreal = 2

// A time in UTC on launch day. Hours past 23 run into the days after.
pub fn utc(hours: Int, minutes: Int = 0) -> Instant {
  thursday * day_length + hours * hour + minutes
}

pub fn fresh_launch() -> Launch { Launch(example.plan(thursday)) }

// Japan and India are live, and that has been announced.
pub fn announced_in_asia() -> Launch {
  var run = fresh_launch()
  run.finish(:opening("japan"), utc(-1))
  run.finish(:opening("india"), utc(2, 30))
  run.finish(:world("asia"), utc(3))
  run
}

// The clock is a day on, so it's in no correction's way.
pub fn corrected(take run: Launch, job: JobId, at: Instant, stamp: Str) -> Launch {
  seen = copy run.done[job]
  run.correct(job, seen, at, utc(24), stamp)
  run
}
