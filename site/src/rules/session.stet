// All that the browser saves: the real launch, and a rehearsal of it if one is under way.
import json { Json }
import ./clock { Instant, SavedInstant, hour }
import ./handover
import ./launch { Erasure, Launch }
import ./merge { Conflict }
import ./plan { Plan }
import ./schedule

// A copy of the launch, with a clock that moves only when it's told to.
pub data Rehearsal { run: Launch, now: SavedInstant }

pub data Session { real: Launch, rehearsal: Rehearsal? = none }
pub Session is Json

pub fn Session.current(self) -> edit Launch {
  if edit @rehearsal is some(rehearsal) { rehearsal.run } else { @real }
}

spec fn has_no_event_after(run: Launch, moment: Instant) -> Bool {
  (every _, tick in run.done { tick.at <= moment })
    and (every _, spares in run.spare_ticks {
      every tick in spares { tick.at <= moment }
    })
    and (every _, hold in run.holds { hold.at <= moment })
    and (every _, spares in run.spare_holds {
      every hold in spares { hold.at <= moment }
    })
    and (every past in run.past_holds { (past.lifted_at else past.hold.at) <= moment })
    and every record in run.handovers { record.at <= moment }
}

// Starts an hour before the first open job, but never before something that has really happened.
pub fn Session.rehearse(edit self, real_now: Instant) {
  claim identical(@real, old @real)
  claim @rehearsal is some(started) and identical(started.run, @real)
  claim @rehearsal is some(started) and has_no_event_after(@real, started.now)

  first_open = schedule.checklist(@real, real_now).first_where(job => job.is_open())
  start = if first_open is some(job) { job.due - hour } else { real_now }
  @rehearsal = Rehearsal { run: @real, now: max(start, @real.event_times().max() else 0) }
}

// An edit to the plan would erase finished work during a rehearsal. A tick has to be taken back in
// its own launch, so this says which that is.
pub type WorkInTheWay = real(Erasure) | rehearsed(Erasure)

// There's one plan, so what a rehearsal teaches the producer to change is changed for real.
pub fn Session.revise(edit self, revised: Plan) {
  claim if fails { identical(self, old self) } else { @real.plan == revised }
  claim if succeeds and @rehearsal is some(practice) { practice.run.plan == revised }
  claim @real.done == old @real.done
  claim identical(@real.holds, old @real.holds) and identical(@real.handovers, old @real.handovers)

  // Neither launch loses any finished work.
  claim launch.keeps_finished_work(old @real, @real.plan)
  claim if old @rehearsal is some(earlier) {
    @rehearsal is some(practice)
      and practice.run.done == earlier.run.done
      and launch.keeps_finished_work(earlier.run, practice.run.plan)
  }

  if @rehearsal is some(practice) {
    if @real.erasure_by(revised) is some(work) { fail WorkInTheWay.real(work) }
    if practice.run.erasure_by(revised) is some(work) { fail WorkInTheWay.rehearsed(work) }
  }

  var both = self
  if edit both.rehearsal is some(rehearsal) { rehearsal.run.revise(revised) }
  both.real.revise(revised)
  self = both
}

// What Replace makes of a file.
pub fn Session.replaced_by(self, file: Session) -> Session {
  claim identical(result.real, file.real)

  // A file never takes anybody out of real time, where their next work would be forgotten.
  claim if @rehearsal is none { result.rehearsal is none } else { identical(result, file) }

  if @rehearsal is none { Session { real: file.real } } else { file }
}

pub data Clash { conflict: Conflict, is_rehearsed: Bool }

// This session with a file's, under the plan that was chosen for both.
pub fn Session.merged(self, file: Session, chosen: Plan) -> Session {
  // Rehearsed work never reaches the real launch, which comes from the two real launches alone.
  claim if succeeds {
    identical(result.real, launch.merged(@real, file.real, chosen))
  }

  claim if succeeds { (result.rehearsal is none) == (@rehearsal is none) }
  claim if succeeds and @rehearsal is some(here) and result.rehearsal is some(after) {
    there = file.rehearsal else here
    identical(after.run, launch.merged(here.run, there.run, chosen))
      and after.now == max(here.now, there.now)
  }

  real = launch.merged(@real, file.real, chosen) catch conflict {
    fail Clash { conflict, is_rehearsed: false }
  }

  mine = @rehearsal else return Session { real }

  // Merged with itself, a rehearsal gets only the plan.
  theirs = file.rehearsal else mine
  run = launch.merged(mine.run, theirs.run, chosen) catch conflict {
    fail Clash { conflict, is_rehearsed: true }
  }

  Session { real, rehearsal: Rehearsal { run, now: max(mine.now, theirs.now) } }
}

// The next moment at which a job falls due, a shift starts or ends, or a handover is called for.
pub fn Rehearsal.next_event(self) -> Instant {
  var moments = schedule.checklist(@run, @now).filter(job => job.is_open()).map(job => job.due)
  for team in @run.plan.studios {
    shift_end = team.latest_shift(@now).end
    moments.extend([shift_end - handover.notice, shift_end, team.next_start(@now)])
  }

  moments.filter(moment => moment > @now).min() else panic("another shift always starts")
}
