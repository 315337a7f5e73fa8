// A plan and what has happened to it so far. Only this module, with its parts in launch/, can
// change either, so the claims on Launch hold whatever the page does.
//
// Ticks, holds and moves all work one way. Each *stands* until somebody takes it back, and a merge
// can leave several standing on one job, region or announcement. One of those *counts*. The others
// are *spares*, and one of them comes to count if a device that never knew of it takes back the
// winner. What's taken back is remembered, so that no file brings it back.
//
//          made by   taken back by     which counts      saved in    spares in     once taken back
//   Tick   finish    untick, correct   the earliest      done        spare_ticks   unticks
//   Hold   hold      lift_hold, hold   to the last day   holds       spare_holds   past_holds
//   Move   move      put_back          to the last time  postponed   moves         moves_put_back
//
// Here and in merge.stet, a list of standing ticks or holds has the one that counts first. Moves
// are saved in another shape, which has to stay: `postponed` has just the time that counts, and
// `moves` has every move that stands, including that one.
import json { Json }
import ./both
import ./clock { Day, Instant, SavedDay, SavedInstant, day_length }
import ./handover { Handover }
import ./merge
import ./older_saves
import ./plan { JobId, Plan, RegionId, StepId, is_fit }
import ./promises
import ./region { morning_length }
import ./studio { StudioId }

part launch/timing, launch/owners, launch/ticks, launch/holds, launch/moves
part launch/edits, launch/merging

// Tells apart two things that were done alike, even in the same minute or on two devices. The page
// draws one at random each time. It's empty in the example, and in older saves (older_saves.stet).
pub type Stamp = Text

// Saved names and fields have to stay, so the saved types below still call a tick a Completion, and
// a move a Postponement. All other code uses these names.
pub type Tick = Completion
pub type Move = Postponement

// A finished job keeps the moment that it was due, so that later changes don't rewrite the past.
// An opening also keeps its day on the region's calendar.
pub data Completion {
  at: SavedInstant,
  due: SavedInstant,
  by: StudioId?,
  day: SavedDay? = none,
  stamp: Stamp = "",
}

// A tick that was marked as not done. It's remembered so that no file brings the tick back.
pub data Untick { tick: Completion, stamp: Stamp }

// A held region doesn't open before the day `until`, on its own calendar. `turn` counts the
// region's earlier holds of the same minute, so the Log can tell one made again from one made on
// two devices.
pub data Hold { until: SavedDay, reason: Text, at: SavedInstant, stamp: Stamp = "", turn: Int = 0 }

// A hold that was lifted, or else replaced by a later one.
pub data PastHold { region: RegionId, hold: Hold, lifted_at: SavedInstant? }

// An announcement was moved to the moment `to`.
pub data Postponement { to: SavedInstant, stamp: Stamp }

pub type Launch {
  pub readonly plan: Plan,
  // These are in the order that they were finished, which the Log goes by within a minute.
  pub readonly done: Map<JobId, Completion> = Map(),
  pub readonly holds: Map<RegionId, Hold> = Map(),
  pub readonly past_holds: List<PastHold> = [],
  pub readonly postponed: Map<StepId, SavedInstant> = Map(),
  pub readonly handovers: List<Handover> = [],
  // The rest is for merging.
  pub readonly spare_ticks: Map<JobId, List<Completion>> = Map(),
  pub readonly spare_holds: Map<RegionId, List<Hold>> = Map(),
  pub readonly moves: Map<StepId, List<Postponement>> = Map(),
  pub readonly moves_put_back: Map<StepId, List<Postponement>> = Map(),
  pub readonly unticks: Map<JobId, List<Untick>> = Map(),
  // The unticks that a merge set aside, because a released announcement needed that opening.
  pub readonly overruled: Map<JobId, List<Untick>> = Map(),
}
  // Of a job's ticks, the earliest is the one that counts.
  claim every job, spares in @spare_ticks {
    @done.get(job) is some(first) and every tick in spares { first.at <= tick.at }
  }
  // No announcement was released before every region that it names had gone live.
  claim every id, step in @plan.world_steps {
    if @done.get(:world(id)) is some(release) {
      every region in step.names {
        @done.get(:opening(region)) is some(opening) and opening.at <= release.at
      }
    }
  }
  // An announcement names only regions that are in the plan.
  claim not @plan.names_a_missing_region()
  // Finished work stays on record, until somebody marks it as not done.
  claim every method { keeps_finished_work(old self, @plan) }
  claim every method except [untick, correct] {
    every job, tick in old @done { @done.get(job) == tick }
  }
  // A correction changes only a tick's time and stamp.
  claim every method except [untick] {
    every job, tick in old @done {
      @done.get(job) is some(kept) and kept == Tick { ..tick, at: kept.at, stamp: kept.stamp }
    }
  }
  // Nothing ends a hold whose reason wasn't being given.
  claim every method {
    every past in @past_holds {
      (old @past_holds).has(past)
        or past.hold.reason.is_empty()
        or (old self).hold_reasons(past.region).has(past.hold.reason)
    }
  }

pub Launch is Json
pub Untick is Json
pub PastHold is Json
pub Postponement is Json

// A plan still has each of a launch's finished jobs, and its announcements as they were released.
// An older save may have ticks for jobs that were removed, which have no say.
pub spec fn keeps_finished_work(run: Launch, later: Plan) -> Bool {
  (every job, _ in run.done { later.has_job(job) or not run.plan.has_job(job) })
    and every id, step in run.plan.world_steps {
      if run.done.has(:world(id)) and not step.names.is_empty() {
        later.world_steps.get(id) is some(kept)
          and kept.title == step.title
          and kept.names == step.names
      }
    }
}

// What an edit would take off the record: a finished step, its region or a release's title.
pub type Erasure = step | region | title

// Why a launch refuses a change.
pub type Refusal =
  | gone
  | already_done
  | too_early
  | not_live
  | already_live
  | already_announced
  // These say why it can't take a new plan.
  | still_named
  | rewrites_release
  | erases(Erasure)
  // These say why a finished job can't be given another time.
  | tick_changed
  | after_clock
  | before_due
  | before_opening(region: Text)
  | after_release(title: Text)

pub fn Launch.new(take first_plan: Plan) -> Launch {
  require not first_plan.names_a_missing_region()

  Launch { plan: first_plan }
}
