// What two copies of a launch come to together, under the plan that was chosen for both. These are
// the parts, and `launch.merged` puts them together.
import ./both
import ./clock { SavedInstant }
import ./handover { Handover }
import ./launch { Hold, Launch, Move, PastHold, Tick, Untick }
import ./older_saves
import ./plan { JobId, Plan, RegionId, StepId }
import ./promises
import ./studio
import ./words

// Why a plan can't be the merged one. Each case has the names to tell the person.
pub type Conflict =
  | drops_finished(step: Text)
  | retitles_release(title: Text)
  | changes_regions(step: Text)
  | names_missing_region(step: Text)
  | studios_share_name(name: Text)
  | regions_share_name(name: Text)
  | spells_twice(spellings: List<Text>)
  | has_blank

fn unticks_of(mine: Launch, theirs: Launch, job: JobId) -> List<Untick> {
  claim every untick: Untick {
    result.has(untick) == promises.is_in_force(mine, theirs, job, untick)
  }

  overruled = (mine.overruled.get(job) else []) + (theirs.overruled.get(job) else [])
  made = (mine.unticks.get(job) else []) + (theirs.unticks.get(job) else [])
  made.filter(untick => not overruled.has(untick))
}

// One copy's ticks for a job, apart from those that somebody took back.
pub fn surviving_ticks(run: Launch, other: Launch, job: JobId) -> List<Tick> {
  claim every tick: Tick {
    result.has(tick)
      == (promises.has_tick(run, job, tick) and not promises.is_taken_back(run, other, job, tick))
  }

  unticks = unticks_of(run, other, job)
  run.ticks_of(job).filter(tick => not unticks.any(untick => untick.tick == tick))
}

// The ticks that one copy brings to the merge.
fn ticks_from(run: Launch, other: Launch, chosen: Plan, job: JobId) -> List<Tick> {
  if older_saves.would_become_release(job, run.plan, chosen) { return [] }
  surviving_ticks(run, other, job)
}

fn ticks_from_both(mine: Launch, theirs: Launch, chosen: Plan, job: JobId) -> List<Tick> {
  claim every tick: Tick {
    result.has(tick) == promises.is_ticked(chosen, mine, theirs, job, tick)
  }

  ticks_from(mine, theirs, chosen, job) + ticks_from(theirs, mine, chosen, job)
}

// Within a minute the order is arbitrary, but it's the same on both devices.
fn earliest_first(found: List<Tick>) -> List<Tick> {
  claim every tick: Tick { result.has(tick) == found.has(tick) }
  claim every tick in result { result[0].at <= tick.at }

  Set.of(found)
    .keys()
    .sorted_by(tick => (tick.at, tick.stamp, tick.due, tick.by else -1, tick.day else -1))
}

// The opening that has to stay though it was taken back, as a release would be untrue without it.
fn needed_opening(mine: Launch, theirs: Launch, chosen: Plan, job: JobId) -> Tick? {
  claim if result is some(kept) {
    promises.is_announced_opening(chosen, mine, theirs, job, kept)
  }

  // No release is left without an opening of its region that's as early.
  claim every id, step in chosen.world_steps {
    every release: Tick {
      if job is :opening(region)
          and step.names.has(region)
          and promises.is_ticked(chosen, mine, theirs, :world(id), release)
          and promises.has_work_of(chosen, mine, theirs)
          and promises.has_work_of(chosen, theirs, mine) {
        (result is some(kept) and kept.at <= release.at) or any opening: Tick {
          promises.is_ticked(chosen, mine, theirs, job, opening) and opening.at <= release.at
        }
      }
    }
  }

  :opening(region) = job else return none
  openings = ticks_from_both(mine, theirs, chosen, job)
  is_needed = chosen.world_steps.any((id, step) => {
    step.names.has(region)
      and ticks_from_both(mine, theirs, chosen, :world(id))
        .any(release => openings.all(opening => opening.at > release.at))
  })

  if not is_needed { return none }
  proof a_release_had_its_opening(chosen, mine, theirs, region)
  proof a_release_had_its_opening(chosen, theirs, mine, region)
  known = earliest_first(mine.ticks_of(job) + theirs.ticks_of(job))
  prove if mine.done.get(job) is some(opening) { known.has(opening) }
  prove if theirs.done.get(job) is some(opening) { known.has(opening) }
  known.first()
}

// The copy that brings a release has an opening for it, since the chosen plan names the same
// regions.
proof fn a_release_had_its_opening(chosen: Plan, run: Launch, other: Launch, region: RegionId) {
  claim every id, step in chosen.world_steps {
    every release: Tick {
      if step.names.has(region)
          and promises.brings_tick(chosen, run, other, :world(id), release)
          and promises.has_work_of(chosen, run, other) {
        run.done.get(:opening(region)) is some(opening) and opening.at <= release.at
      }
    }
  }
}

// Every tick that stands for a job after the merge, with the one that counts first.
fn ticks(mine: Launch, theirs: Launch, chosen: Plan, job: JobId) -> List<Tick> {
  claim every tick: Tick {
    if promises.is_ticked(chosen, mine, theirs, job, tick) { result.has(tick) }
  }

  claim every tick in result {
    promises.is_ticked(chosen, mine, theirs, job, tick)
      or promises.is_announced_opening(chosen, mine, theirs, job, tick)
  }

  claim every tick in result { result[0].at <= tick.at }
  claim every id, step in chosen.world_steps {
    every release: Tick {
      if job is :opening(region)
          and step.names.has(region)
          and promises.is_ticked(chosen, mine, theirs, :world(id), release)
          and promises.has_work_of(chosen, mine, theirs)
          and promises.has_work_of(chosen, theirs, mine) {
        not result.is_empty() and result[0].at <= release.at
      }
    }
  }

  var found = ticks_from_both(mine, theirs, chosen, job)
  if needed_opening(mine, theirs, chosen, job) is some(opening) { found.push(opening) }
  earliest_first(found)
}

// The tick that counts for each job, and the spares.
pub fn all_ticks(
  mine: Launch,
  theirs: Launch,
  chosen: Plan,
) -> (Map<JobId, Tick>, Map<JobId, List<Tick>>) {
  proved require promises.has_work_of(chosen, mine, theirs)
    and promises.has_work_of(chosen, theirs, mine)
  claim promises.has_right_ticks(result.0, mine, theirs, chosen)
  claim every job, spares in result.1 {
    result.0.get(job) is some(first) and every tick in spares { first.at <= tick.at }
  }

  claim every id, step in chosen.world_steps {
    if result.0.get(:world(id)) is some(release) {
      every region in step.names {
        result.0.get(:opening(region)) is some(opening) and opening.at <= release.at
      }
    }
  }

  (here, there) = (mine.done.keys(), theirs.done.keys())
  prove every job: JobId {
    every tick: Tick {
      if promises.is_ticked(chosen, mine, theirs, job, tick) { here.has(job) or there.has(job) }
    }
  }

  found = Map.of(both.union(here, there), job => (job, ticks(mine, theirs, chosen, job)))
  prove every job: JobId { found.has(job) == (here.has(job) or there.has(job)) }
  prove every job, standing in found {
    every id, step in chosen.world_steps {
      every release: Tick {
        if job is :opening(region)
            and step.names.has(region)
            and promises.is_ticked(chosen, mine, theirs, :world(id), release) {
          not standing.is_empty() and standing[0].at <= release.at
        }
      }
    }
  }

  ranked = both.nonempty(found, here, there)
  prove every _, standing in ranked {
    every tick in standing { standing[0].at <= tick.at }
  }

  prove every job, standing in found {
    every tick: Tick {
      if promises.is_ticked(chosen, mine, theirs, job, tick) { standing.has(tick) }
    }
  }

  prove every job, standing in ranked {
    promises.is_ticked(chosen, mine, theirs, job, standing[0])
      or promises.is_announced_opening(chosen, mine, theirs, job, standing[0])
  }

  prove every id, _ in chosen.world_steps {
    if ranked.has(:world(id)) {
      promises.is_ticked(chosen, mine, theirs, :world(id), ranked[:world(id)][0])
    }
  }

  prove every id, step in chosen.world_steps {
    every region in step.names {
      if ranked.has(:world(id)) { found.has(:opening(region)) }
    }
  } by {
    a_release_had_its_opening(chosen, mine, theirs, region)
    a_release_had_its_opening(chosen, theirs, mine, region)
  }

  prove every id, step in chosen.world_steps {
    every region in step.names {
      if ranked.has(:world(id)) {
        ranked.has(:opening(region)) and ranked[:opening(region)][0].at <= ranked[:world(id)][0].at
      }
    }
  }

  (both.firsts(ranked), both.spares(ranked))
}

// An opening that stays does so for good, and not just while the release stands. It takes a new
// untick to close the region again.
pub fn overruled(mine: Launch, theirs: Launch, chosen: Plan) -> Map<JobId, List<Untick>> {
  var all = both.lists(mine.overruled, theirs.overruled)
  for job, unticks in both.lists(mine.unticks, theirs.unticks) {
    opening = needed_opening(mine, theirs, chosen, job) else continue
    all[job] = both.union(all.get(job) else [], unticks.filter(untick => untick.tick == opening))
  }

  all
}

// The holds that were lifted or replaced in one copy, each with a stamp.
pub fn ended_in(run: Launch) -> List<PastHold> {
  claim result.size == run.past_holds.size
  claim every position, past in result { past == promises.past_hold(run, position) }

  List.filled_by(run.past_holds.size, position => {
    past = run.past_holds[position]
    PastHold {
      ..past,
      hold: older_saves.stamped(past.hold, past.region, run.past_holds[..position]),
    }
  })
}

// The holds that stand on a region in one copy, each with a stamp.
pub fn standing_in(run: Launch, region: Str) -> List<Hold> {
  claim every hold: Hold { result.has(hold) == promises.has_hold(run, region, hold) }

  run.holds_on(region).map(hold => older_saves.stamped(hold, region, run.past_holds))
}

// Every hold that stands on a region after the merge, with the one that counts first. A hold that
// was replaced can end like one that was lifted, since its successor is to a later day.
fn holds(mine: Launch, theirs: Launch, region: Str) -> List<Hold> {
  claim every hold: Hold {
    result.has(hold) == promises.stands_after(mine, theirs, region, hold)
  }

  claim every hold in result { result[0].until >= hold.until }

  ended = (ended_in(mine) + ended_in(theirs)).filter(past => past.region == region)
  Set.of(standing_in(mine, region) + standing_in(theirs, region))
    .keys()
    .filter(hold => not ended.any(past => past.hold == hold))
    .sorted_by(hold => (-hold.until, -hold.at, hold.stamp, hold.reason, hold.turn))
}

// The hold that counts on each region, and the spares.
pub fn all_holds(mine: Launch, theirs: Launch) -> (Map<RegionId, Hold>, Map<RegionId, List<Hold>>) {
  claim promises.has_right_holds(result.0, mine, theirs)

  (here, there) = (mine.holds.keys(), theirs.holds.keys())
  found = Map.of(both.union(here, there), region => (region, holds(mine, theirs, region)))

  prove every region, standing in found {
    every hold: Hold {
      if promises.stands_after(mine, theirs, region, hold) { standing.has(hold) }
    }
  }

  ranked = both.nonempty(found, here, there)
  prove every _, standing in ranked {
    every hold in standing { standing[0].until >= hold.until }
  }

  (both.firsts(ranked), both.spares(ranked))
}

// A hold that one copy replaced and the other lifted counts as lifted. The latest lift comes last.
pub fn past_holds(mine: Launch, theirs: Launch) -> List<PastHold> {
  claim promises.keeps_past_holds(result, mine) and promises.keeps_past_holds(result, theirs)

  (here, there) = (ended_in(mine), ended_in(theirs))
  lifts = (here + there).filter(past => past.lifted_at is not none)
  all = both.interleaved(
    here.filter(past => adds_to(lifts, past)),
    there.filter(past => adds_to(lifts, past)),
    past => past.lifted_at else past.hold.at,
  )

  prove every past in here { not adds_to(lifts, past) or all.has(past) }
  prove every past in there { not adds_to(lifts, past) or all.has(past) }
  prove every lift in lifts { all.has(lift) }
  all
}

fn adds_to(lifts: [PastHold], past: PastHold) -> Bool {
  past.lifted_at is not none
    or not lifts.any(lift => lift.region == past.region and lift.hold == past.hold)
}

// One copy's moves of an announcement, unless they were put back or its entered time is to change.
fn surviving_moves(run: Launch, other: Launch, chosen: Plan, step: Str) -> List<Move> {
  if chosen.world_steps.get(step)?.at != run.plan.world_steps.get(step)?.at { return [] }
  put_back = (run.moves_put_back.get(step) else []) + (other.moves_put_back.get(step) else [])
  run.moves_of(step).filter(move => not put_back.has(move))
}

// Every move that stands for an announcement after the merge, with the one that counts first.
fn moves(mine: Launch, theirs: Launch, chosen: Plan, step: Str) -> List<Move> {
  claim every move: Move {
    result.has(move) == promises.is_moved(chosen, mine, theirs, step, move)
  }

  claim every move in result { result[0].to >= move.to }

  standing =
    surviving_moves(mine, theirs, chosen, step) + surviving_moves(theirs, mine, chosen, step)
  Set.of(standing).keys().sorted_by(move => (-move.to, move.stamp))
}

// The time that each announcement is moved to, and all of its moves.
pub fn all_moves(
  mine: Launch,
  theirs: Launch,
  chosen: Plan,
) -> (Map<StepId, SavedInstant>, Map<StepId, List<Move>>) {
  claim promises.has_right_moves(result.0, mine, theirs, chosen)

  (here, there) = (mine.postponed.keys(), theirs.postponed.keys())
  found = Map.of(both.union(here, there), step => (step, moves(mine, theirs, chosen, step)))
  prove every step, standing in found {
    every move: Move {
      if promises.is_moved(chosen, mine, theirs, step, move) { standing.has(move) }
    }
  }

  ranked = both.nonempty(found, here, there)
  prove every _, standing in ranked {
    every move in standing { standing[0].to >= move.to }
  }

  latest = both.firsts(ranked)
  (Map.of(latest.keys(), step => (step, latest[step].to)), ranked)
}

// The last handover with a job decides who has it, so they go by shift, and then by when they were
// made. The copies may give a shift different hours, so its end needn't be the one on record.
pub fn handovers(mine: Launch, theirs: Launch, chosen: Plan) -> List<Handover> {
  claim promises.keeps_handovers(result, mine) and promises.keeps_handovers(result, theirs)

  all = mine.handovers + theirs.handovers
  here = mine.handovers.map(record => with_readers(record, all))
  there = theirs.handovers.map(record => with_readers(record, all))
  both.interleaved(
    here,
    there,
    record => (chosen.studios[record.from].latest_shift(record.shift_end - 1).end, record.at),
  )
}

fn with_readers(record: Handover, all: [Handover]) -> Handover {
  claim if all.has(record) { promises.has_all_of(result, record) }

  copies = all.filter(other => other.is_same_as(record))
  Handover {
    ..record,
    read_by: studio.ids.filter(id => copies.any(other => other.read_by.has(id))),
  }
}

// Whether the chosen plan would rewrite work of one copy's that the merge leaves finished.
fn rewritten_work(run: Launch, other: Launch, chosen: Plan) -> Conflict? {
  claim (result is none) == promises.has_work_of(chosen, run, other)

  for job, _ in run.done {
    if not run.plan.has_job(job) or surviving_ticks(run, other, job).is_empty() { continue }
    title = words.full_title(run.plan, job)
    if not chosen.has_job(job) { return :drops_finished(title) }
    (named, to_name) = (run.plan.named_by(job), chosen.named_by(job))
    if not named.all(id => to_name.has(id)) or not to_name.all(id => named.has(id)) {
      return :changes_regions(title)
    }

    if not named.is_empty() and words.title(chosen, job) != title {
      return :retitles_release(title)
    }
  }

  none
}

pub fn conflict(mine: Launch, theirs: Launch, chosen: Plan) -> Conflict? {
  claim (result is none)
    == (promises.has_work_of(chosen, mine, theirs)
      and promises.has_work_of(chosen, theirs, mine)
      and not chosen.names_a_missing_region())

  if rewritten_work(mine, theirs, chosen) is some(found) { return found }
  if rewritten_work(theirs, mine, chosen) is some(found) { return found }
  for _, step in chosen.world_steps {
    if step.names.any(id => not chosen.regions.has(id)) { return :names_missing_region(step.title) }
  }

  none
}
