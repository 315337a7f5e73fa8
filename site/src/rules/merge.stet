// What two copies of a launch come to together, under the plan that was chosen for both. These are
// the parts, and `launch.merged` puts them together.
import ./both
import ./handover { Handover }
import ./launch { Completion, Hold, Launch, PastHold, Postponement, Untick }
import ./plan { JobId, Plan }
import ./studio
import ./words

// Why a plan can't be the merged one. Each case has the names to tell the person.
pub type Conflict =
  | drops_finished(step: Text)
  | retitles_release(title: Text)
  | changes_regions(step: Text)
  | names_missing_region(step: Text)
  | studios_share_name(name: Text)
  | regions_share_name(name: Text)
  | spells_twice(spellings: List<Text>)
  | has_blank

fn unticks_of(mine: Launch, theirs: Launch, job: JobId) -> List<Untick> {
  overruled = (mine.overruled.get(job) else []) + (theirs.overruled.get(job) else [])
  made = (mine.unticks.get(job) else []) + (theirs.unticks.get(job) else [])
  made.filter(untick => not overruled.has(untick))
}

// One copy's ticks for a job, apart from those that somebody took back.
pub fn surviving_ticks(run: Launch, other: Launch, job: JobId) -> List<Completion> {
  unticks = unticks_of(run, other, job)
  run.ticks_of(job).filter(tick => not unticks.any(untick => untick.tick == tick))
}

// An older save may have a tick for a step that it has removed. That can't release an announcement
// that the other copy brings back, since nothing says which regions it named.
fn ticks_from(run: Launch, other: Launch, chosen: Plan, job: JobId) -> List<Completion> {
  if not run.plan.has_job(job) and not chosen.named_by(job).is_empty() { return [] }
  surviving_ticks(run, other, job)
}

fn standing_ticks(mine: Launch, theirs: Launch, chosen: Plan, job: JobId) -> List<Completion> {
  ticks_from(mine, theirs, chosen, job) + ticks_from(theirs, mine, chosen, job)
}

// Within a minute the order is arbitrary, but it's the same on both devices.
fn earliest_first(found: List<Completion>) -> List<Completion> {
  Set.of(found)
    .keys()
    .sorted_by(tick => (tick.at, tick.stamp, tick.due, tick.by else -1, tick.day else -1))
}

// The opening that has to stay though it was taken back, as a release would be untrue without it.
fn needed_opening(mine: Launch, theirs: Launch, chosen: Plan, job: JobId) -> Completion? {
  :opening(region) = job else return none
  openings = standing_ticks(mine, theirs, chosen, job)
  is_needed = chosen.world_steps.any((id, step) => {
    step.names.has(region)
      and standing_ticks(mine, theirs, chosen, :world(id))
        .any(release => openings.all(opening => opening.at > release.at))
  })

  if not is_needed { return none }
  earliest_first(mine.ticks_of(job) + theirs.ticks_of(job)).first()
}

// Every tick that stands for a job after the merge, with the one that counts first.
pub fn ticks(mine: Launch, theirs: Launch, chosen: Plan, job: JobId) -> List<Completion> {
  var found = standing_ticks(mine, theirs, chosen, job)
  if needed_opening(mine, theirs, chosen, job) is some(opening) { found.push(opening) }
  earliest_first(found)
}

// An opening that stays does so for good, and not just while the release stands. It takes a new
// untick to close the region again.
pub fn overruled(mine: Launch, theirs: Launch, chosen: Plan) -> Map<JobId, List<Untick>> {
  var all = both.lists(mine.overruled, theirs.overruled)
  for job, unticks in both.lists(mine.unticks, theirs.unticks) {
    opening = needed_opening(mine, theirs, chosen, job) else continue
    all[job] = both.union(all.get(job) else [], unticks.filter(untick => untick.tick == opening))
  }

  all
}

// An older save's hold has no stamp. It gets one that every copy of it will get too.
fn stamped(hold: Hold, region: Str, earlier: [PastHold]) -> Hold {
  if not hold.stamp.is_empty() { return hold }
  Hold { ..hold, stamp: "older", turn: launch.turn_after(earlier, region, hold.at) }
}

// The holds that were lifted or replaced in one copy.
pub fn ended_in(run: Launch) -> List<PastHold> {
  List.filled_by(run.past_holds.size, position => {
    past = run.past_holds[position]
    PastHold { ..past, hold: stamped(past.hold, past.region, run.past_holds[..position]) }
  })
}

pub fn standing_in(run: Launch, region: Str) -> List<Hold> {
  run.holds_on(region).map(hold => stamped(hold, region, run.past_holds))
}

// Every hold that stands on a region after the merge, with the one that counts first. A hold that
// was replaced can end like one that was lifted, since its successor is to a later day.
pub fn holds(mine: Launch, theirs: Launch, region: Str) -> List<Hold> {
  ended = (ended_in(mine) + ended_in(theirs)).filter(past => past.region == region)
  Set.of(standing_in(mine, region) + standing_in(theirs, region))
    .keys()
    .filter(hold => not ended.any(past => past.hold == hold))
    .sorted_by(hold => (-hold.until, -hold.at, hold.stamp, hold.reason, hold.turn))
}

// A hold that one copy replaced and the other lifted counts as lifted. The latest lift comes last.
pub fn past_holds(mine: Launch, theirs: Launch) -> List<PastHold> {
  (here, there) = (ended_in(mine), ended_in(theirs))
  lifts = (here + there).filter(past => past.lifted_at is not none)
  both.interleaved(
    here.filter(past => adds_to(lifts, past)),
    there.filter(past => adds_to(lifts, past)),
    past => past.lifted_at else past.hold.at,
  )
}

fn adds_to(lifts: [PastHold], past: PastHold) -> Bool {
  past.lifted_at is not none
    or not lifts.any(lift => lift.region == past.region and lift.hold == past.hold)
}

// One copy's moves of an announcement, unless they were put back or its entered time is to change.
fn surviving_moves(run: Launch, other: Launch, chosen: Plan, step: Str) -> List<Postponement> {
  if chosen.world_steps.get(step)?.at != run.plan.world_steps.get(step)?.at { return [] }
  put_back = (run.moves_put_back.get(step) else []) + (other.moves_put_back.get(step) else [])
  run.moves_of(step).filter(move => not put_back.has(move))
}

// Every move that stands for an announcement after the merge, with the one that counts last.
pub fn moves(mine: Launch, theirs: Launch, chosen: Plan, step: Str) -> List<Postponement> {
  standing =
    surviving_moves(mine, theirs, chosen, step) + surviving_moves(theirs, mine, chosen, step)
  Set.of(standing).keys().sorted_by(move => (move.to, move.stamp))
}

// The last handover with a job decides who has it, so they go by shift, and then by when they were
// made. The copies may give a shift different hours, so its end needn't be the one on record.
pub fn handovers(mine: Launch, theirs: Launch, chosen: Plan) -> List<Handover> {
  all = mine.handovers + theirs.handovers
  both.interleaved(
    mine.handovers.map(record => with_readers(record, all)),
    theirs.handovers.map(record => with_readers(record, all)),
    record => (chosen.studios[record.from].latest_shift(record.shift_end - 1).end, record.at),
  )
}

fn with_readers(record: Handover, all: [Handover]) -> Handover {
  copies = all.filter(other => other.is_same_as(record))
  Handover {
    ..record,
    read_by: studio.ids.filter(id => copies.any(other => other.read_by.has(id))),
  }
}

// Whether the chosen plan would rewrite work of one copy's that the merge leaves finished.
fn rewritten_work(run: Launch, other: Launch, chosen: Plan) -> Conflict? {
  for job, _ in run.done {
    if not run.plan.has_job(job) or surviving_ticks(run, other, job).is_empty() { continue }
    title = words.full_title(run.plan, job)
    if not chosen.has_job(job) { return :drops_finished(title) }
    (named, to_name) = (run.plan.named_by(job), chosen.named_by(job))
    if not named.all(id => to_name.has(id)) or not to_name.all(id => named.has(id)) {
      return :changes_regions(title)
    }

    if not named.is_empty() and words.title(chosen, job) != title {
      return :retitles_release(title)
    }
  }

  none
}

pub fn conflict(mine: Launch, theirs: Launch, chosen: Plan) -> Conflict? {
  if rewritten_work(mine, theirs, chosen) is some(found) { return found }
  if rewritten_work(theirs, mine, chosen) is some(found) { return found }
  for _, step in chosen.world_steps {
    if step.names.any(id => not chosen.regions.has(id)) { return :names_missing_region(step.title) }
  }

  none
}
