// What a merge would change in one launch, in words.
import ./clock { Instant, Offset }
import ./hold_changes
import ./journal
import ./launch { Launch, Tick }
import ./plan { JobId }
import ./words

pub data Change { text: Text, is_warning: Bool = false }

// The warnings come first.
pub fn between(before: Launch, file: Launch, after: Launch, zone: Offset) -> List<Change> {
  warnings = kept_openings(before, after, zone)
    + hold_changes.warnings(before, file, after)
    + untruths(before, after)
  others = ticks(before, after, zone)
    + hold_changes.lines(before, after, zone)
    + moves(before, after, zone)
    + handovers(before, after, zone)
  warnings.map(text => Change { text, is_warning: true }) + others.map(text => Change { text })
}

fn kept_openings(before: Launch, after: Launch, zone: Offset) -> List<Text> {
  after.plan.regions.filter_map((id, region) => {
    (job, known) = (JobId.opening(id), before.overruled.get(:opening(id)) else [])
    overruled = try after.overruled.get(job)
    releases = after.plan.world_steps
      .filter((step, entered) => entered.names.has(id) and after.done.has(:world(step)))
      .map((_, entered) => "“{entered.title}”")
    if releases.is_empty() or overruled.all(untick => known.has(untick)) { return none }
    fate = if corrected_time(after, job) is some(at) {
      "changed to {words.moment(at, zone)}. It keeps the time of {words.moment(after.done[job].at, zone)}"
    } else {
      "marked as not done"
    }

    some(
      "{region.name} stays live because of the release of {words.list(releases)}, though its opening was {fate}."
    )
  })
}

// The time of a correction that stands, but lost to an earlier tick. Each press of a button draws
// a new stamp, and only `Launch.correct` puts one on both a tick and an untick. So a tick that
// shares its stamp with an untick is a correction, and not a step that was unticked and done again.
fn corrected_time(run: Launch, job: JobId) -> Instant? {
  (spares, unticks) = (try run.spare_ticks.get(job), try run.unticks.get(job))
  spares.first_where(tick => unticks.any(untick => untick.stamp == tick.stamp))?.at
}

fn untruths(before: Launch, after: Launch) -> List<Text> {
  after.plan.world_steps.filter_map((id, step) => {
    (late, known) = (after.untrue_of(:world(id)), before.untrue_of(:world(id)))
    if late.all(region => known.has(region)) { return none }
    some("“{step.title}” would become untrue of {words.regions(after.plan, late)}.")
  })
}

fn ticks(before: Launch, after: Launch, zone: Offset) -> List<Text> {
  var lines = List<Text>()
  for job, tick in after.done {
    if not after.plan.has_job(job) { continue }
    line = "{journal.headline(after.plan, job)} on {words.moment(tick.at, zone)}"
    if not before.plan.has_job(job) or not before.done.has(job) {
      lines.push("{line}.")
    } else if before.done[job] != Tick { ..tick, stamp: before.done[job].stamp } {
      lines.push(
        "{line}, in place of this copy's tick of {words.moment(before.done[job].at, zone)}."
      )
    }
  }

  for job, _ in before.done {
    if before.plan.has_job(job) and not after.done.has(job) {
      lines.push("Marked “{words.full_title(before.plan, job)}” as not done.")
    }
  }

  lines
}

fn moves(before: Launch, after: Launch, zone: Offset) -> List<Text> {
  after.plan.world_steps.filter_map((id, step) => {
    if after.done.has(:world(id)) or after.postponed.get(id) == before.postponed.get(id) {
      return none
    }

    moment = words.moment(after.due(:world(id)), zone)
    if after.postponed.has(id) { return some("Moved “{step.title}” to {moment}.") }
    if before.plan.world_steps.get(id)?.at == step.at {
      return some("Put “{step.title}” back to {moment}.")
    }

    some("“{step.title}” would lose its move, since the chosen plan sets it for {moment}.")
  })
}

fn handovers(before: Launch, after: Launch, zone: Offset) -> List<Text> {
  (decided, to_decide) = (deciders(before), deciders(after))
  var lines = List<Text>()
  for position, record in after.handovers {
    (sender, moment) = (after.plan.studios[record.from].name, words.moment(record.at, zone))
    known = before.handovers.find_last_where(other => other.is_same_as(record))
    if known is none {
      lines.push(
        "{sender} handed over {record.passes.size.with_noun("step", "steps")} on {moment}."
      )
    } else if record.passes.any((job, _) => to_decide[job] == position and decided[job] != known) {
      // A third device may have settled a tie the other way.
      lines.push(
        "{sender}'s handover of {moment} would count in place of another of the same steps."
      )
    }

    for reader in record.read_by {
      if known is some(here) and before.handovers[here].read_by.has(reader) { continue }
      lines.push("{after.plan.studios[reader].name} has read {sender}'s handover of {moment}.")
    }
  }

  lines
}

// The position of each job's last handover.
fn deciders(run: Launch) -> Map<JobId, Int> {
  var last = Map<JobId, Int>()
  for position, record in run.handovers {
    for job, _ in record.passes { last[job] = position }
  }

  last
}
