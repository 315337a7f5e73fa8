// What a merge would change in one launch, in words.
import ./clock { Instant, Offset }
import ./journal
import ./launch { Hold, Launch, Tick }
import ./merge
import ./plan { JobId }
import ./words

pub data Change { text: Text, is_warning: Bool = false }

// The warnings come first.
pub fn between(before: Launch, file: Launch, after: Launch, zone: Offset) -> List<Change> {
  warnings = kept_openings(before, after, zone)
    + holds_overtaken(before, file, after)
    + untruths(before, after)
  others = ticks(before, after, zone)
    + holds(before, after, zone)
    + moves(before, after, zone)
    + handovers(before, after, zone)
  warnings.map(text => Change { text, is_warning: true }) + others.map(text => Change { text })
}

fn kept_openings(before: Launch, after: Launch, zone: Offset) -> List<Text> {
  after.plan.regions.filter_map((id, region) => {
    (job, known) = (JobId.opening(id), before.overruled.get(:opening(id)) else [])
    overruled = try after.overruled.get(job)
    releases = after.plan.world_steps
      .filter((step, entered) => entered.names.has(id) and after.done.has(:world(step)))
      .map((_, entered) => "“{entered.title}”")
    if releases.is_empty() or overruled.all(untick => known.has(untick)) { return none }
    fate = if corrected_time(after, job) is some(at) {
      "changed to {words.moment(at, zone)}. It keeps the time of {words.moment(after.done[job].at, zone)}"
    } else {
      "marked as not done"
    }

    some(
      "{region.name} stays live because of the release of {words.list(releases)}, though its opening was {fate}."
    )
  })
}

// The time of a correction that stands, but lost to an earlier tick.
fn corrected_time(run: Launch, job: JobId) -> Instant? {
  (spares, unticks) = (try run.spare_ticks.get(job), try run.unticks.get(job))
  spares.first_where(tick => unticks.any(untick => untick.stamp == tick.stamp))?.at
}

fn knows(run: Launch, region: Str, hold: Hold) -> Bool {
  merge.standing_in(run, region).has(hold)
    or merge.ended_in(run).any(past => past.region == region and past.hold == hold)
}

// The holds that would stand for nothing, since their region is live or has left the plan.
fn holds_overtaken(before: Launch, file: Launch, after: Launch) -> List<Text> {
  var lines = List<Text>()
  for id, longest in after.holds {
    region = after.plan.regions.get(id) else {
      if before.plan.regions.get(id) is some(gone) and before.is_held(id) {
        lines.push("The hold on {gone.name} would go from the launch with that region.")
      } else if file.plan.regions.get(id) is some(left_out)
          and file.is_held(id)
          and not knows(before, id, longest) {
        lines.push("The file's hold on {left_out.name} would be left out with that region.")
      }

      continue
    }

    // It's no surprise if a region opened on the day of a hold that its opener knew of.
    is_overtaken = after.is_live(id) and after.holds_on(id).any(hold => {
      if before.is_live(id) { return not knows(before, id, hold) }
      not knows(file, id, hold) or hold.until > after.opening_day(id)
    })

    if is_overtaken {
      lines.push(
        "{region.name} was opened in one copy while the other held it. It would be live, and not held."
      )
    }
  }

  lines
}

fn untruths(before: Launch, after: Launch) -> List<Text> {
  after.plan.world_steps.filter_map((id, step) => {
    (late, known) = (after.untrue_of(:world(id)), before.untrue_of(:world(id)))
    if late.all(region => known.has(region)) { return none }
    some("“{step.title}” would become untrue of {words.regions(after.plan, late)}.")
  })
}

fn ticks(before: Launch, after: Launch, zone: Offset) -> List<Text> {
  var lines = List<Text>()
  for job, tick in after.done {
    if not after.plan.has_job(job) { continue }
    line = "{journal.headline(after.plan, job)} on {words.moment(tick.at, zone)}"
    if not before.plan.has_job(job) or not before.done.has(job) {
      lines.push("{line}.")
    } else if before.done[job] != Tick { ..tick, stamp: before.done[job].stamp } {
      lines.push(
        "{line}, in place of this copy's tick of {words.moment(before.done[job].at, zone)}."
      )
    }
  }

  for job, _ in before.done {
    if before.plan.has_job(job) and not after.done.has(job) {
      lines.push("Marked “{words.full_title(before.plan, job)}” as not done.")
    }
  }

  lines
}

fn holds(before: Launch, after: Launch, zone: Offset) -> List<Text> {
  ended = merge.ended_in(before)
  var lines = List<Text>()
  for id, region in after.plan.regions {
    var known = Set.of(
      merge.standing_in(before, id) + ended.filter(past => past.region == id).map(past => past.hold)
    )
    var news = List<Text>()
    for past in after.every_hold().filter(past => past.region == id) {
      if known.add(past.hold) {
        reason = if past.hold.reason.is_empty() { "." } else { ": {past.hold.reason}" }
        news.push("Held {region.name} until {words.date(past.hold.until)}{reason}")
      }

      if past.lifted_at is some(at) and not ended.has(past) {
        news.push("Lifted the hold on {region.name} on {words.moment(at, zone)}.")
      }
    }

    // The file may have the same lift as this copy, but have known of more holds when it was made.
    if news.is_empty()
        and before.is_held(id)
        and merge.standing_in(before, id).first() != after.holds.get(id) {
      news.push("Lifted the hold on {region.name} until {words.date(before.holds[id].until)}.")
    }

    // Of several holds and lifts, it may not be plain which counts.
    if not news.is_empty() and not after.is_live(id) {
      outcome = if after.is_held(id) { "be held to" } else { "open on" }
      news.push("{region.name} would then {outcome} {words.moment(after.due(:opening(id)), zone)}.")
    }

    lines += news
  }

  lines
}

fn moves(before: Launch, after: Launch, zone: Offset) -> List<Text> {
  after.plan.world_steps.filter_map((id, step) => {
    if after.done.has(:world(id)) or after.postponed.get(id) == before.postponed.get(id) {
      return none
    }

    moment = words.moment(after.due(:world(id)), zone)
    if after.postponed.has(id) { return some("Moved “{step.title}” to {moment}.") }
    if before.plan.world_steps.get(id)?.at == step.at {
      return some("Put “{step.title}” back to {moment}.")
    }

    some("“{step.title}” would lose its move, since the chosen plan sets it for {moment}.")
  })
}

fn handovers(before: Launch, after: Launch, zone: Offset) -> List<Text> {
  (decided, to_decide) = (deciders(before), deciders(after))
  var lines = List<Text>()
  for position, record in after.handovers {
    (sender, moment) = (after.plan.studios[record.from].name, words.moment(record.at, zone))
    known = before.handovers.find_last_where(other => other.is_same_as(record))
    if known is none {
      lines.push(
        "{sender} handed over {record.passes.size.with_noun("step", "steps")} on {moment}."
      )
    } else if record.passes.any((job, _) => to_decide[job] == position and decided[job] != known) {
      // A third device may have settled a tie the other way.
      lines.push(
        "{sender}'s handover of {moment} would count in place of another of the same steps."
      )
    }

    for reader in record.read_by {
      if known is some(here) and before.handovers[here].read_by.has(reader) { continue }
      lines.push("{after.plan.studios[reader].name} has read {sender}'s handover of {moment}.")
    }
  }

  lines
}

// The position of each job's last handover.
fn deciders(run: Launch) -> Map<JobId, Int> {
  var last = Map<JobId, Int>()
  for position, record in run.handovers {
    for job, _ in record.passes { last[job] = position }
  }

  last
}
