// What a studio has to pass on, and to say, as its shift ends.
import ./clock { Instant, Offset, day_length }
import ./handover { Handover, Pass }
import ./launch { Launch }
import ./plan { JobId, is_fit }
import ./schedule { Job }
import ./studio { StudioId }
import ./words

// A job is a shift's to pass on if it's open, falls due before the shift ends, and is that
// studio's. Once the shift is over, that lasts only until the job is handed over for that shift or
// a later one, which mustn't be undone.
spec fn is_to_pass_on(
  run: Launch,
  job: JobId,
  from: StudioId,
  shift_end: Instant,
  now: Instant,
) -> Bool {
  if not run.plan.has_job(job) or run.done.has(job) or run.due(job) >= shift_end { return false }
  if now < shift_end { return run.owner_at(job, max(run.due(job), now)) == from }
  run.owner_at(job, shift_end - 1) == from and every record in run.handovers {
    record.at < shift_end or record.shift_end < shift_end or not record.passes.has(job)
  }
}

// The open jobs of one shift. Once it's over they stay the same, apart from any that have been
// passed on since, for that shift or a later one.
pub fn unfinished(run: Launch, from: StudioId, shift_end: Instant, now: Instant) -> List<Job> {
  claim every id: JobId {
    result.any(job => job.id == id) == is_to_pass_on(run, id, from, shift_end, now)
  }

  owned = owned_before(run, from, shift_end, min(now, shift_end - 1))
  if now < shift_end { return owned }
  owned.filter(job => not was_passed_since(run, job.id, shift_end))
}

fn owned_before(run: Launch, owner: StudioId, deadline: Instant, now: Instant) -> List<Job> {
  claim every id: JobId {
    result.any(job => job.id == id)
      == (run.plan.has_job(id)
        and not run.done.has(id)
        and run.due(id) < deadline
        and run.owner_at(id, max(run.due(id), now)) == owner)
  }

  schedule.checklist(run, now).filter(job => job.standing == :owned(owner) and job.due < deadline)
}

fn was_passed_since(run: Launch, job: JobId, shift_end: Instant) -> Bool {
  run.handovers.any(record => {
    record.at >= shift_end and record.shift_end >= shift_end and record.passes.has(job)
  })
}

pub fn receivers(run: Launch, job: JobId, shift_end: Instant) -> List<StudioId> {
  studio.able_studios(run.plan.studios, run.plan.skill_for(job), shift_end)
}

// The studio that would get the job anyway, and the note that it came with.
fn suggested_pass(run: Launch, job: JobId, shift_end: Instant) -> Pass {
  note = if run.last_handover(job) is some(last) { last.passes[job].note } else { "" }
  Pass { to: run.owner_at(job, shift_end), note }
}

// A job is passed to a studio that can take it as the shift ends, or to nobody if none can. It
// keeps the note that was entered, and the receiver too if that's such a studio.
spec fn is_passed_rightly(
  run: Launch,
  job: JobId,
  shift_end: Instant,
  entered: Pass?,
  pass: Pass,
) -> Bool {
  is_in_good_hands = if pass.to is some(to) {
    is_fit(run.plan, to, job, shift_end)
  } else {
    every id: StudioId { not is_fit(run.plan, id, job, shift_end) }
  }

  is_in_good_hands
    and if entered is some(wish) {
      pass.note == wish.note
        and if wish.to is some(to) and is_fit(run.plan, to, job, shift_end) { pass.to == to }
    }
}

// Another tab may have edited the plan since the receiver was chosen.
fn checked_pass(run: Launch, job: JobId, shift_end: Instant, entered: Pass?) -> Pass {
  claim is_passed_rightly(run, job, shift_end, entered, result)

  suggested = suggested_pass(run, job, shift_end)
  wish = entered else return suggested
  if wish.to is some(to) and receivers(run, job, shift_end).has(to) { return wish }
  Pass { to: suggested.to, note: wish.note }
}

// Where each unfinished job is to go, given what the studio has entered so far.
pub fn passes(
  run: Launch,
  from: StudioId,
  shift_end: Instant,
  now: Instant,
  entered: Map<JobId, Pass>,
) -> Map<JobId, Pass> {
  claim every job: JobId {
    result.has(job) == is_to_pass_on(run, job, from, shift_end, now)
  }

  claim every job, pass in result {
    is_passed_rightly(run, job, shift_end, entered.get(job), pass)
  }

  // A late handover never takes back a job that has since been handed over for the same shift or a
  // later one.
  claim every record in run.handovers {
    if now >= shift_end and record.at >= shift_end and record.shift_end >= shift_end {
      every job, _ in result { not record.passes.has(job) }
    }
  }

  jobs = unfinished(run, from, shift_end, now)
  var all = Map<JobId, Pass>()
  for at, job in jobs {
    invariant every id: JobId { all.has(id) == jobs[..at].any(passed => passed.id == id) }
    invariant every id, pass in all { is_passed_rightly(run, id, shift_end, entered.get(id), pass) }

    all[job.id] = checked_pass(run, job.id, shift_end, entered.get(job.id))
  }

  all
}

spec fn has_passed_on(run: Launch, from: StudioId, job: JobId, since: Instant) -> Bool {
  any record in run.handovers {
    record.from == from and record.at >= since and record.passes.has(job)
  }
}

// Whether this shift has made its handover, and has been given nothing new since. One that was made
// early doesn't excuse the studio from another at the end.
pub fn is_complete(run: Launch, from: StudioId, shift_end: Instant, now: Instant) -> Bool {
  claim every job: JobId {
    if result and now >= shift_end - 60 and is_to_pass_on(run, job, from, shift_end, now) {
      has_passed_on(run, from, job, shift_end - 60)
    }
  }

  called_at = shift_end - handover.notice
  made = run.handovers
    .filter(record => record.from == from and record.shift_end == shift_end)
    .filter(record => now < called_at or record.at >= called_at)
  not made.is_empty()
    and unfinished(run, from, shift_end, now)
      .all(job => made.any(record => record.passes.has(job.id)))
}

// Whether a studio is in the last hour of its shift, and has yet to hand over. Nobody is called
// once the launch is complete.
pub fn is_called(run: Launch, id: StudioId, now: Instant) -> Bool {
  spec end = run.plan.studios[id].latest_shift(now).end
  spec is_last_hour = end - 60 <= now < end
  claim if result { is_last_hour }

  // No studio goes home uncalled with a job that's in none of its handovers of that last hour.
  claim every job: JobId {
    if is_last_hour and not result and is_to_pass_on(run, job, id, end, now) {
      has_passed_on(run, id, job, end - 60)
    }
  }

  // One handover in that hour, of all that it has, ends the call.
  claim every record in run.handovers {
    if result and record.from == id and record.shift_end == end and record.at >= end - 60 {
      unfinished(run, id, end, now).any(job => not record.passes.has(job.id))
    }
  }

  if run.plan.job_ids().all(job => run.done.has(job)) { return false }
  shift_end = run.plan.studios[id].latest_shift(now).end
  0 < shift_end - now <= handover.notice and not is_complete(run, id, shift_end, now)
}

// Whether a studio has gone home, and one of the jobs is marked as left behind by it.
pub fn can_hand_over_late(run: Launch, jobs: [Job], id: StudioId, now: Instant) -> Bool {
  not run.plan.studios[id].is_on_shift(now)
    and jobs.any(job => schedule.dropped_by(run, job, now) == id)
}

// Holds, untrue announcements, and what's uncovered in the day that follows a shift.
pub fn watch_list(run: Launch, shift_end: Instant, zone: Offset) -> List<Text> {
  var lines = List<Text>()
  for id, region in run.plan.regions {
    if run.is_held(id) {
      lines.push("{region.name} is held until {words.moment(run.due(:opening(id)), zone)}.")
    }
  }

  for job in schedule.checklist(run, shift_end) {
    title = words.full_title(run.plan, job.id)
    late = run.untrue_of(job.id)
    if not late.is_empty() {
      lines.push("“{title}” would be untrue of {words.regions(run.plan, late)}.")
    }

    if job.standing is :uncovered and job.due < shift_end + day_length {
      lines.push("“{title}” is uncovered on {words.moment(max(job.due, shift_end), zone)}.")
    }
  }

  lines
}

// The whole handover as text, to paste into a chat.
pub fn as_text(run: Launch, record: Handover, zone: Offset) -> Text {
  var lines: List<Text> = [
    "Handover from {run.plan.studios[record.from].name} (times in {words.offset(zone)})",
  ]
  if not record.message.is_empty() { lines.push(record.message) }
  for job, pass in record.passes { lines.push("- {pass_line(run, job, pass)}") }
  for line in watch_list(run, record.shift_end, zone) { lines.push("! {line}") }
  lines.join("\n")
}

pub fn pass_line(run: Launch, job: JobId, pass: Pass) -> Text {
  receiver = if pass.to is some(id) { run.plan.studios[id].name } else { "uncovered" }
  note = if pass.note.is_blank() { "" } else { ": {pass.note}" }
  "{words.full_title(run.plan, job)} → {receiver}{note}"
}
