// The checklist as it stands at one moment. No time zone comes into it, so choosing one to display
// can't move a job or change the order.
import ./clock { Instant, day_length }
import ./handover
import ./launch { Launch, Tick }
import ./plan { JobId, is_fit }
import ./studio { StudioId }

// A job has just one of these, so it can't have two owners.
pub type Standing = owned(StudioId) | uncovered | done(Tick)

pub data Job { key id: JobId, due: Instant, standing: Standing }

pub fn Job.is_open(self) -> Bool { @standing is not :done(_) }

// An owner is on shift, with the skill, when the job needs it. A job is uncovered only if no studio
// is.
spec fn stands_rightly(run: Launch, job: Job, now: Instant) -> Bool {
  moment = max(job.due, now)
  match job.standing {
    :done(tick) => run.done.get(job.id) == tick
    :owned(id) => not run.done.has(job.id) and is_fit(run.plan, id, job.id, moment)
    :uncovered => not run.done.has(job.id)
      and every id: StudioId { not is_fit(run.plan, id, job.id, moment) }
  }
}

pub fn job_at(run: Launch, id: JobId, now: Instant) -> Job {
  claim result.id == id and result.due == run.due(id) and stands_rightly(run, result, now)
  claim if result.standing is :owned(owner) { run.owner_at(id, max(result.due, now)) == owner }

  due = run.due(id)
  if run.done.get(id) is some(tick) { return Job { id, due, standing: :done(tick) } }
  owner = run.owner_at(id, max(due, now)) else return Job { id, due, standing: :uncovered }
  Job { id, due, standing: :owned(owner) }
}

// Every job in the plan, in the order that they fall due.
pub fn checklist(run: Launch, now: Instant) -> List<Job> {
  claim every id: JobId { run.plan.has_job(id) == result.any(job => job.id == id) }
  claim every job in result { job.due == run.due(job.id) and stands_rightly(run, job, now) }
  claim every job in result { job == job_at(run, job.id, now) }
  claim result.all_distinct(job => job.id)
  claim every i in 1..result.size { result[i - 1].due <= result[i].due }

  run.plan.job_ids().map(id => job_at(run, id, now)).sorted_by(job => job.due)
}

// The lists that the control room shows.
pub type Place = now(StudioId) | next(StudioId) | uncovered

pub fn Job.place(self, now: Instant) -> Place? {
  match @standing {
    :owned(id) => if @due <= now { :now(id) } else { :next(id) }
    :uncovered => :uncovered
    :done(_) => none
  }
}

pub fn listed_under(jobs: [Job], place: Place, now: Instant) -> List<Job> {
  claim if jobs.all_distinct(job => job.id) { result.all_distinct(job => job.id) }

  jobs.filter(job => job.place(now) == place)
}

// An open job is in one of those lists, and never in two: its owner's Now if it's due, its owner's
// Next if it isn't yet, or Uncovered. A finished job is in none.
pub proof fn an_open_job_is_in_one_list(jobs: [Job], job: Job, now: Instant, place: Place) {
  spec belongs = match place {
    :now(id) => job.standing == :owned(id) and job.due <= now
    :next(id) => job.standing == :owned(id) and job.due > now
    :uncovered => job.standing == :uncovered
  }

  claim listed_under(jobs, place, now).has(job) == (jobs.has(job) and belongs)
}

// Whether a job's latest handover has yet to take effect.
pub fn is_on_its_way(run: Launch, job: Job, now: Instant) -> Bool {
  // The page then promises where the job will go, so it has to be there as the shift ends.
  claim if result and run.last_handover(job.id) is some(record) {
    run.due(job.id) < record.shift_end
      and run.owner_at(job.id, record.shift_end) == record.passes[job.id].to
  }

  record = run.last_handover(job.id) else return false

  // A hold or an edit to the plan may have overtaken the handover.
  job.standing == :owned(record.from)
    and run.needed_at(job.id, now) < record.shift_end
    and run.owner_at(job.id, record.shift_end) == record.passes[job.id].to
}

// A studio left a job if it still had it in the last minute of its last shift, nobody handed it
// over then or since, and it isn't back with that studio.
spec fn has_left(run: Launch, id: StudioId, job: Job, now: Instant) -> Bool {
  went_home = run.plan.studios[id].last_end(now)
  job.standing is not :done(_)
    and job.standing != :owned(id)
    and job.due < went_home
    and run.owner_at(job.id, went_home - 1) == id
    and if run.last_handover(job.id) is some(record) { record.shift_end < went_home }
}

// The last studio whose shift ended with this job unfinished, and not handed over.
pub fn dropped_by(run: Launch, job: Job, now: Instant) -> StudioId? {
  claim if result is some(id) { has_left(run, id, job, now) }
  claim if result is none and run.plan.has_job(job.id) {
    every id: StudioId { not has_left(run, id, job, now) }
  }

  if not job.is_open() { return none }
  last_known = max(job.due, run.last_handover(job.id)?.shift_end else job.due)
  leavers = studio.ids.filter(id => {
    end = run.plan.studios[id].last_end(now)
    end > last_known and job.standing != :owned(id) and run.owner_at(job.id, end - 1) == id
  })

  leavers.max_by(id => run.plan.studios[id].last_end(now))
}

// Whether a studio made a handover for the shift that ended last, in its last hour or later.
pub fn handed_over_last_shift(run: Launch, id: StudioId, now: Instant) -> Bool {
  spec end = run.plan.studios[id].last_end(now)
  claim every record in run.handovers {
    if record.from == id and record.shift_end == end and record.at >= end - 60 { result }
  }

  // Another studio's handover doesn't count, nor an early one, nor one for another day's shift.
  claim if result {
    any record in run.handovers {
      record.from == id
        and record.at >= end - 60
        and end - day_length < record.shift_end < end + day_length
    }
  }

  team = run.plan.studios[id]
  went_home = team.last_end(now)

  // The shift's hours may have been edited since, so its end needn't be the one on record.
  run.handovers.any(record => {
    record.from == id
      and team.latest_shift(record.shift_end - 1).end == went_home
      and record.at >= went_home - handover.notice
  })
}

// The preparation that an opening would jump ahead of. It's empty for any other job.
pub fn unfinished_before(jobs: [Job], id: JobId) -> List<Job> {
  :opening(region) = id else return []
  opening = jobs.first_where(job => job.id == id) else return []
  jobs.filter(job => job.id.region() == region and job.is_open() and job.due < opening.due)
}
