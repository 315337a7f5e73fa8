// How times, jobs and refusals are put into words.
import time
import ./clock { ClockTime, Day, Instant, Offset, day_length, hour }
import ./launch { Erasure, Launch, Refusal }
import ./launch_file { OffCalendar }
import ./plan { JobId, LocalStep, Plan, RegionId }
import ./region { Region }
import ./schedule { Job }
import ./session { WorkInTheWay }
import ./studio { Studio }

pub const weekdays: List<Text> = ["Mon", "Tue", "Wed", "Thu", "Fri", "Sat", "Sun"]

pub fn clock_time(minutes: ClockTime) -> Text {
  "{(minutes / hour).zero_pad(2)}:{(minutes % hour).zero_pad(2)}"
}

pub fn date(day: Day) -> Text {
  calendar = time.Date.from_day_number(day)
  "{weekdays[clock.weekday(day)]} {calendar.day} {time.month_names[calendar.month - 1].first_bytes(3)}"
}

pub fn time_in(instant: Instant, zone: Offset) -> Text {
  clock_time(clock.wall_time(instant, zone).time)
}

pub fn moment(instant: Instant, zone: Offset) -> Text {
  "{date(clock.wall_time(instant, zone).day)}, {time_in(instant, zone)}"
}

// Leaves out the date if it's today's in that zone.
pub fn short_moment(instant: Instant, zone: Offset, now: Instant) -> Text {
  is_today = clock.wall_time(instant, zone).day == clock.wall_time(now, zone).day
  if is_today { time_in(instant, zone) } else { moment(instant, zone) }
}

// The form that a <time> element takes.
pub fn machine_moment(instant: Instant) -> Text {
  "{time.Date.from_day_number(clock.wall_time(instant, 0).day)}T{time_in(instant, 0)}Z"
}

pub fn offset(zone: Offset) -> Text {
  if zone == 0 { return "UTC" }
  sign = if zone < 0 { "−" } else { "+" }
  (hours, minutes) = (zone.abs() / hour, zone.abs() % hour)
  if minutes == 0 { "UTC{sign}{hours}" } else { "UTC{sign}{hours}:{minutes.zero_pad(2)}" }
}

pub fn span(minutes: Int) -> Text {
  if minutes < hour { return "{minutes} min" }
  if minutes >= 2 * day_length { return "{minutes / day_length} days" }
  if minutes % hour == 0 { "{minutes / hour} h" } else { "{minutes / hour} h {minutes % hour} min" }
}

pub fn countdown(due: Instant, now: Instant) -> Text {
  if due > now { return "in {span(due - now)}" }
  if due == now { "due now" } else { "{span(now - due)} late" }
}

pub fn days_from_opening(days: Int) -> Text {
  if days == 0 { return "Opening day" }
  "{days.abs().with_noun("day", "days")} {if days < 0 { "before" } else { "after" }}"
}

pub fn about_studio(team: Studio) -> Text {
  skills = if team.skills.is_empty() { "No skills" } else { team.skills.join(", ") }
  "{clock_time(team.starts)}–{clock_time(team.ends)}, {offset(team.offset)} · {skills}"
}

pub fn about_region(area: Region) -> Text {
  mornings = area.mornings.map(day => weekdays[day]).join(" ")
  "Opens at {clock_time(area.breakfast)}, {offset(area.offset)} · {mornings}"
}

pub fn about_local_step(step: LocalStep) -> Text {
  "{days_from_opening(step.days)}, {clock_time(step.time)} · {step.skill}"
}

pub fn list(items: [Text]) -> Text {
  if items.size < 2 { return items.join("") }
  "{items[..items.size - 1].join(", ")} and {items[items.size - 1]}"
}

// Reasons are free text, with commas and full stops of their own.
pub fn reasons(given: [Text]) -> Text { given.join(" · ") }

pub fn regions(of: Plan, ids: [RegionId]) -> Text { list(ids.map(id => of.regions[id].name)) }

pub fn title(of: Plan, job: JobId) -> Text {
  match job {
    :opening(region) => "Open the game in {of.regions[region].name}"
    :local(step, _) => of.local_steps[step].title
    :world(step) => of.world_steps[step].title
  }
}

// A title that tells a local step from the same one in other regions.
pub fn full_title(of: Plan, job: JobId) -> Text {
  if job is :local(_, _) { "{title(of, job)} ({place(of, job)})" } else { title(of, job) }
}

pub fn place(of: Plan, job: JobId) -> Text {
  if job.region() is some(region) { of.regions[region].name } else { "Everywhere" }
}

pub fn standing(of: Plan, job: Job) -> Text {
  match job.standing {
    :owned(id) => of.studios[id].name
    :uncovered => "Uncovered"
    :done(_) => "Finished"
  }
}

pub fn region_status(run: Launch, region: Str, now: Instant, zone: Offset) -> Text {
  if run.done.get(:opening(region)) is some(opening) {
    return "Live since {short_moment(opening.at, zone, now)}"
  }

  due = run.due(:opening(region))
  if due <= now { return "Ready to open" }
  "{if run.is_held(region) { "Held to" } else { "Opens" }} {short_moment(due, zone, now)}"
}

pub fn why_uncovered(run: Launch, job: JobId, now: Instant, zone: Offset) -> Text {
  (skill, needed) = (run.plan.skill_for(job), run.needed_at(job, now))
  next =
    studio.next_to_arrive(run.plan.studios, skill, needed) else return "No studio does {skill}."
  when = if needed > now { "at {short_moment(needed, zone, now)}" } else { "now" }
  arrival = short_moment(next.next_start(needed), zone, now)
  "Nobody on shift {when} does {skill}. {next.name} is next in, at {arrival}."
}

table finished_work(work: Erasure) -> Str {
  :step   => "This step is finished"
  :region => "This region has a step that's finished"
  :title  => "This announcement has been released"
}

pub table refusal(reason: Refusal) -> Text {
  :gone                   => "That's no longer in the plan."
  :already_done           => "That has been done already."
  :too_early              => "It's too early for that."
  :not_live               => "That announcement names a region that isn't live yet."
  :already_live           => "That region is already live."
  :already_announced      => "A released announcement says that this region is live."
  :still_named            => "An announcement still names this region. Reword or remove it first."
  :rewrites_release       => "This step is done, so the regions that it names can't change."
  :erases(work)           => "{finished_work(work)}. Mark it as not done first."
  :tick_changed           => "Another tab has changed this step since you opened it. Cancel, and see how it stands now."
  :after_clock            => "That time is still to come."
  :before_due             => "An opening or a release can't be set to before it was due."
  :before_opening(region) => "That's before {region} went live, and this announcement names it."
  :after_release(title)   => "That's after the release of “{title}”, which names this region."
}

pub table work_in_the_way(reason: WorkInTheWay) -> Text {
  :real(work)      => "{finished_work(work)} in the real launch. Mark it as not done first, in real time."
  :rehearsed(work) => "{finished_work(work)} only in this rehearsal. Mark it as not done first."
}

pub fn off_calendar(reason: OffCalendar) -> Text {
  step = reason.step
    else return "That would put a date off the calendar, and the launch's file wouldn't open."
  "That would put “{step}” off the calendar, and the launch's file wouldn't open. Check its date in Plan."
}
