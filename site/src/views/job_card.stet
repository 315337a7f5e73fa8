// One open job, as a studio sees it, and the button that finishes it.
import icons { Icon }
import widgets/dialog
import widgets/toasts
import ../rules/clock { Instant, Offset }
import ../rules/plan { JobId }
import ../rules/schedule { Job }
import ../rules/studio { StudioId }
import ../rules/words
import ../state

pub view JobCard(job: Job, zone: Offset) {
  <li class="job" class.waiting={job.due <= state.now}>
    <div class="about">
      <p class="when">
        <ShortTime at={job.due} zone={zone}/>
        <span class="countdown" class.late={job.due < state.now}>
          {words.countdown(job.due, state.now)}
        </span>
      </p>
      <p class="title">{words.title(state.run.plan, job.id)}</p>
      <Where job={job}/>
      <Trail job={job}/>
    </div>
    <FinishButton id={job.id}/>
  </li>
}

pub view ShortTime(at: Instant, zone: Offset) {
  <time datetime={words.machine_moment(at)}>{words.short_moment(at, zone, state.now)}</time>
}

pub view Where(job: Job) {
  live awaited = state.run.awaited_by(job.id, state.now)
  live late = state.run.untrue_of(job.id)

  <p class="where">
    if job.id.region() is some(id) {
      region = state.run.plan.regions[id]
      <Icon name={if job.id is :opening(_) { icons.sunrise } else { icons.map_pin }}/>
      "{words.time_in(job.due, region.offset)} in {region.name}"
    } else if state.run.plan.named_by(job.id).is_empty() {
      <Icon name={icons.globe}/>"Everywhere at once"
    } else if not @late.is_empty() {
      <Icon name={icons.megaphone_off}/>
      <span class="alarm">"Would be untrue of {words.regions(state.run.plan, @late)}"</span>
    } else if @awaited.is_empty() {
      <Icon name={icons.megaphone}/>"All its regions are live"
    } else {
      <Icon name={icons.lock}/>"Waiting for {words.regions(state.run.plan, @awaited)}"
    }
  </p>
}

// How a job came to be where it is.
pub view Trail(job: Job) {
  studios = state.run.plan.studios

  if state.run.last_handover(job.id) is some(record) {
    pass = record.passes[job.id]
    <p class="trail">
      if not schedule.is_on_its_way(state.run, job, state.now) {
        "From {studios[record.from].name}"
      } else if pass.to is some(to) {
        "For {studios[to].name}, once it's in"
      } else {
        "Uncovered after this shift"
      }
      if not pass.note.is_blank() { ": " <q>{pass.note}</q> }
    </p>
  }
  if schedule.dropped_by(state.run, job, state.now) is some(id) {
    <p class="dropped">
      if schedule.handed_over_last_shift(state.run, id, state.now) {
        "Not in {studios[id].name}'s handover"
      } else {
        "Left by {studios[id].name} with no handover"
      }
    </p>
  }
}

pub view StandingBadge(job: Job) {
  text = words.standing(state.run.plan, job)

  match job.standing {
    :owned(id) => <span class="standing studio-{id}">{text}</span>
    :uncovered => <span class="standing nobody">{text}</span>
    :done(_) => <span class="standing finished">{text}</span>
  }
}

pub view FinishButton(id: JobId, in_handover_of: StudioId? = none) {
  live verb = if id is :opening(_) {
    "Go live"
  } else if state.run.plan.named_by(id).is_empty() {
    "Done"
  } else {
    "Release"
  }

  <button
    type="button"
    class="small"
    aria-label="{@verb}: {words.full_title(state.run.plan, id)}"
    disabled={state.run.obstacle(id, state.now) is not none}
    on.click={finish(id, in_handover_of)}
  >
    {@verb}
  </button>
}

action finish(id: JobId, in_handover_of: StudioId?) {
  skip if running

  was_rehearsal = state.is_rehearsal
  while doubts_about(id) is some(detail) {
    was_late = state.run.opens_late(id, state.now)
    question = "{words.title(state.run.plan, id)} anyway?"
    if not await dialog.confirm(question, detail: detail, accept: "Go live anyway") { return }
    if state.is_rehearsal != was_rehearsal {
      toasts.show("Another tab started or ended a rehearsal, so nothing was opened.", kind: :error)
      return
    }

    // If the region's morning ended while the question was open, it has to be asked again.
    if was_late or not state.run.opens_late(id, state.now) { break }
  }

  state.finish(id, in_handover_of)
}

// What to say before a region opens, if it's late or unprepared.
fn doubts_about(id: JobId) -> Text? {
  var doubts = List<Text>()
  if id is :opening(key) and state.run.opens_late(id, state.now) {
    region = state.run.plan.regions[key]
    delay = words.span(state.now - state.run.due(id))
    doubts.push(
      "It's {words.moment(state.now, region.offset)} in {region.name}, {delay} after it was to open."
    )
  }

  skipped =
    schedule.unfinished_before(state.jobs, id).map(job => words.title(state.run.plan, job.id))
  if not skipped.is_empty() { doubts.push("Still to do first: {words.list(skipped)}.") }
  if doubts.is_empty() { none } else { doubts.join(" ") }
}
