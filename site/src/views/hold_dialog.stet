// Shows what a hold would do, by making it on a copy of the launch, before it's made for real.
import unicode
import widgets/dialog
import ../overlay
import ../rules/clock { Instant }
import ../rules/launch { Launch }
import ../rules/schedule { Job }
import ../rules/words
import ../state
import ./job_card { StandingBadge }

pub view HoldDialog(id: Text) {
  var offered = state.run.hold_reasons(id)
  var reason = words.reasons(@offered)

  live standing = state.run.hold_reasons(id)

  // This hold would also replace any that another tab makes or merges while the form is open.
  task offer_new_reasons {
    restart on @standing

    for added in @standing.filter(given => not @offered.has(given)) {
      @offered.push(added)
      @reason = if @reason.is_blank() { added } else { words.reasons([@reason, added]) }
    }
  }

  fn hold() {
    if state.hold(id, unicode.trim(@reason)) { overlay.close() }
  }

  after = with_hold(state.run, id, state.now) else return
  region = after.plan.regions[id]

  <dialog.Dialog class="roomy" aria-label="Hold a region" on.close={overlay.dismiss()}>
    <form on.submit={hold()}>
      <h2>"Hold {region.name}?"</h2>
      <p>
        "Its next suitable morning is "
        <strong class="morning">{words.moment(after.due(:opening(id)), region.offset)}</strong>
        ", local time. Its unfinished steps move with it."
      </p>
      <Consequences after={after} id={id}/>
      <label>
        "Reason" <input autofocus placeholder="Payments are failing" value={edit @reason}/>
      </label>
      <footer>
        <button type="button" on.click={overlay.close()}>"Cancel"</button>
        <button class="primary">"Hold until {words.date(after.opening_day(id))}"</button>
      </footer>
    </form>
  </dialog.Dialog>
}

// This is none if another tab has opened or removed the region meanwhile.
fn with_hold(take run: Launch, region: Str, now: Instant) -> Launch? {
  run.hold(region, "", now) catch _ { return none }
  run
}

view Consequences(after: Launch, id: Text) {
  live jobs = schedule.checklist(after, state.now).filter(job => job.is_open())
  live untrue = @jobs.filter(job => after.untrue_of(job.id).has(id))

  <ul class="moves">
    for job in @jobs {
      if job.id.region() == id { <Move job={job} offset={after.plan.regions[id].offset}/> }
    }
  </ul>
  if @untrue.is_empty() {
    <p class="muted">"No announcement becomes untrue."</p>
  } else {
    <div class="becoming-untrue">
      <strong>"{@untrue.size.with_noun("announcement", "announcements")} would be untrue"</strong>
      <ul>
        for job in @untrue { <li>{words.title(after.plan, job.id)}</li> }
      </ul>
    </div>
  }
}

view Move(job: Job, offset: clock.Offset) {
  <li>
    <span>{words.title(state.run.plan, job.id)}</span>
    <time datetime={words.machine_moment(job.due)}>{words.moment(job.due, offset)}</time>
    <StandingBadge job={job}/>
  </li>
}
