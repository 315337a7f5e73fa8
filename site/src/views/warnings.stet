// What needs the producer's attention.
import icons { Icon }
import ../overlay
import ../rules/schedule { Job }
import ../rules/words
import ../state
import ../zone
import ./job_card { FinishButton, Trail }

pub view Warnings() {
  <ul class="warnings" aria-label="Needs attention" tabindex="-1">
    if not state.run.plan.regions.is_empty() and not state.jobs.any(job => job.is_open()) {
      <li class="launched">
        <span class="kind"><Icon name={icons.party_popper}/>"Launched"</span>
        <p>
          <strong>"{state.run.plan.game} is live in every region, and every step is done."</strong>
        </p>
      </li>
    }
    for id, _ in state.run.plan.regions key id {
      if state.run.is_held(id) { <Held id={id}/> }
    }
    for id, _ in state.run.plan.world_steps key id {
      if state.run.true_from(:world(id), state.now) is some(moment) {
        <Untrue id={id} true_from={moment}/>
      } else if state.run.can_put_back(id) {
        <Moved id={id}/>
      }
    }
    for job in schedule.listed_under(state.jobs, :uncovered, state.now) { <Uncovered job={job}/> }
  </ul>
}

view Held(id: Text) {
  region = state.run.plan.regions[id]
  morning = words.moment(state.run.due(:opening(id)), region.offset)
  reasons = words.reasons(state.run.hold_reasons(id))

  <li class="on-hold">
    <span class="kind"><Icon name={icons.pause}/>"Held"</span>
    <p>
      <strong>{region.name}</strong>
      <span class="why">"Until {morning}, local time. {reasons}"</span>
    </p>
    <button class="small" aria-label="Lift hold on {region.name}" on.click={state.lift_hold(id)}>
      "Lift hold"
    </button>
  </li>
}

view Untrue(id: Text, true_from: Int) {
  title = words.title(state.run.plan, :world(id))
  late = words.regions(state.run.plan, state.run.untrue_of(:world(id)))
  fix = "Move to {words.short_moment(true_from, zone.offset, state.now)}"

  <li class="untrue">
    <span class="kind"><Icon name={icons.megaphone_off}/>"Untrue"</span>
    <p>
      <strong>{title}</strong>
      <span class="why">
        "It's set for {words.short_moment(state.run.due(:world(id)), zone.offset, state.now)}, before the game opens in {late}."
      </span>
    </p>
    <button class="small" aria-label="Reword: {title}" on.click={overlay.open(:world_step(id))}>
      "Reword"
    </button>
    <button class="small" aria-label="{fix}: {title}" on.click={state.move(id)}>{fix}</button>
  </li>
}

view Moved(id: Text) {
  step = state.run.plan.world_steps[id]

  <li class="postponed">
    <span class="kind"><Icon name={icons.megaphone}/>"Moved"</span>
    <p>
      <strong>{step.title}</strong>
      <span class="why">
        "It would now be true at its first time, {words.moment(step.at, zone.offset)}."
      </span>
    </p>
    <button class="small" aria-label="Put back: {step.title}" on.click={state.put_back(id)}>
      "Put back"
    </button>
  </li>
}

view Uncovered(job: Job) {
  <li class="uncovered">
    <span class="kind"><Icon name={icons.user_x}/>"Uncovered"</span>
    <p>
      <strong>{words.full_title(state.run.plan, job.id)}</strong>
      <span class="why">{words.why_uncovered(state.run, job.id, state.now, zone.offset)}</span>
    </p>
    <Trail job={job}/>
    <FinishButton id={job.id}/>
  </li>
}
