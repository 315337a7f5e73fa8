// All that the producer has entered. Each entry opens its own form.
import icons { Icon }
import page
import ../overlay { Overlay }
import ../rules/clock { Instant }
import ../rules/studio
import ../rules/words
import ../state
import ../zone

live plan = state.run.plan

pub view PlanScreen() {
  <div class="plan">
    <div class="half"><Game/><Studios/><Regions/></div>
    <div class="half"><LocalSteps/><WorldSteps/></div>
  </div>
}

view Game() {
  <Part title="Game" hint="Changes to the plan are kept, even if you make them in a rehearsal.">
    <Entry name={@plan.game} editor={:game}>"Launches on {words.date(@plan.launch_day)}"</Entry>
  </Part>
}

view Studios() {
  <Part title="Studios" hint="Each works the same hours every day, by its own clock.">
    for id in studio.ids {
      team = @plan.studios[id]
      <Entry name={team.name} editor={:studio(id)}>{words.about_studio(team)}</Entry>
    }
  </Part>
}

view Regions() {
  <Part
    title="Regions"
    hint="Each opens on its first suitable morning from launch day on."
    add="Add region"
    on.add={overlay.open(:region(page.uuid()))}
  >
    for id in @plan.regions_by_sunrise() {
      region = @plan.regions[id]
      <Entry name={region.name} editor={:region(id)}>{words.about_region(region)}</Entry>
    }
    if @plan.regions.is_empty() { <li class="nothing">"There are no regions yet."</li> }
  </Part>
}

view LocalSteps() {
  live steps = @plan.local_steps

  <Part
    title="Local-time steps"
    hint="These are done once in each region, by that region's clock."
    add="Add local step"
    on.add={overlay.open(:local_step(page.uuid()))}
  >
    for id in @steps.keys().sorted_by(key => (@steps[key].days, @steps[key].time)) {
      step = @steps[id]
      <Entry name={step.title} editor={:local_step(id)}>{words.about_local_step(step)}</Entry>
    }
    if @steps.is_empty() {
      <li class="nothing">"There are none yet, apart from each region's opening."</li>
    }
  </Part>
}

view WorldSteps() {
  live steps = @plan.world_steps

  <Part
    title="Simultaneous steps"
    hint="These happen everywhere at once. Times are in {words.offset(zone.offset)}."
    add="Add simultaneous step"
    on.add={overlay.open(:world_step(page.uuid()))}
  >
    for id in @steps.keys().sorted_by(key => listed_at(key)) {
      step = @steps[id]
      is_finished = state.run.done.has(:world(id))
      <Entry name={step.title} editor={:world_step(id)}>
        if is_finished { "Finished · " }
        "{words.moment(listed_at(id), zone.offset)}"
        if not is_finished and state.run.postponed.get(id) is some(later) {
          ", moved to {words.moment(later, zone.offset)}"
        }
        " · {step.skill}"
        if not step.names.is_empty() { " · Announces {words.regions(@plan, step.names)}" }
      </Entry>
    }
    if @steps.is_empty() { <li class="nothing">"There are none yet."</li> }
  </Part>
}

// A finished step keeps the moment that it had, whatever has been entered since.
fn listed_at(step: Str) -> Instant {
  state.run.done.get(:world(step))?.due else @plan.world_steps[step].at
}

view Part(title: Str, hint: Str, add: Str? = none, children: view(), on.add) {
  <section class="panel" aria-label={title}>
    <header>
      <div><h2>{title}</h2><p class="muted">{hint}</p></div>
      if add is some(label) {
        <button class="small" on.click={on.add()}><Icon name={icons.plus}/>{label}</button>
      }
    </header>
    <ul tabindex="-1">children()</ul>
  </section>
}

view Entry(name: Str, editor: Overlay, children: view()) {
  <li>
    <button class="plain entry" aria-label="Edit {name}" on.click={overlay.open(editor)}>
      <span><strong>{name}</strong><small>children()</small></span>
      <Icon name={icons.pencil}/>
    </button>
  </li>
}
