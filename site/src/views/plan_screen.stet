// All that the producer has entered. Each entry opens its own form.
import icons { Icon }
import page
import ../overlay { Overlay }
import ../rules/studio
import ../rules/words
import ../state

live plan = state.run.plan

pub view PlanScreen() {
  <div class="plan">
    <div class="half"><Studios/><Regions/></div>
  </div>
}

view Studios() {
  <Part title="Studios" hint="Each works the same hours every day, by its own clock.">
    for id in studio.ids {
      team = @plan.studios[id]
      <Entry name={team.name} editor={:studio(id)}>
        "{words.clock_time(team.starts)}–{words.clock_time(team.ends)}, {words.offset(team.offset)} · "
        if team.skills.is_empty() { "No skills" } else { {team.skills.join(", ")} }
      </Entry>
    }
  </Part>
}

view Regions() {
  <Part
    title="Regions"
    hint="Each opens on its first suitable morning from launch day on."
    add="Add region"
    on.add={overlay.open(:region(page.uuid()))}
  >
    for id in @plan.regions_by_sunrise() {
      region = @plan.regions[id]
      <Entry name={region.name} editor={:region(id)}>
        "Opens at {words.clock_time(region.breakfast)}, {words.offset(region.offset)} · "
        {region.mornings.map(day => words.weekdays[day]).join(" ")}
      </Entry>
    }
    if @plan.regions.is_empty() { <li class="nothing">"There are no regions yet."</li> }
  </Part>
}

view Part(title: Str, hint: Str, add: Str? = none, children: view(), on.add) {
  <section class="panel" aria-label={title}>
    <header>
      <div><h2>{title}</h2><p class="muted">{hint}</p></div>
      if add is some(label) {
        <button class="small" on.click={on.add()}><Icon name={icons.plus}/>{label}</button>
      }
    </header>
    <ul tabindex="-1">children()</ul>
  </section>
}

view Entry(name: Str, editor: Overlay, children: view()) {
  <li>
    <button class="plain entry" aria-label="Edit {name}" on.click={overlay.open(editor)}>
      <span><strong>{name}</strong><small>children()</small></span>
      <Icon name={icons.pencil}/>
    </button>
  </li>
}
