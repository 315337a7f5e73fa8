// The launch's clock: whether it's real or rehearsed, and the zone that it's shown in.
import icons { Icon }
import widgets/dialog
import ../rules/words
import ../state
import ../zone

pub view ClockBar(children: view()) {
  <section class="clock-bar" aria-label="Clock">
    <span class="mode" class.real={not state.is_rehearsal}>
      if state.is_rehearsal { "Rehearsal" } else { "Real time" }
    </span>
    <time datetime={words.machine_moment(state.now)}>{words.moment(state.now, zone.offset)}</time>
    <select aria-label="Show times in" value={zone.shown.id} on.change={zone.choose(value)}>
      for choice in zone.all {
        <option value={choice.id}>"{choice.name} ({words.offset(choice.offset)})"</option>
      }
    </select>
    children()
    <div class="controls" tabindex="-1">
      if state.is_rehearsal {
        <RehearsalControls/>
      } else {
        <button class="small" on.click={state.rehearse()}>
          <Icon name={icons.play}/>"Rehearse"
        </button>
      }
    </div>
  </section>
}

view RehearsalControls() {
  <button class="small" on.click={state.advance(15)}>"+15 min"</button>
  <button class="small" on.click={state.advance(60)}>"+1 hour"</button>
  <button class="small primary" on.click={state.skip_to_next_event()}>
    <Icon name={icons.skip_forward}/>"Next event"
  </button>
  <button class="small ghost" on.click={state.rehearse()}>"Restart"</button>
  <button class="small ghost" on.click={end_rehearsal()}>"End rehearsal"</button>
}

action end_rehearsal() {
  skip if running

  detail = "Your edits to the plan are kept. What was ticked off, held or handed over in this rehearsal is forgotten."
  if await dialog.confirm(
    "Switch to the real clock?",
    detail: detail,
    accept: "Use the real clock",
  ) {
    state.end_rehearsal()
  }
}
