// Shows what merging a file would do, by merging it into a copy of the launch as it stands now.
import widgets/dialog
import ../overlay
import ../rules/changes { Change }
import ../rules/choosing { Choices, Difference, Side }
import ../rules/preview { Version }
import ../rules/session { Session }
import ../rules/words
import ../state
import ../zone

pub view FileDialog(file: Session) {
  var choices = Choices()

  live shown = preview.of(state.session, file, @choices, zone.offset)

  fn replace_with(other: Session) {
    if state.replace_with(other) { overlay.close() }
  }

  fn choose_all(side: Side) {
    @choices = Map.of(@shown.differences, entry => (entry, side))
    overlay.note_entry()
  }

  <dialog.AlertDialog class="roomy" aria-label="Merge a file" on.close={overlay.dismiss()}>
    <form on.submit={if @shown.outcome is :ready(merged) { replace_with(merged) }}>
      <hgroup tabindex="-1" autofocus>
        <h2>"Merge this file into {state.run.plan.game}?"</h2>
        <p>"Times are in {words.offset(zone.offset)}."</p>
      </hgroup>
      if @shown.changes_nothing { <p class="unchanged">"Nothing would change."</p> }
      <div class="real"><Changes title="In the real launch" listed={@shown.real}/></div>
      <div class="rehearsed"><Changes title="In the rehearsal" listed={@shown.rehearsed}/></div>
      if file.rehearsal is not none and not state.is_rehearsal {
        <p class="muted">"The file's rehearsal is ignored, since you aren't rehearsing."</p>
      } else if file.rehearsal is none and state.is_rehearsal {
        <p class="muted">"The file has no rehearsal, so yours gets only the plan."</p>
      }
      if not @shown.differences.is_empty() {
        <section class="differences" aria-label="The plan">
          <header>
            <h3>"The plans differ"</h3>
            <button type="button" class="small" on.click={choose_all(:mine)}>
              "All from here"
            </button>
            <button type="button" class="small" on.click={choose_all(:theirs)}>
              "All from the file"
            </button>
          </header>
          for position, entry in @shown.differences key position {
            <Choice
              position={position}
              mine={preview.version(entry.mine, state.run.plan, zone.offset)}
              theirs={preview.version(entry.theirs, file.real.plan, zone.offset)}
              side={@choices.get(entry)}
              on.choose={@choices[entry] = value}
            />
          }
          if state.is_rehearsal {
            <p class="muted">"The plan that you choose is the real launch's too."</p>
          }
        </section>
      }
      match @shown.outcome {
        :waiting(left) => <p class="waiting" role="status">
          "Merge waits for your choice on {left.with_noun("entry", "entries")}, which may alter what would change."
        </p>
        :refused(clash) => <p class="alert danger" role="alert">{preview.why_refused(clash)}</p>
        :ready(_) => {}
      }
      if file.rehearsal is none and state.is_rehearsal {
        <p class="ends-rehearsal">"Replace would end your rehearsal, since the file has none."</p>
      }
      <p class="muted">"Replace keeps only the file. To keep this launch, download it first."</p>
      <footer>
        <button
          type="button"
          class="danger replace"
          on.click={replace_with(state.session.replaced_by(file))}
        >
          "Replace"
        </button>
        <button type="button" on.click={overlay.close()}>"Cancel"</button>
        <button class="primary" disabled={@shown.outcome is not :ready(_)}>"Merge"</button>
      </footer>
    </form>
  </dialog.AlertDialog>
}

view Changes(title: Str, listed: List<Change>) {
  if listed.is_empty() { return }

  <h3>{title}</h3>
  <ul>
    for i, change in listed key i { <li class.caution={change.is_warning}>{change.text}</li> }
  </ul>
}

view Choice(position: Int, mine: Version?, theirs: Version?, side: Side?, on.choose: Side) {
  named = mine else theirs else panic("one copy has the entry")

  <fieldset>
    <legend>"{named.kind}: {named.name}"</legend>
    for offered in Side.all {
      version = if offered == :mine { mine } else { theirs }
      <label class="version {offered.name}">
        <input
          type="radio"
          name="entry-{position}"
          checked={side == offered}
          on.change={on.choose(offered)}
        />
        <span>
          <small>
            if offered == :mine { "Here" } else { "In the file" }
          </small>
          if version is some(shown) {
            <strong>{shown.name}</strong><small>{shown.details}</small>
          } else {
            <strong>"Not in the plan"</strong>
          }
        </span>
      </label>
    }
  </fieldset>
}
