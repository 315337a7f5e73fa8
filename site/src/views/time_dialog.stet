// Asks when a finished job was really done. Save and Cancel both lead back to its details.
import widgets/dialog
import ../editors/form { SideBySide }
import ../editors/moment_fields { MomentFields, TypedMoment }
import ../overlay
import ../rules/launch { Tick }
import ../rules/plan { JobId }
import ../rules/words
import ../state
import ../zone

pub view TimeDialog(id: JobId, seen: Tick) {
  var moment = TypedMoment(seen.at, zone.offset)
  var problem: Text? = none

  fn back_to_details() {
    job = copy id
    overlay.close()
    overlay.open(:job(job))
  }

  fn save() {
    state.correct(id, seen, @moment.required())
    back_to_details()
  }

  <dialog.AlertDialog class="roomy" aria-label="When it was finished" on.close={overlay.dismiss()}>
    <form on.submit={@problem = form.attempt(() => save())}>
      <h2>"When was it really finished?"</h2>
      <p>
        "“{words.full_title(state.run.plan, id)}” was due on {words.moment(seen.due, @moment.zone)}."
      </p>
      <SideBySide><MomentFields moment={edit @moment} starts_focused={true}/></SideBySide>
      if @problem is some(message) { <p class="alert danger" role="alert">{message}</p> }
      <footer>
        <button type="button" on.click={back_to_details()}>"Cancel"</button>
        <button class="primary">"Save"</button>
      </footer>
    </form>
  </dialog.AlertDialog>
}
