// Asks when a finished job was really done. Save and Cancel both lead back to its details.
import time
import widgets/dialog
import ../editors/form { SideBySide }
import ../overlay
import ../rules/clock
import ../rules/launch { Tick }
import ../rules/plan { JobId }
import ../rules/words
import ../state
import ../zone

pub view TimeDialog(id: JobId, seen: Tick) {
  // The form keeps the zone that it opened with. If it followed another tab's choice of zone, the
  // same date and time would come to mean a different moment.
  var offset = zone.offset
  var date: time.Date? = time.Date.from_day_number(clock.wall_time(seen.at, zone.offset).day)
  var time_of_day = form.time_of_day(clock.wall_time(seen.at, zone.offset).time)
  var problem: Text? = none

  fn back_to_details() {
    job = copy id
    overlay.close()
    overlay.open(:job(job))
  }

  fn save() {
    at = clock.instant_at(
      form.required_day(@date),
      form.required_time(@time_of_day, "a time"),
      @offset,
    )
    state.correct(id, seen, at)
    back_to_details()
  }

  <dialog.AlertDialog class="roomy" aria-label="When it was finished" on.close={overlay.dismiss()}>
    <form on.submit={@problem = form.attempt(() => save())}>
      <h2>"When was it really finished?"</h2>
      <p>
        "“{words.full_title(state.run.plan, id)}” was due on {words.moment(seen.due, @offset)}."
      </p>
      <SideBySide>
        <label>"Date" <input type="date" value={edit @date}/></label>
        <label>
          "Time in {words.offset(@offset)}" <input type="time" autofocus value={edit @time_of_day}/>
        </label>
      </SideBySide>
      if @problem is some(message) { <p class="alert danger" role="alert">{message}</p> }
      <footer>
        <button type="button" on.click={back_to_details()}>"Cancel"</button>
        <button class="primary">"Save"</button>
      </footer>
    </form>
  </dialog.AlertDialog>
}
