// One job in full, with its moment on every studio's clock.
import widgets/dialog
import ../overlay
import ../rules/launch { Tick }
import ../rules/plan { JobId }
import ../rules/schedule
import ../rules/words
import ../state
import ../zone
import ./job_card { FinishButton, Trail, Where }

pub view JobDialog(id: JobId) {
  plan = state.run.plan
  job = schedule.job_at(state.run, id, state.now)

  <dialog.Dialog class="roomy" aria-label="Step" on.close={overlay.close()}>
    <form on.submit={overlay.close()}>
      <div><h2>{words.title(plan, id)}</h2><Where job={job}/></div>
      <dl class="clocks">
        for i, team in plan.studios key i {
          <div class="studio-{i}">
            <dt>{team.name}</dt><dd>{words.moment(job.due, team.offset)}</dd>
          </div>
        }
      </dl>
      <div>
        <p class="verdict">
          match job.standing {
            :owned(owner) => "{plan.studios[owner].name} owns this. It needs {plan.skill_for(id)}."
            :uncovered => "Uncovered. {words.why_uncovered(state.run, id, state.now, zone.offset)}"
            :done(tick) => "{credit(tick)}"
          }
        </p>
        <Trail job={job}/>
      </div>
      <footer>
        if job.standing is :done(tick) {
          <button type="button" on.click={overlay.open(:time(id, tick))}>"Change time"</button>
          <button type="button" on.click={state.untick(id)}>"Mark as not done"</button>
        } else {
          <FinishButton id={id}/>
        }
        <button autofocus>"Close"</button>
      </footer>
    </form>
  </dialog.Dialog>
}

fn credit(tick: Tick) -> Text {
  who = if tick.by is some(id) { " by {state.run.plan.studios[id].name}" } else { "" }
  "Done{who} on {words.moment(tick.at, zone.offset)} ({words.offset(zone.offset)})."
}
