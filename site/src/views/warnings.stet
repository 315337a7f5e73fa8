// What needs the producer's attention.
import icons { Icon }
import ../rules/schedule
import ../rules/words
import ../state
import ../zone
import ./job_card { FinishButton }

pub view Warnings() {
  live uncovered = schedule.listed_under(state.jobs, :uncovered, state.now)

  if not @uncovered.is_empty() {
    <ul class="warnings" aria-label="Needs attention">
      for job in @uncovered {
        <li class="uncovered">
          <span class="kind"><Icon name={icons.user_x}/>"Uncovered"</span>
          <p>
            <strong>{words.full_title(state.run.plan, job.id)}</strong>
            <span class="why">
              {words.why_uncovered(state.run, job.id, state.now, zone.offset)}
            </span>
          </p>
          <FinishButton id={job.id}/>
        </li>
      }
    </ul>
  }
}
