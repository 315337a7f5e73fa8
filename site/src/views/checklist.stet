// Every job, in the order that it happens. It can be searched and filtered, but not sorted.
import fields
import json
import extra/data_table { DataTable }
import ../overlay
import ../rules/schedule { Job }
import ../rules/words
import ../state
import ../zone
import ./job_card { FinishButton, StandingBadge, Where }

// A row goes by its job's id, so that the focus stays with that job when the order changes.
data Row { id: Text, position: Int, title: Text, place: Text, skill: Text, standing: Text }
pub Row is fields.Fields

pub view Checklist() {
  live rows = List.filled_by(state.jobs.size, position => {
    (job, plan) = (state.jobs[position], state.run.plan)
    Row {
      id: json.encode(job.id),
      position,
      title: words.title(plan, job.id),
      place: words.place(plan, job.id),
      skill: plan.skill_for(job.id),
      standing: words.standing(plan, job),
    }
  })

  live columns = [
    data_table.column("due", "When ({words.offset(zone.offset)})", width: 170, has_data: false),
    data_table.column("title", "Step", sortable: false, cell_class: "wrap"),
    data_table.column("place", "Where", sortable: false, filter: true, cell_class: "wrap"),
    data_table.column("skill", "Skill", sortable: false, filter: true, width: 140),
    data_table.column("standing", "Owner", sortable: false, filter: true, width: 140),
    data_table.actions_column("Finish", width: 110),
  ]
  live table = data_table.table(@rows, row => row.id, @columns, is_paged: false)

  <section class="panel checklist">
    <h2>
      "{state.jobs.count(job => not job.is_open())} of {state.jobs.size.with_noun("step", "steps")} done"
    </h2>
    <DataTable table={@table} label="Steps" empty="There are no steps yet. Add some under Plan.">
      view cell(row, field) {
        if state.jobs.get(row.position) is some(job) { <Cell job={job} field={field}/> }
      }
    </DataTable>
  </section>
}

view Cell(job: Job, field: Str) {
  match field {
    "due" => <time datetime={words.machine_moment(job.due)}>
      {words.moment(job.due, zone.offset)}
    </time>
    "title" => <button
      class="plain step"
      class.finished={not job.is_open()}
      on.click={overlay.open(:job(job.id))}
    >
      {words.title(state.run.plan, job.id)}
    </button>
    "place" => <Where job={job}/>
    "skill" => "{state.run.plan.skill_for(job.id)}"
    "standing" => <StandingBadge job={job}/>
    else => if job.is_open() { <FinishButton id={job.id}/> }
  }
}
