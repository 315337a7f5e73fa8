// What each studio has to do now and next, by its own clock.
import icons { Icon }
import ../rules/clock { hour }
import ../rules/schedule { Job }
import ../rules/studio { Studio, StudioId }
import ../rules/words
import ../state
import ./job_card { JobCard }
import ./shift_change { HandoverCall, Inbox }

const jobs_ahead = 3

pub view Desks() {
  <div class="desks">
    for id in studio.ids { <Desk id={id} team={state.run.plan.studios[id]}/> }
  </div>
}

view Desk(id: StudioId, team: Studio) {
  live is_on_shift = team.is_on_shift(state.now)
  live current = schedule.listed_under(state.jobs, :now(id), state.now)

  <section
    class="desk studio-{id}"
    class.away={not @is_on_shift}
    aria-label={team.name}
    tabindex="-1"
  >
    <Nameplate team={team}/>
    <div class="lists">
      <Inbox id={id} team={team}/>
      <HandoverCall id={id} team={team}/>
      <h3>"Now"</h3>
      <ul class="now">
        for job in @current { <JobCard job={job} zone={team.offset}/> }
      </ul>
      if @current.is_empty() {
        <p class="quiet">
          if @is_on_shift { "Nothing is due." } else { "The studio is closed." }
        </p>
      }
      <h3>"Next"</h3>
      <Coming jobs={schedule.listed_under(state.jobs, :next(id), state.now)} team={team}/>
    </div>
  </section>
}

view Nameplate(team: Studio) {
  live local = clock.wall_time(state.now, team.offset)

  <header>
    <h2>{team.name}</h2>
    <p class="wall-clock">
      <Icon name={if 6 * hour <= @local.time < 19 * hour { icons.sun } else { icons.moon }}/>
      <time datetime={words.machine_moment(state.now)}>{words.clock_time(@local.time)}</time>
    </p>
    <p class="shift">
      if team.is_on_shift(state.now) {
        "On shift until {words.clock_time(team.ends)}"
      } else {
        "Back at {words.clock_time(team.starts)}, {words.countdown(team.next_start(state.now), state.now)}"
      }
    </p>
    <p class="date">"{words.date(@local.day)} · {words.offset(team.offset)}"</p>
  </header>
}

view Coming(jobs: List<Job>, team: Studio) {
  var shows_all = false

  <ul class="next">
    for position, job in jobs {
      if @shows_all or position < jobs_ahead { <JobCard job={job} zone={team.offset}/> }
    }
  </ul>
  if jobs.is_empty() { <p class="quiet">"Nothing more is planned."</p> }
  if jobs.size > jobs_ahead {
    <button
      class="ghost small more"
      aria-expanded={@shows_all}
      on.click={@shows_all = not @shows_all}
    >
      if @shows_all { "Show fewer" } else { "Show {jobs.size - jobs_ahead} more" }
    </button>
  }
}
