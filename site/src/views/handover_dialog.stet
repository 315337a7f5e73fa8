// Leads a studio through its handover: first each unfinished step, and then the briefing.
import icons { Icon }
import unicode
import widgets/dialog
import widgets/toasts
import ../overlay
import ../rules/briefing
import ../rules/clock { Instant }
import ../rules/handover { Handover, Pass }
import ../rules/plan { JobId }
import ../rules/schedule { Job }
import ../rules/studio { StudioId }
import ../rules/words
import ../state
import ./job_card { FinishButton }

pub view HandoverDialog(from: StudioId, shift_start: Instant) {
  var is_briefing = false
  var chosen = Map<JobId, Pass>()
  var message = ""

  live studios = state.run.plan.studios

  // Another tab may change the shift's hours while this is open.
  live shift_end = @studios[from].next_end(shift_start)
  live readers = handover.successors(@studios, from, @shift_end).map(id => @studios[id])
  live jobs = briefing.unfinished(state.run, from, @shift_end, state.now)
  live passes = briefing.passes(state.run, from, @shift_end, state.now, @chosen)
  live record = Handover {
    from,
    at: state.now,
    shift_end: @shift_end,
    message: unicode.trim(@message),
    passes: @passes,
  }

  fn go_on() {
    if not @is_briefing {
      @is_briefing = true
      return
    }

    if state.hand_over(@record) { overlay.close() }
  }

  <dialog.AlertDialog class="roomy" aria-label="Handover" on.close={overlay.dismiss()}>
    <form on.submit={go_on()}>
      <hgroup>
        <h2>"{@studios[from].name} hands over to {words.list(@readers.map(team => team.name))}"</h2>
        <p>
          if @is_briefing {
            "2 of 2 · Brief the next shift"
          } else {
            "1 of 2 · Finish each step, or pass it on"
          }
        </p>
      </hgroup>
      if @is_briefing {
        <Briefing record={@record} reader={@readers[0]}/>
        <label>"Message" <textarea autofocus value={edit @message}></textarea></label>
      } else {
        <ul class="passes" tabindex="-1" autofocus>
          for job in @jobs {
            <PassRow
              from={from}
              job={job}
              pass={@passes[job.id]}
              shift_end={@shift_end}
              on.change={@chosen[job.id] = value}
            />
          }
        </ul>
        if @jobs.is_empty() {
          <p>
            if state.now < @shift_end {
              "Nothing is left unfinished."
            } else {
              "That shift's steps have all been finished or handed over."
            }
          </p>
        }
      }
      <footer>
        <button type="button" class="ghost" on.click={overlay.close()}>"Cancel"</button>
        if @is_briefing {
          <button type="button" on.click={@is_briefing = false}>"Back"</button>
          <button
            type="button"
            on.click={copy_text(briefing.as_text(state.run, @record, @readers[0].offset))}
          >
            "Copy for chat"
          </button>
        }
        // A double click on Continue mustn't skip the briefing.
        <button class="primary" on.click={if event.click_count > 1 { event.prevent_default() }}>
          if @is_briefing { "Hand over" } else { "Continue" }
        </button>
      </footer>
    </form>
  </dialog.AlertDialog>
}

view PassRow(from: StudioId, job: Job, pass: Pass, shift_end: Instant, on.change: Pass) {
  live title = words.full_title(state.run.plan, job.id)

  <li>
    <div class="heading">
      <strong>{@title}</strong><FinishButton id={job.id} in_handover_of={from}/>
    </div>
    if pass.to is some(to) {
      <select
        aria-label="Receiver of {@title}"
        value={to}
        on.change={on.change(Pass { ..pass, to: value })}
      >
        for id in briefing.receivers(state.run, job.id, shift_end) {
          <option value={id}>"To {state.run.plan.studios[id].name}"</option>
        }
      </select>
    } else {
      <p class="nobody"><Icon name={icons.user_x}/>"Will be uncovered"</p>
    }
    <input
      aria-label="Note on {@title}"
      placeholder="Where did you get to?"
      value={pass.note}
      on.input={on.change(Pass { ..pass, note: value })}
    />
  </li>
}

view Briefing(record: Handover, reader: studio.Studio) {
  live warnings = briefing.watch_list(state.run, record.shift_end, reader.offset)

  <div class="briefing">
    if not record.passes.is_empty() {
      <h3>"Passing on"</h3>
      <ul class="passing">
        for job, pass in record.passes key job {
          <li>{briefing.pass_line(state.run, job, pass)}</li>
        }
      </ul>
    }
    <h3>"To watch, in {reader.name}'s time"</h3>
    <ul class="watch">
      for i, line in @warnings key i { <li>{line}</li> }
      if @warnings.is_empty() { <li>"Nothing is held, untrue or about to be uncovered."</li> }
    </ul>
  </div>
}

action copy_text(text: Text) {
  skip if running

  toasts.show(
    if await Clipboard.write(text) { "Copied." } else { "This browser wouldn't copy it." }
  )
}
