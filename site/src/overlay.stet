// Which dialog is open. The page draws it, so it stays open if the button that opened it goes.
import router
import widgets/dialog
import ./rules/clock { Instant }
import ./rules/launch { Tick }
import ./rules/plan { JobId, RegionId, StepId }
import ./rules/session { Session }
import ./rules/studio { StudioId }
import ./state

pub type Overlay =
  | hold(RegionId)
  | handover(from: StudioId, shift_start: Instant)
  | job(JobId)
  | time(JobId, seen: Tick)
  | studio(StudioId)
  | region(RegionId)
  | local_step(StepId)
  | world_step(StepId)
  | game
  | file(Session)

var wanted: Overlay? = none
var has_entries = false
var was_rehearsal = false
pub var plan_when_opened = state.run.plan

pub live current: Overlay? = if @wanted is some(wanted) and still_applies(wanted) {
  wanted
} else {
  none
}

// Another tab may take away what a dialog is about. If it ends a rehearsal, a hold, a handover or
// a correction that was begun as practice mustn't land on the real launch.
fn still_applies(overlay: Overlay) -> Bool {
  run = state.run
  match overlay {
    :hold(_) | :handover(_, _) | :job(_) | :time(_, _) if @was_rehearsal != state.is_rehearsal =>
      false
    :handover(_, shift_start) => state.now >= shift_start
    :hold(region) => run.plan.regions.has(region) and not run.is_live(region)
    :job(id) | :time(id, _) => run.plan.has_job(id)
    else => true
  }
}

// Without this, such a dialog would come back if the other tab undid its change.
task forget_when_moot {
  run while @wanted is not none and @current is none

  close()
}

pub fn open(take overlay: Overlay) {
  @wanted = overlay
  @was_rehearsal = state.is_rehearsal
  @plan_when_opened = state.run.plan
}

pub fn close() { (@wanted, @has_entries) = (none, false) }

pub fn note_entry() { @has_entries = true }

const discard_question = "Discard what you've entered?"

// For Escape or a click outside, either of which may be a slip.
pub action dismiss() {
  skip if running

  if not @has_entries
      or await dialog.confirm(
        discard_question,
        accept: "Discard",
        decline: "Keep editing",
        is_destructive: true,
      ) {
    close()
  }
}

task ask_before_reloading {
  run while @has_entries

  await router.ask_before_leaving(discard_question)
}
