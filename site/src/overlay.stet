// Which dialog is open. The page draws it, so it stays open if the button that opened it goes.
import ./rules/clock { Instant }
import ./rules/launch { Launch }
import ./rules/plan { JobId, RegionId, StepId }
import ./rules/studio { StudioId }
import ./state

pub type Overlay =
  | hold(RegionId)
  | handover(from: StudioId, shift_end: Instant)
  | job(JobId)
  | studio(StudioId)
  | region(RegionId)
  | local_step(StepId)
  | world_step(StepId)
  | game

var wanted: Overlay? = none

pub live current: Overlay? = if @wanted is some(wanted) and wanted.applies_to(state.run) {
  wanted
} else {
  none
}

// Another tab may take away what a dialog is about.
fn Overlay.applies_to(self, run: Launch) -> Bool {
  match self {
    :hold(region) => run.plan.regions.has(region) and not run.is_live(region)
    :job(id) => run.plan.has_job(id)
    else => true
  }
}

// Without this, such a dialog would come back if the other tab undid its change.
task forget_when_moot {
  run while @wanted is not none and @current is none

  close()
}

pub fn open(take overlay: Overlay) { @wanted = overlay }

pub fn close() { @wanted = none }
