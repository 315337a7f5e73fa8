// The saved launch and the clock. Views read them here, and change them only by these functions.
import json
import storage
import extra/undo
import widgets/toasts
import ./rules/clock { Instant }
import ./rules/example
import ./rules/handover { Handover }
import ./rules/launch { Refusal }
import ./rules/plan { JobId, Revision }
import ./rules/schedule
import ./rules/session { Session }
import ./rules/studio { StudioId }
import ./rules/words

var real_now = read_clock()
var first_visit = example.rehearsal(today())
var history = undo.History<Session>.new(max_steps: 100)

// Undoing across another tab's change would erase that tab's work.
live store =
  storage.slot("launch", @first_visit, area: :unsent, on.outside_change: @history.clear())

pub live run = @store.value.current()
pub live is_rehearsal = @store.value.rehearsal is not none
pub live now: Instant = @store.value.rehearsal?.now else @real_now
pub live jobs = schedule.checklist(@run, @now)
pub live is_first_visit = @store.found is none
pub live is_unreadable = @store.is_unreadable
pub live can_undo = @history.can_undo()
pub live can_redo = @history.can_redo()

fn read_clock() -> Instant { Clock.now().ms() / 60_000 }

fn today() -> clock.Day { clock.wall_time(read_clock(), 0).day }

task keep_time {
  loop {
    await sleep(1s)
    @real_now = read_clock()
  }
}

// Makes one change that Undo can take back. If the rules refuse it, nothing is saved.
fn try_change(make: pure fn(edit Session) fails Refusal) {
  before = copy @store.value
  @store.change(saved => make(edit saved))
  if @store.value != before { @history.record(before) }
}

fn change(make: pure fn(edit Session) fails Refusal) {
  try_change(make) catch refusal { toasts.show(words.refusal(refusal), kind: :error) }
}

pub fn undo_change() {
  var saved = copy @store.value
  if @history.undo(edit saved) { @store.set(saved) }
}

pub fn redo_change() {
  var saved = copy @store.value
  if @history.redo(edit saved) { @store.set(saved) }
}

pub fn finish(job: JobId) {
  moment = @now
  change(saved => saved.current().finish(job, moment))
}

pub fn rehearse() {
  moment = @real_now
  change(saved => saved.rehearse(moment))
}

pub fn end_rehearsal() { change(saved => saved.rehearsal = none) }

pub fn advance(minutes: Int) {
  change(saved => if edit saved.rehearsal is some(rehearsal) { rehearsal.now += minutes })
}

pub fn skip_to_next_event() {
  if @store.value.rehearsal is some(rehearsal) { advance(rehearsal.next_event() - rehearsal.now) }
}

pub fn hold(region: Str, reason: Str) {
  moment = @now
  change(saved => saved.current().hold(region, reason, moment))
}

pub fn lift_hold(region: Str) { change(saved => saved.current().lift_hold(region)) }

pub fn postpone(step: Str) {
  moment = @now
  change(saved => saved.current().postpone(step, moment))
}

pub fn put_back(step: Str) { change(saved => saved.current().put_back(step)) }

pub fn hand_over(record: Handover) { change(saved => saved.current().hand_over(record)) }

pub fn mark_read(position: Int, reader: StudioId) {
  change(saved => saved.current().mark_read(position, reader))
}

pub fn reopen(job: JobId) { change(saved => saved.current().reopen(job)) }

// Edits the newest saved plan. It fails if the rules refuse the result, so that a form can say why.
pub fn revise(revision: Revision) {
  try_change(saved => saved.revise(saved.real.plan.revised(revision)))
}

pub fn start_blank() { replace_with(example.blank(today())) }

pub fn start_example() { replace_with(example.rehearsal(today())) }

pub fn replace_with(other: Session) { change(saved => saved = copy other) }

pub fn as_json() -> Text { json.encode(@store.value) }
