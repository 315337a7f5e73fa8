// The saved launch and the clock. Views read them here, and change them only by these functions.
import json
import page
import storage
import extra/undo
import widgets/toasts
import ./rules/clock { Instant, SavedInstant }
import ./rules/example
import ./rules/handover { Handover }
import ./rules/launch { Refusal, Tick }
import ./rules/launch_file
import ./rules/plan { JobId, Plan, Revision }
import ./rules/schedule
import ./rules/session { Session, WorkInTheWay }
import ./rules/studio { StudioId }
import ./rules/words

var real_now = read_clock()
var first_visit = example.rehearsal(today())
var history = undo.History<Session>.new(max_steps: 100)

// Undoing across another tab's change would erase that tab's work.
live store =
  storage.slot("launch", @first_visit, area: :unsent, on.outside_change: @history.clear())

pub live session = @store.value
pub live run = @store.value.current()
pub live is_rehearsal = @store.value.rehearsal is not none
pub live now: Instant = @store.value.rehearsal?.now else @real_now
pub live jobs = schedule.checklist(@run, @now)
pub live is_first_visit = @store.found is none
pub live is_unreadable = @store.is_unreadable
pub live can_undo = @history.can_undo()
pub live can_redo = @history.can_redo()

fn read_clock() -> Instant { Clock.now().ms() / 60_000 }

fn today() -> clock.Day { clock.wall_time(read_clock(), 0).day }

task keep_time {
  loop {
    await sleep(1s)
    @real_now = read_clock()
  }
}

// Why a change wasn't made, in words for the person.
pub data Refused { message: Text }

const out_of_date = "Another tab has just changed the launch. Check it, and try again."

const entry_changed =
  "Another tab has changed this since you opened it. Cancel, and see how it stands now."

// A button's change. It tells the person if it's refused, and returns whether it was made.
fn change_or_toast(make: fn(edit Session) fails Refusal) -> ignorable Bool {
  toast_if_refused(() => change_or_fail(make))
}

fn toast_if_refused(work: fn() fails Refused) -> ignorable Bool {
  work() catch refused {
    toasts.show(refused.message, kind: :error)
    return false
  }

  true
}

// Makes one change that Undo can take back. If it's refused, nothing is saved, and it fails so that
// a form can say why.
fn change_or_fail(make: fn(edit Session) fails Refusal | WorkInTheWay) {
  before = copy @store.value
  var changed = copy before
  make(edit changed) catch failure {
    message = match failure {
      Refusal(reason) => words.refusal(reason)
      WorkInTheWay(reason) => words.work_in_the_way(reason)
    }

    fail Refused { message }
  }

  save_if_file_opens(changed)
  if changed != before { @history.record(before) }
}

// Every save comes through here, including Undo's and Redo's.
fn save_if_file_opens(changed: Session) {
  shown = copy @store.value
  launch_file.check_save(shown, changed) catch reason {
    fail Refused { message: words.off_calendar(reason) }
  }

  write_if_up_to_date(shown, changed)
}

// A tab can miss another's save, as when it's frozen. What it then asks for was meant for a launch
// that has gone, perhaps a rehearsal, so it only catches up.
fn write_if_up_to_date(shown: Session, changed: Session) {
  // A file is the only backup, so a launch whose file opens never becomes one whose file doesn't.
  proved require launch_file.can_open(changed) or not launch_file.can_open(shown)

  @store.change(saved => {
    if saved != shown { fail Refused { message: out_of_date } }
    saved = copy changed
  }) catch refused {
    @store.read_again()
    fail refused
  }
}

pub fn undo_change() {
  var earlier = copy @store.value
  if not @history.undo(edit earlier) { return }

  // Taking back a mend is refused, and the history has to stay in step with the launch.
  if not toast_if_refused(() => save_if_file_opens(earlier)) { @history.redo(edit earlier) }
}

pub fn redo_change() {
  var later = copy @store.value
  if @history.redo(edit later) { toast_if_refused(() => save_if_file_opens(later)) }
}

pub fn finish(job: JobId, in_handover_of: StudioId?) {
  change_or_toast(
    saved => saved.current().finish(job, @now, stamp: page.uuid(), in_handover_of: in_handover_of)
  )
}

pub fn rehearse() { change_or_toast(saved => saved.rehearse(@real_now)) }

pub fn end_rehearsal() { change_or_toast(saved => saved.rehearsal = none) }

pub fn advance(minutes: Int) {
  change_or_toast(saved => if edit saved.rehearsal is some(rehearsal) { rehearsal.now += minutes })
}

pub fn skip_to_next_event() {
  if @store.value.rehearsal is some(rehearsal) { advance(rehearsal.next_event() - rehearsal.now) }
}

pub fn hold(region: Str, reason: Str) -> Bool {
  change_or_toast(saved => saved.current().hold(region, reason, @now, stamp: page.uuid()))
}

pub fn lift_hold(region: Str) {
  change_or_toast(saved => saved.current().lift_hold(region, @now))
}

pub fn move(step: Str) {
  change_or_toast(saved => saved.current().move(step, @now, stamp: page.uuid()))
}

pub fn put_back(step: Str) { change_or_toast(saved => saved.current().put_back(step)) }

pub fn hand_over(record: Handover) -> Bool {
  change_or_toast(saved => saved.current().hand_over(record))
}

pub fn mark_read(position: Int, reader: StudioId) {
  change_or_toast(saved => saved.current().mark_read(position, reader))
}

pub fn untick(job: JobId) {
  change_or_toast(saved => saved.current().untick(job, stamp: page.uuid()))
}

pub fn correct(job: JobId, seen: Tick, at: SavedInstant) {
  change_or_fail(saved => saved.current().correct(job, seen, at, @now, page.uuid()))
}

// `seen` is the plan that the form opened with.
pub fn revise(revision: Revision, seen: Plan) {
  launch_file.check_edit(@run.plan, revision) catch reason {
    fail Refused { message: words.off_calendar(reason) }
  }

  // A form saves all of its fields, so it would put back whatever has been changed since it opened.
  if not @run.plan.has_same_entry(seen, revision) { fail Refused { message: entry_changed } }
  change_or_fail(saved => saved.revise(saved.real.plan.revised(revision)))
}

pub fn start_blank() { replace_with(example.blank(today())) }

pub fn start_example() { replace_with(example.rehearsal(today())) }

pub fn replace_with(other: Session) -> ignorable Bool {
  change_or_toast(saved => saved = copy other)
}

pub fn as_json() -> Text { json.encode(@store.value) }
