// What the plan's forms have in common: their frame, their fields and their ways of going wrong.
import text_search
import time { TimeOfDay }
import unicode
import widgets/combobox
import widgets/dialog
import ../overlay
import ../rules/clock { ClockTime, Offset, SavedDay, hour }
import ../rules/plan { Revision }
import ../rules/words
import ../state { Refused }

// Something that the person has to put right before a form can be saved.
pub data Problem { message: Text }

pub fn required(typed: Str, what: Str) -> Text {
  text = unicode.trim(typed)
  if text.is_empty() { fail Problem { message: "Enter {what}." } }
  text
}

pub fn required_time(typed: TimeOfDay?, what: Str) -> ClockTime {
  entered = typed else fail Problem { message: "Enter {what}." }
  entered.hour * hour + entered.minute
}

pub fn required_day(typed: time.Date?) -> SavedDay {
  if typed is some(date) and 2000 <= date.year <= 2999 { return date.day_number() }
  fail Problem { message: "Enter a date in the years 2000 to 2999." }
}

pub fn unique_name(typed: Str, taken: [Text]) -> Text {
  name = required(typed, "a name")
  if taken.any(other => unicode.name_key(other) == unicode.name_key(name)) {
    fail Problem { message: "That name is taken." }
  }

  name
}

pub fn required_skill(typed: Str) -> Text { state.run.plan.spell_skill(required(typed, "a skill")) }

pub fn time_of_day(minutes: ClockTime) -> TimeOfDay? {
  TimeOfDay.of(minutes / hour, minutes % hour, 0)
}

// Changes the plan and closes the form.
pub fn commit(revision: Revision) {
  state.revise(revision, overlay.plan_when_opened)
  overlay.close()
}

// Runs a form's work, and returns what to tell the person if it went wrong.
pub fn attempt(work: fn() fails Problem | Refused) -> Text? {
  work() catch failure {
    return match failure {
      Problem(problem) => problem.message
      Refused(refused) => refused.message
    }
  }

  none
}

pub view Frame(
  title: Str,
  problem: Text?,
  can_remove: Bool = false,
  children: view(),
  on.save,
  on.remove,
) {
  <dialog.AlertDialog class="roomy" aria-label={title} on.close={overlay.dismiss()}>
    <form on.submit={on.save()}>
      <h2>{title}</h2>
      children()
      if state.is_rehearsal {
        <p class="for-real">
          "This changes the real launch too, and stays when the rehearsal ends."
        </p>
      }
      if problem is some(message) { <p class="alert danger" role="alert">{message}</p> }
      <footer>
        if can_remove {
          <button type="button" class="ghost remove" on.click={on.remove()}>"Remove"</button>
        }
        <button type="button" on.click={overlay.close()}>"Cancel"</button>
        <button class="primary">"Save"</button>
      </footer>
    </form>
  </dialog.AlertDialog>
}

pub view SideBySide(children: view()) {
  <div class="side-by-side">children()</div>
}

const offsets: List<Offset> = List.filled_by(26 * 4 + 1, quarter => quarter * 15 - 12 * hour)

pub view OffsetField(edit offset: Offset) {
  <label>
    "Clock offset"
    <select value={edit @offset}>
      for choice in offsets { <option value={choice}>{words.offset(choice)}</option> }
    </select>
  </label>
}

pub view SkillField(label: Str, edit skill: Text) {
  live known = state.run.plan.skills()
  live matches = if @known.has(@skill) {
    @known
  } else {
    @known.filter(option => text_search.contains(option, @skill))
  }

  <div class="labeled">
    <label for="skill">{label}</label>
    <combobox.Combobox
      id="skill"
      text={@skill}
      options={@matches}
      on.input={@skill = value}
      on.pick={@skill = value}
    >
      view row(option) { {option} }
    </combobox.Combobox>
  </div>
}

pub fn set_member<T: Equal + Copy + Owned>(edit chosen: List<T>, item: T, is_member: Bool) {
  chosen.retain(other => other != item)
  if is_member { chosen.push(item) }
}
