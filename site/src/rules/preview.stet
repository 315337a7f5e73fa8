// What opening a file offers, given the choices that have been made so far.
import ./changes { Change }
import ./choosing { Choices, Difference, Side }
import ./clock { Offset }
import ./merge { Conflict }
import ./plan { Plan, Revision }
import ./session { Clash, Session }
import ./words

pub type Outcome = waiting(choices_left: Int) | refused(Clash) | ready(Session)

pub data Preview {
  differences: List<Difference>,
  outcome: Outcome,
  real: List<Change> = [],
  rehearsed: List<Change> = [],
  changes_nothing: Bool = false,
}

pub fn of(mine: Session, file: Session, choices: Choices, zone: Offset) -> Preview {
  (here, there) = (mine.real.plan, file.real.plan)
  differences = choosing.differences(here, there)
  choices_left = differences.count(entry => not choices.has(entry))

  // The changes are listed even while Merge waits or is refused, so the safe sides stand in.
  safest = Map.of(differences, entry => (entry, safe_side(mine, file, entry)))
  chosen = choosing.chosen(
    here,
    there,
    Map.of(differences, entry => (entry, choices.get(entry) else safest[entry])),
  )
  var refusal = choosing.broken_rule(chosen, here, there)
    .map(conflict => Clash { conflict, is_rehearsed: false })
  after = mine.merged(file, chosen) catch clash {
    refusal = clash

    // If even those won't merge, no choice will, and there's no point in waiting for any.
    mine.merged(file, choosing.chosen(here, there, safest)) catch hopeless {
      return Preview { differences, outcome: :refused(hopeless) }
    }
  }

  real = changes.between(mine.real, file.real, after.real, zone)
  rehearsed = rehearsed_changes(mine, file, after, zone)
  shown = Preview { differences, outcome: :waiting(choices_left), real, rehearsed }
  if choices_left > 0 { return shown }
  if refusal is some(clash) { return Preview { ..shown, outcome: :refused(clash) } }
  changes_nothing = chosen == here and real.is_empty() and rehearsed.is_empty()
  Preview { ..shown, outcome: :ready(after), changes_nothing }
}

// The side that keeps every entry, and every finished step as it was finished.
fn safe_side(mine: Session, file: Session, entry: Difference) -> Side {
  if entry.mine is :remove_region(_) | :remove_local_step(_) | :remove_world_step(_) {
    return :theirs
  }

  :set_world_step(id, _) = entry.theirs else return :mine
  if not merge.surviving_ticks(file.real, mine.real, :world(id)).is_empty() { return :theirs }
  (some(here), some(there)) = (mine.rehearsal, file.rehearsal) else return :mine
  if merge.surviving_ticks(there.run, here.run, :world(id)).is_empty() { :mine } else { :theirs }
}

fn rehearsed_changes(mine: Session, file: Session, after: Session, zone: Offset) -> List<Change> {
  (some(before), some(merged)) = (mine.rehearsal, after.rehearsal) else return []
  listed = changes.between(before.run, file.rehearsal?.run else before.run, merged.run, zone)
  if merged.now == before.now { return listed }
  listed + [Change { text: "The clock would go on to {words.moment(merged.now, zone)}." }]
}

pub fn why_refused(clash: Clash) -> Text {
  reason(clash.conflict, if clash.is_rehearsed { "the rehearsal" } else { "the real launch" })
}

table reason(conflict: Conflict, launch: Str) -> Text {
  :drops_finished(step)       | _ => "“{step}” is finished in {launch}, so the plan has to keep it."
  :retitles_release(title)    | _ => "“{title}” has been released in {launch}, so its title can't change unless it's marked as not done."
  :changes_regions(step)      | _ => "“{step}” is finished in {launch}, so the regions that it names can't change unless it's marked as not done."
  :names_missing_region(step) | _ => "“{step}” names a region that the chosen plan leaves out."
  :studios_share_name(name)   | _ => "Two studios would be called {name}."
  :regions_share_name(name)   | _ => "Two regions would be called {name}. Leave one out, or rename one first."
  :spells_twice(spellings)    | _ => "One skill would be spelled as {words.list(spellings)}, which wouldn't match each other."
  :has_blank                  | _ => "The chosen plan has a name, a title or a skill that's blank."
}

// One copy's version of an entry, with every field that its form has.
pub data Version { kind: Text, name: Text, details: Text }

// This is none if that copy lacks the entry.
pub fn version(entry: Revision, of: Plan, zone: Offset) -> Version? {
  match entry {
    :set_game(name, day) => Version { kind: "Game", name, details: "Launches on {words.date(day)}" }
    :set_studio(_, team) => Version {
      kind: "Studio",
      name: team.name,
      details: words.about_studio(team),
    }
    :set_region(_, region) => Version {
      kind: "Region",
      name: region.name,
      details: "{words.about_region(region)} · {region.skill}",
    }
    :set_local_step(_, step) => Version {
      kind: "Local-time step",
      name: step.title,
      details: words.about_local_step(step),
    }
    :set_world_step(_, step) => {
      names = if step.names.is_empty() {
        ""
      } else {
        " · Announces {words.regions(of, step.names)}"
      }

      Version {
        kind: "Simultaneous step",
        name: step.title,
        details: "{words.moment(step.at, zone)} · {step.skill}{names}",
      }
    }
    :remove_region(_) | :remove_local_step(_) | :remove_world_step(_) => none
  }
}
