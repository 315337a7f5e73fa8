// Where two copies' plans differ, and the plan that comes of choosing between them.
import unicode
import ./both
import ./merge { Conflict }
import ./plan { Plan, Revision }
import ./studio

// One entry, as each copy has it. A copy that lacks the entry has its removal.
pub data Difference { mine: Revision, theirs: Revision }

pub type Side = mine | theirs

// A choice is between the very versions that were shown, so it lapses if another tab edits one.
pub type Choices = Map<Difference, Side>

pub fn differences(mine: Plan, theirs: Plan) -> List<Difference> {
  var all = [
    Difference {
      mine: :set_game(mine.game, mine.launch_day),
      theirs: :set_game(theirs.game, theirs.launch_day),
    },
  ].list()

  for id in studio.ids {
    all.push(Difference {
      mine: :set_studio(id, mine.studios[id]),
      theirs: :set_studio(id, theirs.studios[id]),
    })
  }

  for id in both.union(mine.regions.keys(), theirs.regions.keys()) {
    all.push(Difference { mine: region_in(mine, id), theirs: region_in(theirs, id) })
  }

  for id in both.union(mine.local_steps.keys(), theirs.local_steps.keys()) {
    all.push(Difference { mine: local_step_in(mine, id), theirs: local_step_in(theirs, id) })
  }

  for id in both.union(mine.world_steps.keys(), theirs.world_steps.keys()) {
    all.push(Difference { mine: world_step_in(mine, id), theirs: world_step_in(theirs, id) })
  }

  all.filter(entry => entry.mine != entry.theirs)
}

fn region_in(of: Plan, id: Str) -> Revision {
  if of.regions.get(id) is some(region) { :set_region(id, region) } else { :remove_region(id) }
}

fn local_step_in(of: Plan, id: Str) -> Revision {
  if of.local_steps.get(id) is some(step) {
    :set_local_step(id, step)
  } else {
    :remove_local_step(id)
  }
}

fn world_step_in(of: Plan, id: Str) -> Revision {
  if of.world_steps.get(id) is some(step) {
    :set_world_step(id, step)
  } else {
    :remove_world_step(id)
  }
}

// My plan, with the file's version of each entry that was chosen from it.
pub fn chosen(mine: Plan, theirs: Plan, choices: Choices) -> Plan {
  var mixed = copy mine
  for entry in differences(mine, theirs) {
    if choices.get(entry) != Side.theirs { continue }

    // Unlike the form, this moves no step with launch day. Each is chosen with its own time.
    if entry.theirs is :set_game(name, day) {
      (mixed.game, mixed.launch_day) = (name, day)
    } else {
      mixed = mixed.revised(entry.theirs)
    }
  }

  // The plan's order settles ties in the checklist, so both devices need the same one.
  Plan {
    ..mixed,
    regions: both.in_order(mixed.regions, mine.regions.keys(), theirs.regions.keys()),
    local_steps: both.in_order(
      mixed.local_steps,
      mine.local_steps.keys(),
      theirs.local_steps.keys(),
    ),
    world_steps: both.in_order(
      mixed.world_steps,
      mine.world_steps.keys(),
      theirs.world_steps.keys(),
    ),
  }
}

// A rule of the forms that a plan breaks. Two plans that each keep them can break one when mixed.
pub fn broken_rule(mixed: Plan, mine: Plan, theirs: Plan) -> Conflict? {
  studios = mixed.studios.map(team => team.name)
  regions = mixed.regions.map((_, region) => region.name)
  if alike(studios).first() is some(names) { return :studios_share_name(names[0]) }
  if alike(regions).first() is some(names) { return :regions_share_name(names[0]) }

  // A studio's form lets two new spellings in together, so one copy may have had both already.
  (my_skills, their_skills) = (mine.skills(), theirs.skills())
  for spellings in alike(mixed.skills()) {
    if not spellings.all(skill => my_skills.has(skill))
        and not spellings.all(skill => their_skills.has(skill)) {
      return :spells_twice(spellings)
    }
  }

  required = [mixed.game]
    + studios
    + mixed.regions.values().flat_map(region => [region.name, region.skill])
    + mixed.local_steps.values().flat_map(step => [step.title, step.skill])
    + mixed.world_steps.values().flat_map(step => [step.title, step.skill])
  if required.any(text => unicode.trim(text).is_empty()) { :has_blank } else { none }
}

// Each group of names that the forms take to be one.
fn alike(names: [Text]) -> List<List<Text>> {
  names.group_by(name => unicode.name_key(name)).values().filter(group => group.size > 1)
}
