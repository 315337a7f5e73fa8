// All that the producer enters: the launch day, the regions, the studios and the steps.
import json { Json }
import unicode
import ./clock { ClockTime, Instant, SavedDay, SavedInstant }
import ./region { Region }
import ./studio { Studio, StudioId, Studios }

pub type RegionId = Text
pub type StepId = Text

// Days after a region's opening day, or before it if negative.
pub type DaysFromOpening = Int where -7 <= it <= 7

// A step that's done once in each region, when that region's own clock says `time`.
pub data LocalStep { title: Text, skill: Text, days: DaysFromOpening, time: ClockTime }

// A step that happens everywhere at once. If it names regions as live, it's an announcement.
pub data WorldStep { title: Text, skill: Text, at: SavedInstant, names: List<RegionId> = [] }

pub data Plan {
  game: Text,
  launch_day: SavedDay,
  studios: Studios,
  regions: Map<RegionId, Region> = Map(),
  local_steps: Map<StepId, LocalStep> = Map(),
  world_steps: Map<StepId, WorldStep> = Map(),
}

pub Plan is Json

pub type Revision =
  | set_studio(StudioId, Studio)
  | set_region(RegionId, Region)
  | remove_region(RegionId)
  | set_local_step(StepId, LocalStep)
  | remove_local_step(StepId)
  | set_world_step(StepId, WorldStep)
  | remove_world_step(StepId)
  | set_game(name: Text, launch_day: SavedDay)

pub fn Plan.revised(take self, revision: Revision) -> Plan {
  match revision {
    :set_studio(id, team) => @studios[id] = team
    :set_region(id, region) => @regions[id] = region
    :remove_region(id) => @regions.retain((other, _) => other != id)
    :set_local_step(id, step) => @local_steps[id] = step
    :remove_local_step(id) => @local_steps.retain((other, _) => other != id)
    :set_world_step(id, step) => @world_steps[id] = step
    :remove_world_step(id) => @world_steps.retain((other, _) => other != id)
    :set_game(name, launch_day) => {
      @game = name
      @move_launch_to(launch_day)
    }
  }

  self
}

// Whether two plans agree on the entry that a revision would replace or remove.
pub fn Plan.has_same_entry(self, other: Plan, revision: Revision) -> Bool {
  match revision {
    :set_studio(id, _) => @studios[id] == other.studios[id]
    :set_region(id, _) | :remove_region(id) => @regions.get(id) == other.regions.get(id)
    :set_local_step(id, _) | :remove_local_step(id) =>
      @local_steps.get(id) == other.local_steps.get(id)
    :set_world_step(id, _) | :remove_world_step(id) =>
      @world_steps.get(id) == other.world_steps.get(id)
    :set_game(_, _) => @game == other.game and @launch_day == other.launch_day
  }
}

fn Plan.move_launch_to(edit self, day: SavedDay) {
  minutes = (day - @launch_day) * clock.day_length
  for id in @world_steps.keys() { @world_steps[id].at += minutes }
  @launch_day = day
}

// A job is one line of the checklist: a step, in one place.
pub type JobId = opening(RegionId) | local(StepId, RegionId) | world(StepId)
pub JobId is Json

pub fn JobId.region(self) -> RegionId? {
  match self {
    :opening(region) | :local(_, region) => region
    :world(_) => none
  }
}

// Jobs that fall at the same moment keep this order, so an opening comes before its announcement.
pub fn Plan.job_ids(self) -> List<JobId> {
  claim every id: JobId { result.has(id) == @has_job(id) }
  claim result.all_distinct(id => id)

  openings = @regions.keys().map(region => JobId.opening(region))
  local = local_jobs(@regions.keys(), @local_steps.keys())
  worldwide = @world_steps.keys().map(step => JobId.world(step))
  openings + local + worldwide
}

fn local_jobs(regions: [RegionId], steps: [StepId]) -> List<JobId> {
  proved require regions.all_distinct(id => id) and steps.all_distinct(id => id)
  claim every id: JobId {
    result.has(id) == (id is :local(step, region) and steps.has(step) and regions.has(region))
  }

  claim result.all_distinct(id => id)

  var jobs = List<JobId>()
  for region in regions { jobs += steps.map(step => JobId.local(step, region)) }

  jobs
}

pub fn Plan.has_job(self, id: JobId) -> Bool {
  match id {
    :opening(region) => @regions.has(region)
    :local(step, region) => @regions.has(region) and @local_steps.has(step)
    :world(step) => @world_steps.has(step)
  }
}

// The claims on the checklist go by `has_job`, so this ties it to what the producer entered.
pub proof fn each_step_is_a_job(of: Plan, region: RegionId, step: StepId) {
  claim of.has_job(:opening(region)) == of.regions.has(region)
  claim of.has_job(:local(step, region)) == (of.local_steps.has(step) and of.regions.has(region))
  claim of.has_job(:world(step)) == of.world_steps.has(step)
}

pub fn Plan.skill_for(self, id: JobId) -> Text {
  match id {
    :opening(region) => @regions[region].skill
    :local(step, _) => @local_steps[step].skill
    :world(step) => @world_steps[step].skill
  }
}

// This reads the skill from what the producer entered, and not by `skill_for`, as the code does.
spec fn has_skill_for(team: Studio, of: Plan, job: JobId) -> Bool {
  match job {
    :opening(region) => team.skills.has(of.regions[region].skill)
    :local(step, _) => team.skills.has(of.local_steps[step].skill)
    :world(step) => team.skills.has(of.world_steps[step].skill)
  }
}

pub spec fn is_fit(of: Plan, id: StudioId, job: JobId, moment: Instant) -> Bool {
  of.studios[id].is_on_shift(moment) and has_skill_for(of.studios[id], of, job)
}

// This is empty for every job but an announcement.
pub fn Plan.named_by(self, id: JobId) -> List<RegionId> {
  claim every key, step in @world_steps {
    if id == :world(key) { result == step.names }
  }

  claim result.is_empty() or (id is :world(key) and @world_steps.has(key))

  if id is :world(step) and @world_steps.get(step) is some(found) { found.names } else { [] }
}

pub fn Plan.names_a_missing_region(self) -> Bool {
  @world_steps.any((_, step) => step.names.any(region => not @regions.has(region)))
}

// The regions in the order that breakfast reaches them.
pub fn Plan.regions_by_sunrise(self) -> List<RegionId> {
  @regions.keys().sorted_by(id => @regions[id].breakfast_on(0))
}

// Each skill that a studio has or a step needs, once.
pub fn Plan.skills(self) -> List<Text> {
  mentioned = @studios.flat_map(studio => studio.skills)
    + @regions.map((_, region) => region.skill)
    + @local_steps.map((_, step) => step.skill)
    + @world_steps.map((_, step) => step.skill)
  Set.of(mentioned).keys().sorted()
}

// Spells a skill as the plan already does, so that a step that needs "qa" finds the studio with
// "QA".
pub fn Plan.spell_skill(self, typed: Str) -> Text {
  key = unicode.name_key(typed)
  @skills().first_where(skill => unicode.name_key(skill) == key) else unicode.trim(typed)
}
