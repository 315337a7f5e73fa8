// A slow, plain launch, which follows SPEC.md and README.md. It borrows the rules' types, and must
// call none of their functions, or a slip in one would be in both.
import ./plan { JobId, Plan, Revision }
import ./studio { Studio, StudioId }

const day = 1440
const studios: List<StudioId> = [0, 1, 2]

pub data Tick { at: Int, due: Int, by: StudioId? }
pub data Passed { from: StudioId, to: StudioId?, at: Int, shift_end: Int }

// A change that returns a Bool says whether it was allowed.
pub data Model {
  plan: Plan,
  now: Int,
  ticks: Map<JobId, Tick> = Map(),
  opened_on: Map<Text, Int> = Map(),
  held_to: Map<Text, Int> = Map(),
  lifted_at: Map<Text, Int> = Map(),
  moved_to: Map<Text, Int> = Map(),
  passed: Map<JobId, List<Passed>> = Map(),
}

pub fn Model.jobs(self) -> List<JobId> {
  var jobs = List<JobId>()
  for region, _ in @plan.regions { jobs.push(:opening(region)) }
  for region, _ in @plan.regions {
    for step, _ in @plan.local_steps { jobs.push(:local(step, region)) }
  }

  for step, _ in @plan.world_steps { jobs.push(:world(step)) }
  jobs.sorted_by(job => @due(job))
}

fn Model.is_live(self, region: Str) -> Bool { @ticks.has(:opening(region)) }

fn Model.names(self, job: JobId) -> List<Text> {
  :world(step) = job else return []
  @plan.world_steps.get(step)?.names else []
}

fn Model.opening_day(self, id: Str) -> Int {
  region = @plan.regions[id]
  if @is_live(id) { return @opened_on[id] }
  var date: Int = @plan.launch_day

  // Day 4 was a Monday.
  while @is_too_soon(id, date) or not region.mornings.has((date - 4) % 7) { date += 1 }
  date
}

fn Model.is_too_soon(self, id: Str, date: Int) -> Bool {
  if @held_to.get(id) is some(until) { return date < until }
  breakfast = date * day + @plan.regions[id].breakfast - @plan.regions[id].offset
  @lifted_at.get(id) is some(lift) and lift - breakfast >= 240
}

pub fn Model.due(self, job: JobId) -> Int {
  if @ticks.get(job) is some(tick) { return tick.due }
  match job {
    :opening(id) => @midnight(id) + @plan.regions[id].breakfast
    :local(step, id) =>
      @midnight(id) + @plan.local_steps[step].days * day + @plan.local_steps[step].time
    :world(step) => @moved_to.get(step) else @plan.world_steps[step].at
  }
}

fn Model.midnight(self, region: Str) -> Int {
  @opening_day(region) * day - @plan.regions[region].offset
}

// How long a studio has been at work, or none if it's closed.
fn minutes_in(team: Studio, moment: Int) -> Int? {
  clock = (moment + team.offset) % day
  is_overnight = team.ends < team.starts
  if clock >= team.starts and (is_overnight or clock < team.ends) { return clock - team.starts }
  if is_overnight and clock < team.ends { clock + day - team.starts } else { none }
}

fn Model.can_do(self, id: StudioId, job: JobId, moment: Int) -> Bool {
  skill = match job {
    :opening(region) => @plan.regions[region].skill
    :local(step, _) => @plan.local_steps[step].skill
    :world(step) => @plan.world_steps[step].skill
  }

  minutes_in(@plan.studios[id], moment) is not none and @plan.studios[id].skills.has(skill)
}

pub fn Model.owner(self, job: JobId, moment: Int) -> StudioId? {
  able = studios.filter(id => @can_do(id, job, moment))
  if @named_in_handover(job, moment) is some(id) and able.has(id) { return id }
  able.sorted_by(id => -(minutes_in(@plan.studios[id], moment) else panic("it's in"))).first()
}

fn Model.named_in_handover(self, job: JobId, moment: Int) -> StudioId? {
  passes = try @passed.get(job)
  pass = try passes.last()
  if pass.to is some(to) and minutes_in(@plan.studios[to], moment) is some(minutes) {
    arrival = moment - minutes
    if arrival <= pass.shift_end < arrival + day { return to }
  }

  if moment < pass.shift_end { pass.from } else { none }
}

pub fn Model.untrue_of(self, job: JobId) -> List<Text> {
  @names(job).filter(region => not @is_live(region) and @due(job) < @due(:opening(region)))
}

pub fn Model.finish(edit self, job: JobId, in_handover_of: StudioId? = none) -> Bool {
  if not @jobs().has(job) or @ticks.has(job) { return false }
  is_early = @now < @due(job)
  if job is :opening(_) and is_early { return false }
  if @names(job).any(region => is_early or not @is_live(region)) { return false }
  if job is :opening(region) { @opened_on[region] = @opening_day(region) }
  var by = @owner(job, max(@due(job), @now))
  if by is some(id) and minutes_in(@plan.studios[id], @now) is none { by = none }
  @ticks[job] = Tick { at: @now, due: @due(job), by: in_handover_of else by }
  true
}

pub fn Model.untick(edit self, job: JobId) -> Bool {
  if job is :opening(region) and @ticks.any((other, _) => @names(other).has(region)) {
    return false
  }

  _ = @ticks.swap_remove(job)
  true
}

// The time is tried, and kept if every release still comes after its regions' openings.
pub fn Model.correct(edit self, job: JobId, at: Int) -> Bool {
  if at == @ticks[job].at { return true }
  is_ordinary = job is not :opening(_) and @names(job).is_empty()
  if at > @now or (at < @ticks[job].due and not is_ordinary) { return false }
  var tried = copy @ticks
  tried[job].at = at
  for other, tick in tried {
    if @names(other).any(region => tried[:opening(region)].at > tick.at) { return false }
  }

  @ticks = tried
  true
}

pub fn Model.hold(edit self, region: Str) -> Bool {
  if not @plan.regions.has(region) or @is_live(region) { return false }
  jobs = @plan.local_steps.keys().map(step => JobId.local(step, region)) + [JobId.opening(region)]
  loop {
    @held_to[region] = @opening_day(region) + 1
    if jobs.all(job => @ticks.has(job) or @due(job) > @now) { break }
  }

  // The hold is to that very morning, even if an earlier one comes to suit.
  @held_to[region] = @opening_day(region)
  true
}

pub fn Model.lift_hold(edit self, region: Str) -> Bool {
  if @is_live(region) { return false }
  if @held_to.swap_remove(region) is not none { @lifted_at[region] = @now }
  true
}

pub fn Model.move(edit self, step: Str) {
  while @untrue_of(:world(step)).first() is some(region) {
    @moved_to[step] = max(@due(:opening(region)), @now)
  }
}

// Whether a job has been handed over since a shift ended, for that shift or a later one.
pub fn Model.was_passed_since(self, job: JobId, shift_end: Int) -> Bool {
  @passed.get(job) is some(passes) and passes.any(pass => min(pass.at, pass.shift_end) >= shift_end)
}

// Passes on the shift's jobs, to the wanted studio where it can take them, and lists them.
pub fn Model.hand_over(
  edit self,
  from: StudioId,
  shift_end: Int,
  wanted: StudioId,
) -> List<(JobId, StudioId?)> {
  var listed = List<(JobId, StudioId?)>()
  for job in @jobs() {
    if @ticks.has(job) or @due(job) >= shift_end { continue }
    if @was_passed_since(job, shift_end) { continue }
    if @owner(job, @now.clamp(@due(job), shift_end - 1)) != from { continue }
    to = if @can_do(wanted, job, shift_end) { some(wanted) } else { @owner(job, shift_end) }
    @passed.get_or_insert(job, []).push(Passed { from, to, at: @now, shift_end })
    listed.push((job, to))
  }

  listed
}

pub fn Model.revise(edit self, revision: Revision) -> Bool {
  match revision {
    :set_studio(id, team) => @plan.studios[id] = team
    :set_region(id, region) => @plan.regions[id] = region
    :remove_region(id) => {
      if @is_live(id) or @plan.world_steps.any((_, step) => step.names.has(id)) { return false }
      if @plan.local_steps.any((step, _) => @ticks.has(:local(step, id))) { return false }
      @plan.regions.retain((other, _) => other != id)
    }
    :set_local_step(id, step) => @plan.local_steps[id] = step
    :remove_local_step(id) => {
      if @plan.regions.any((region, _) => @ticks.has(:local(id, region))) { return false }
      @plan.local_steps.retain((other, _) => other != id)
    }
    :set_world_step(id, step) => {
      if not step.names.all(region => @plan.regions.has(region)) { return false }
      if @ticks.has(:world(id)) and step.names != @names(:world(id)) { return false }
      is_released = @ticks.has(:world(id)) and not step.names.is_empty()
      if is_released and step.title != @plan.world_steps[id].title { return false }
      if @plan.world_steps.get(id)?.at != step.at { _ = @moved_to.swap_remove(id) }
      @plan.world_steps[id] = step
    }
    :remove_world_step(id) => {
      if @ticks.has(:world(id)) { return false }
      @plan.world_steps.retain((other, _) => other != id)
      _ = @moved_to.swap_remove(id)
    }
    :set_game(name, date) => {
      for id in @plan.world_steps.keys() {
        @plan.world_steps[id].at += (date - @plan.launch_day) * day
      }

      if date != @plan.launch_day { @moved_to.clear() }
      (@plan.game, @plan.launch_day) = (name, date)
    }
  }

  true
}
