// What one device has heard of, by the words of README.md. Each deed has a number, and a merge
// pools what two devices have heard. It must call none of the rules' functions.
import ./plan { JobId, Plan }

pub data Tick { job: JobId, at: Int }
pub data Delay { of: Text, to: Int }

pub data Heard {
  ticks: Map<Int, Tick> = Map(),
  // Each pair is the number of an untick, and of a tick that it knew of.
  unticks: Set<(Int, Int)> = Set(),
  overruled: Set<(Int, Int)> = Set(),
  holds: Map<Int, Delay> = Map(),
  moves: Map<Int, Delay> = Map(),
  // The holds that were lifted or replaced, and the moves that were put back.
  canceled: Set<Int> = Set(),
  last_lift: Map<Text, Int> = Map(),
}

fn Heard.standing(self, job: JobId) -> List<Int> {
  @ticks.keys().filter(number => {
    @ticks[number].job == job
      and not @unticks.any(pair => pair.1 == number and not @overruled.has(pair))
  })
}

pub fn Heard.finished_at(self, job: JobId) -> Int? {
  @standing(job).map(number => @ticks[number].at).min()
}

fn Heard.latest(self, delays: Map<Int, Delay>, of: Str) -> Int? {
  delays
    .filter((number, delay) => delay.of == of and not @canceled.has(number))
    .map((_, delay) => delay.to)
    .max()
}

pub fn Heard.held_to(self, region: Str) -> Int? { @latest(@holds, region) }

pub fn Heard.standing_holds(self, region: Str) -> List<Int> {
  @holds.keys().filter(number => @holds[number].of == region and not @canceled.has(number))
}

// A hold replaces all that its device has on that region.
pub fn Heard.hold(edit self, region: Str, to: Int, number: Int) {
  for replaced in @standing_holds(region) { @canceled.add(replaced) }
  @holds[number] = Delay { of: region, to }
}

pub fn Heard.moved_to(self, step: Str) -> Int? { @latest(@moves, step) }

pub fn Heard.untick(edit self, job: JobId, number: Int) {
  for tick in @standing(job) { @unticks.add((number, tick)) }
}

// A correction counts as marking the step as not done, and ticking it off again at the new time.
pub fn Heard.correct(edit self, job: JobId, at: Int, number: Int) {
  if @finished_at(job) == at { return }
  @untick(job, number)
  @ticks[number] = Tick { job, at }
}

pub fn Heard.lift(edit self, region: Str, now: Int) {
  if @held_to(region) is not none { @last_lift[region] = now }
  for number in @holds.keys() {
    if @holds[number].of == region { @canceled.add(number) }
  }
}

pub fn Heard.put_back(edit self, step: Str) {
  for number in @moves.keys() {
    if @moves[number].of == step { @canceled.add(number) }
  }
}

pub fn Heard.change_plan(edit self, entered: Plan, chosen: Plan) {
  @moves.retain(
    (_, move) => entered.world_steps.get(move.of)?.at == chosen.world_steps.get(move.of)?.at
  )
}

// Returns none if the chosen plan has to be refused.
pub fn pooled(copies: [(Heard, Plan)], chosen: Plan) -> Heard? {
  var all = Heard {}
  for (heard, entered) in copies {
    var kept = copy heard
    kept.change_plan(entered, chosen)
    for number, tick in kept.ticks { all.ticks[number] = tick }
    for number, hold in kept.holds { all.holds[number] = hold }
    for number, move in kept.moves { all.moves[number] = move }
    for region, at in kept.last_lift {
      all.last_lift[region] = max(at, all.last_lift.get(region) else at)
    }

    all.unticks.add_all(kept.unticks)
    all.overruled.add_all(kept.overruled)
    all.canceled.add_all(kept.canceled)
  }

  for (heard, entered) in copies {
    for number, tick in heard.ticks {
      is_kept = heard.standing(tick.job).has(number) and all.standing(tick.job).has(number)
      if is_kept and not is_unchanged(tick.job, entered, chosen) { return none }
    }
  }

  for id, step in chosen.world_steps {
    if not step.names.all(region => chosen.regions.has(region)) { return none }
    released = all.finished_at(:world(id)) else continue
    for region in step.names {
      job = JobId.opening(region)
      if all.finished_at(job) is some(opened) and opened <= released { continue }
      openings = copies.flat_map(((heard, _)) => heard.standing(job))
      first = openings.min_by(number => (all.ticks[number].at, number)) else panic("it was live")
      all.overruled.add_all(all.unticks.filter(pair => pair.1 == first))
    }
  }

  all
}

fn is_unchanged(job: JobId, entered: Plan, chosen: Plan) -> Bool {
  match job {
    :opening(region) => chosen.regions.has(region)
    :local(step, region) => chosen.local_steps.has(step) and chosen.regions.has(region)
    :world(id) => chosen.world_steps.get(id) is some(step)
      and step.names.sorted() == entered.world_steps[id].names.sorted()
      and (step.names.is_empty() or step.title == entered.world_steps[id].title)
  }
}
