// When each job falls due, and when things were done.
part of launch

// A region can open on a suitable day, from launch day on, that it isn't held past. After a lift,
// breakfast also has to be later than four hours before the lift.
spec fn may_open_on(run: Launch, id: Str, day: Day) -> Bool {
  place = run.plan.regions[id]
  day >= run.plan.launch_day
    and day >= (run.holds.get(id)?.until else 0)
    and place.suits(day)
    and if run.lifted_at(id) is some(lift) {
      day * day_length + place.breakfast - place.offset > lift - 4 * 60
    }
}

// The day on the region's own calendar that its local steps count from.
pub fn Launch.opening_day(self, id: Str) -> Day {
  spec place = @plan.regions[id]
  claim if @done.get(:opening(id)) is some(opening) {
    if opening.day is some(day) {
      result == day
    } else {
      result * day_length <= opening.due + place.offset < (result + 1) * day_length
    }
  }

  // Until the region is live, it's the first day that it may open on.
  claim if not @done.has(:opening(id)) {
    may_open_on(self, id, result)
      and every sooner in @plan.launch_day..result { not may_open_on(self, id, sooner) }
  }

  region = @plan.regions[id]
  if @done.get(:opening(id)) is some(opening) {
    return opening.day else older_saves.day_of_opening(opening, region.offset)
  }

  var earliest: Day = @holds.get(id)?.until else @plan.launch_day
  if @lifted_at(id) is some(lift) { earliest = region.first_morning_left(lift) }
  region.first_suitable_day(max(@plan.launch_day, earliest))
}

// Whether a moment is the one that was entered for a job. A region's jobs go by its own clock.
spec fn is_set_for(run: Launch, job: JobId, moment: Instant) -> Bool {
  match job {
    :opening(region) => {
      local = clock.wall_time(moment, run.plan.regions[region].offset)
      local.day == run.opening_day(region) and local.time == run.plan.regions[region].breakfast
    }
    :local(id, region) => {
      (local, step) =
        (clock.wall_time(moment, run.plan.regions[region].offset), run.plan.local_steps[id])
      local.day - run.opening_day(region) == step.days and local.time == step.time
    }
    :world(id) => moment == (run.postponed.get(id) else run.plan.world_steps[id].at)
  }
}

pub fn Launch.due(self, job: JobId) -> Instant {
  claim if @done.get(job) is some(tick) {
    result == tick.due
  } else {
    is_set_for(self, job, result)
  }

  if @done.get(job) is some(tick) { return tick.due }
  match job {
    :opening(region) => @plan.regions[region].breakfast_on(@opening_day(region))
    :local(id, region) => {
      step = @plan.local_steps[id]
      clock.instant_at(@opening_day(region) + step.days, step.time, @plan.regions[region].offset)
    }
    :world(id) => @postponed.get(id) else @plan.world_steps[id].at
  }
}

// The moment at which a job needs somebody: when it falls due, or now if it's already waiting.
pub fn Launch.needed_at(self, job: JobId, now: Instant) -> Instant { max(@due(job), now) }

// When each tick, hold, lift and handover on record was made. A hold that was lifted goes by its
// lift.
pub fn Launch.event_times(self) -> List<Instant> {
  @standing_ticks().map(tick => Instant(tick.at))
    + @standing_holds().map(hold => Instant(hold.at))
    + @past_holds.map(past => Instant(past.lifted_at else past.hold.at))
    + @handovers.map(record => Instant(record.at))
}
