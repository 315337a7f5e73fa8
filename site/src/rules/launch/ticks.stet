// Finishing a job, taking that back, and correcting its time.
part of launch

pub fn Launch.is_live(self, region: Str) -> Bool {
  claim result == (@done.get(:opening(region)) is not none)

  @done.has(:opening(region))
}

// The ticks that stand for a job, with the one that counts first.
pub fn Launch.ticks_of(self, job: JobId) -> List<Tick> {
  claim every tick: Tick { result.has(tick) == promises.has_tick(self, job, tick) }

  first = @done.get(job) else return []
  [first] + (@spare_ticks.get(job) else [])
}

// Every tick that stands, for any job, spares included.
pub fn Launch.standing_ticks(self) -> List<Tick> {
  claim every _, tick in @done { result.has(tick) }
  claim every _, spares in @spare_ticks {
    every tick in spares { result.has(tick) }
  }

  var all = @done.values()
  for _, spares in @spare_ticks { all += spares }
  all
}

// Cancels every tick that stands for a job. The caller then replaces or removes the one in `done`.
fn Launch.cancel_ticks(edit self, job: JobId, stamp: Str) {
  made = @ticks_of(job).map(tick => Untick { tick, stamp })
  if not made.is_empty() { @unticks.get_or_insert(job, []).append(made) }
  _ = @spare_ticks.swap_remove(job)
}

// The regions that an announcement names, and that aren't live yet.
pub fn Launch.awaited_by(self, job: JobId, now: Instant) -> List<RegionId> {
  @plan.named_by(job).filter(region => not @was_live_at(region, now))
}

fn Launch.was_live_at(self, region: Str, moment: Instant) -> Bool {
  @done.get(:opening(region)) is some(opening) and opening.at <= moment
}

// A region can open once it's due, and an announcement can go out once it's due and its regions are
// live. Any other step can be done at any time.
spec fn is_ready(run: Launch, job: JobId, now: Instant) -> Bool {
  match job {
    :opening(region) => run.plan.regions.has(region) and run.due(job) <= now
    :local(step, region) => run.plan.local_steps.has(step) and run.plan.regions.has(region)
    :world(id) => run.plan.world_steps.get(id) is some(step)
      and (step.names.is_empty() or run.due(job) <= now)
      and every region in step.names {
        run.done.get(:opening(region)) is some(opening) and opening.at <= now
      }
  }
}

// Why a job can't be finished now. Ordinary steps may be done early, but players would notice an
// early opening or announcement.
pub fn Launch.obstacle(self, job: JobId, now: Instant) -> Refusal? {
  claim (result is none) == (not @done.has(job) and is_ready(self, job, now))

  if not @plan.has_job(job) { return :gone }
  if @done.has(job) { return :already_done }
  if not @awaited_by(job, now).is_empty() { return :not_live }
  if @is_public(job) and now < @due(job) { return :too_early }
  none
}

fn Launch.is_public(self, job: JobId) -> Bool {
  job is :opening(_) or not @plan.named_by(job).is_empty()
}

// Whether a job is an opening that can go ahead, though its region's morning is over.
pub fn Launch.opens_late(self, job: JobId, now: Instant) -> Bool {
  claim result
    == (job is :opening(id)
      and @plan.regions.has(id)
      and not @is_live(id)
      and now >= @due(job) + 4 * 60)

  job is :opening(_) and @obstacle(job, now) is none and now >= @due(job) + morning_length
}

spec fn differs_only_in_tick(run: Launch, earlier: Launch, job: JobId) -> Bool {
  identical(run, Launch {
    ..earlier,
    done: run.done,
    spare_ticks: run.spare_ticks,
    unticks: run.unticks,
  })
    and every other: JobId {
      other == job
        or (run.done.get(other) == earlier.done.get(other)
          and run.spare_ticks.get(other) == earlier.spare_ticks.get(other)
          and run.unticks.get(other) == earlier.unticks.get(other))
    }
}

// Ticks off a step, opens a region or releases an announcement.
pub fn Launch.finish(
  edit self,
  job: JobId,
  now: SavedInstant,
  stamp: Str = "",
  in_handover_of: StudioId? = none,
) {
  claim succeeds == ((old self).obstacle(job, now) is none)
  claim if fails { identical(self, old self) } else { @done.get(job)?.at == now }
  claim if succeeds { @done.get(job)?.due == (old self).due(job) }
  claim if succeeds and job is :opening(id) { @done[job].day == (old self).opening_day(id) }
  claim if succeeds { @done.keys() == (old @done).keys() + [job] }
  claim differs_only_in_tick(self, old self, job)

  // Work in a studio's handover is that studio's. Any other is its owner's, if that's on shift.
  claim if succeeds and in_handover_of is some(id) { @done[job].by == id }
  claim if succeeds and in_handover_of is none {
    owner = (old self).owner_at(job, max((old self).due(job), now))
    is_working = owner is some(id) and @plan.studios[id].is_on_shift(now)
    @done[job].by == if is_working { owner } else { none }
  }

  // Players never get in before breakfast on launch day, or on the day that they were held to.
  claim if succeeds and job is :opening(id) {
    region = @plan.regions[id]
    first_day = max(@plan.launch_day, @holds.get(id)?.until else 0)
    now + region.offset >= first_day * day_length + region.breakfast
  }

  if @obstacle(job, now) is some(refusal) { fail refusal }
  by = in_handover_of else @worker(job, now)
  var tick = Tick { at: now, due: @due(job), by, stamp }
  if job is :opening(region) { tick.day = @opening_day(region) }
  @done[job] = tick
}

// Outside its handover, a studio gets no credit for what's done while it's off shift.
fn Launch.worker(self, job: JobId, now: Instant) -> StudioId? {
  owner = try @owner_at(job, @needed_at(job, now))
  if @plan.studios[owner].is_on_shift(now) { owner } else { none }
}

// Takes back a job that was ticked off by mistake.
pub fn Launch.untick(edit self, job: JobId, stamp: Str = "") {
  claim fails
    == (job is :opening(region) and any id, step in @plan.world_steps {
      step.names.has(region) and (old @done).has(:world(id))
    })

  claim if fails { identical(self, old self) } else { not @done.has(job) }
  claim if succeeds {
    @done.keys() == (old @done).keys().filter(other => other != job)
  }

  claim differs_only_in_tick(self, old self, job)

  // It cancels each tick that this device knows of, and no other.
  claim if succeeds {
    every untick: Untick {
      promises.lists(@unticks, job, untick)
        == (promises.lists(old @unticks, job, untick)
          or (untick.stamp == stamp and promises.has_tick(old self, job, untick.tick)))
    }
  }

  if job is :opening(region) and @is_announced(region) { fail Refusal.already_announced }
  @cancel_ticks(job, stamp)
  @done.retain((other, _) => other != job)
}

// A job can't have been done after the clock's time, an opening or a release before it was due, or
// a release before the opening of a region that it names.
spec fn may_be_dated(run: Launch, job: JobId, at: Instant, now: Instant) -> Bool {
  at <= now and match job {
    :opening(region) => run.done[job].due <= at and every id, step in run.plan.world_steps {
      if step.names.has(region) and run.done.get(:world(id)) is some(release) { at <= release.at }
    }
    :local(_, _) => true
    :world(id) => every region in run.plan.world_steps[id].names {
      run.done[job].due <= at and run.done[:opening(region)].at <= at
    }
  }
}

// Gives a finished job the time at which it was really done. `seen` is the tick that the person
// means to correct. To a merge, this is an untick and a new tick, which share a stamp. The
// preview tells a correction by that (changes.stet).
pub fn Launch.correct(
  edit self,
  job: JobId,
  seen: Tick,
  at: SavedInstant,
  now: Instant,
  stamp: Str,
) {
  spec earlier = old self
  claim succeeds
    == (earlier.plan.has_job(job)
      and earlier.done.get(job) == seen
      and (at == seen.at or may_be_dated(earlier, job, at, now)))

  claim if fails or at == seen.at {
    identical(self, earlier)
  } else {
    @done.get(job) == Tick { ..seen, at, stamp }
  }

  claim differs_only_in_tick(self, earlier, job)

  // No job is ticked or unticked by it, none falls due at another time, and none changes hands.
  claim @done.keys() == earlier.done.keys()
  claim every other: JobId {
    if @plan.has_job(other) {
      @due(other) == earlier.due(other) and every moment: SavedInstant {
        @owner_at(other, moment) == earlier.owner_at(other, moment)
      }
    }
  }

  // It cancels each tick that this device knows of, and no other. Only the new one stands.
  claim if succeeds and at != seen.at {
    not @spare_ticks.has(job) and every untick: Untick {
      promises.lists(@unticks, job, untick)
        == (promises.lists(earlier.unticks, job, untick)
          or (untick.stamp == stamp and promises.has_tick(earlier, job, untick.tick)))
    }
  }

  if not @plan.has_job(job) { fail Refusal.gone }
  if @done.get(job) != seen { fail Refusal.tick_changed }
  if at == seen.at { return }
  if @objection_to(job, at, now) is some(refusal) { fail refusal }
  @cancel_ticks(job, stamp)
  @done[job] = Tick { ..seen, at, stamp }
}

// Why a finished job can't have been done at a moment.
fn Launch.objection_to(self, job: JobId, at: Instant, now: Instant) -> Refusal? {
  if at > now { return :after_clock }
  if @is_public(job) and at < @due(job) { return :before_due }
  if @awaited_by(job, at).first() is some(region) {
    return :before_opening(@plan.regions[region].name)
  }

  :opening(region) = job else return none
  for id, step in @plan.world_steps {
    if step.names.has(region) and @done.get(:world(id)) is some(release) and release.at < at {
      return :after_release(step.title)
    }
  }

  none
}

fn Launch.is_announced(self, region: Str) -> Bool {
  @plan.world_steps.any((id, step) => step.names.has(region) and @done.has(:world(id)))
}
