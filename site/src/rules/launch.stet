// A plan and what has happened to it so far. Only this file can change either, so the claim on
// Launch holds whatever the page does.
import json { Json }
import ./both
import ./clock { Day, Instant, SavedDay, SavedInstant, day_length }
import ./handover { Handover }
import ./merge
import ./plan { JobId, Plan, RegionId, StepId, is_fit }
import ./promises
import ./region { morning_length }
import ./studio { StudioId }

// Tells apart two things that were done alike, even in the same minute or on two devices. The page
// draws one at random each time. It's empty in the example, and in an older save.
pub type Stamp = Text

// A finished job keeps the moment that it was due, so that later changes don't rewrite the past.
// An opening also keeps its day on the region's calendar, though one from an older save has none.
pub data Completion {
  at: SavedInstant,
  due: SavedInstant,
  by: StudioId?,
  day: SavedDay? = none,
  stamp: Stamp = "",
}

// A tick that was marked as not done. It's remembered so that no file brings the tick back.
pub data Untick { tick: Completion, stamp: Stamp }

// A held region doesn't open before the day `until`, on its own calendar. `turn` counts the
// region's earlier holds of the same minute, so the Log can tell one made again from one made on
// two devices.
pub data Hold { until: SavedDay, reason: Text, at: SavedInstant, stamp: Stamp = "", turn: Int = 0 }

// A hold that was lifted, or else replaced by a later one.
pub data PastHold { region: RegionId, hold: Hold, lifted_at: SavedInstant? }

// An announcement was moved to the moment `to`.
pub data Postponement { to: SavedInstant, stamp: Stamp }

pub type Launch {
  pub readonly plan: Plan,
  // These are in the order that they were finished, which the Log goes by within a minute.
  pub readonly done: Map<JobId, Completion> = Map(),
  pub readonly holds: Map<RegionId, Hold> = Map(),
  pub readonly past_holds: List<PastHold> = [],
  pub readonly postponed: Map<StepId, SavedInstant> = Map(),
  pub readonly handovers: List<Handover> = [],
  // The rest is for merging. A spare still stands, but lost to the one in `done` or `holds`. It may
  // come to count, if a device that never knew of it takes back the winner.
  pub readonly spare_ticks: Map<JobId, List<Completion>> = Map(),
  pub readonly spare_holds: Map<RegionId, List<Hold>> = Map(),
  // Every move that stands. `postponed` has the latest of their times.
  pub readonly moves: Map<StepId, List<Postponement>> = Map(),
  pub readonly moves_put_back: Map<StepId, List<Postponement>> = Map(),
  pub readonly unticks: Map<JobId, List<Untick>> = Map(),
  // The unticks that a merge set aside, because a released announcement needed that opening.
  pub readonly overruled: Map<JobId, List<Untick>> = Map(),
}
  // Of a job's ticks, the earliest is the one that counts.
  claim every job, spares in @spare_ticks {
    @done.get(job) is some(first) and every tick in spares { first.at <= tick.at }
  }
  // No announcement was released before every region that it names had gone live.
  claim every id, step in @plan.world_steps {
    if @done.get(:world(id)) is some(release) {
      every region in step.names {
        @done.get(:opening(region)) is some(opening) and opening.at <= release.at
      }
    }
  }
  // An announcement names only regions that are in the plan.
  claim not @plan.names_a_missing_region()
  // Finished work stays on record, until somebody marks it as not done.
  claim every method { keeps_finished_work(old self, @plan) }
  claim every method except [reopen, correct] {
    every job, completion in old @done { @done.get(job) == completion }
  }
  claim every method except [reopen] {
    every job, completion in old @done {
      @done.get(job) is some(kept) and differs_only_in_time(kept, completion)
    }
  }
  // Nothing ends a hold whose reason wasn't being given.
  claim every method {
    every past in @past_holds {
      (old @past_holds).has(past)
        or past.hold.reason.is_empty()
        or (old self).hold_reasons(past.region).has(past.hold.reason)
    }
  }

pub Launch is Json
pub Untick is Json
pub PastHold is Json
pub Postponement is Json

// A plan still has each of a launch's finished jobs, and its announcements as they were released.
// An older save may have ticks for jobs that were removed, which have no say.
pub spec fn keeps_finished_work(run: Launch, later: Plan) -> Bool {
  (every job, _ in run.done { later.has_job(job) or not run.plan.has_job(job) })
    and every id, step in run.plan.world_steps {
      if run.done.has(:world(id)) and not step.names.is_empty() {
        later.world_steps.get(id) is some(kept)
          and kept.title == step.title
          and kept.names == step.names
      }
    }
}

spec fn differs_only_in_time(tick: Completion, earlier: Completion) -> Bool {
  tick == Completion { ..earlier, at: tick.at, stamp: tick.stamp }
}

// What an edit would take off the record: a finished step, its region or a release's title.
pub type Erasure = step | region | title

pub type Refusal =
  | gone
  | already_done
  | too_early
  | not_live
  | already_live
  | already_announced
  | still_named
  | rewrites_release
  | erases(Erasure)
  // During a rehearsal, these say whose ticks are in the way.
  | erases_real(Erasure)
  | erases_rehearsed(Erasure)
  | out_of_date
  // The launch's file wouldn't open. If it's not for a step's date, it's for a clock's or a hold's.
  | off_calendar(step: Text?)
  // These say why a finished job can't be given another time.
  | tick_changed
  | after_clock
  | before_due
  | before_opening(region: Text)
  | after_release(title: Text)

pub fn Launch.new(take first_plan: Plan) -> Launch {
  require not first_plan.names_a_missing_region()

  Launch { plan: first_plan }
}

pub fn Launch.is_live(self, region: Str) -> Bool {
  claim result == (@done.get(:opening(region)) is not none)

  @done.has(:opening(region))
}

// The ticks that stand for a job, with the one that counts first.
pub fn Launch.ticks_of(self, job: JobId) -> List<Completion> {
  claim every tick: Completion { result.has(tick) == promises.has_tick(self, job, tick) }

  first = @done.get(job) else return []
  [first] + (@spare_ticks.get(job) else [])
}

// The holds that stand on a region, with the one that counts last.
pub fn Launch.holds_on(self, region: Str) -> List<Hold> {
  last = @holds.get(region) else return []
  (@spare_holds.get(region) else []) + [last]
}

// Why a region is held, oldest first, as Needs attention and the Hold form give it.
pub fn Launch.hold_reasons(self, region: Str) -> List<Text> {
  claim every reason: Text {
    result.has(reason)
      == (not reason.is_empty() and @holds_on(region).any(hold => hold.reason == reason))
  }

  claim result.all_distinct(reason => reason)

  given = @holds_on(region).sorted_by(hold => hold.at).map(hold => hold.reason)
  Set.of(given.filter(reason => not reason.is_empty())).keys()
}

// Every hold on record, with those that still stand last.
pub fn Launch.every_hold(self) -> List<PastHold> {
  @past_holds + @holds.keys().flat_map(region => {
    @holds_on(region).map(hold => PastHold { region, hold, lifted_at: none })
  })
}

// The moves that stand for an announcement. An older save has only the time of its last.
pub fn Launch.moves_of(self, step: Str) -> List<Postponement> {
  claim every move: Postponement { result.has(move) == promises.has_move(self, step, move) }

  to = @postponed.get(step) else return []
  @moves.get(step) else [Postponement { to, stamp: "" }]
}

// When a region's hold was lifted, unless it has been held again since.
fn Launch.lifted_at(self, region: Str) -> Instant? {
  claim if result is some(lift) {
    not @holds.has(region)
      and @past_holds.any(past => past.region == region and past.lifted_at == lift)
  }

  if @holds.has(region) { return none }
  last = try @past_holds.last_where(past => past.region == region and past.lifted_at is not none)
  last.lifted_at
}

// A region can open on a suitable day, from launch day on, that it isn't held past. After a lift,
// breakfast also has to be later than four hours before the lift.
spec fn may_open_on(run: Launch, id: Str, day: Day) -> Bool {
  place = run.plan.regions[id]
  day >= run.plan.launch_day
    and day >= (run.holds.get(id)?.until else 0)
    and place.suits(day)
    and if run.lifted_at(id) is some(lift) {
      day * day_length + place.breakfast - place.offset > lift - 4 * 60
    }
}

// The day on the region's own calendar that its local steps count from.
pub fn Launch.opening_day(self, id: Str) -> Day {
  spec place = @plan.regions[id]
  claim if @done.get(:opening(id)) is some(opening) {
    if opening.day is some(day) {
      result == day
    } else {
      result * day_length <= opening.due + place.offset < (result + 1) * day_length
    }
  }

  // Until the region is live, it's the first day that it may open on.
  claim if not @done.has(:opening(id)) {
    may_open_on(self, id, result)
      and every sooner in @plan.launch_day..result { not may_open_on(self, id, sooner) }
  }

  region = @plan.regions[id]
  if @done.get(:opening(id)) is some(opening) {
    return opening.day else clock.wall_time(opening.due, region.offset).day
  }

  var earliest: Day = @holds.get(id)?.until else @plan.launch_day
  if @lifted_at(id) is some(lift) { earliest = region.first_morning_left(lift) }
  region.first_suitable_day(max(@plan.launch_day, earliest))
}

// Whether a moment is the one that was entered for a job. A region's jobs go by its own clock.
spec fn is_set_for(run: Launch, job: JobId, moment: Instant) -> Bool {
  match job {
    :opening(region) => {
      local = clock.wall_time(moment, run.plan.regions[region].offset)
      local.day == run.opening_day(region) and local.time == run.plan.regions[region].breakfast
    }
    :local(id, region) => {
      (local, step) =
        (clock.wall_time(moment, run.plan.regions[region].offset), run.plan.local_steps[id])
      local.day - run.opening_day(region) == step.days and local.time == step.time
    }
    :world(id) => moment == (run.postponed.get(id) else run.plan.world_steps[id].at)
  }
}

pub fn Launch.due(self, job: JobId) -> Instant {
  claim if @done.get(job) is some(completion) {
    result == completion.due
  } else {
    is_set_for(self, job, result)
  }

  if @done.get(job) is some(completion) { return completion.due }
  match job {
    :opening(region) => @plan.regions[region].breakfast_on(@opening_day(region))
    :local(id, region) => {
      step = @plan.local_steps[id]
      clock.instant_at(@opening_day(region) + step.days, step.time, @plan.regions[region].offset)
    }
    :world(id) => @postponed.get(id) else @plan.world_steps[id].at
  }
}

// The moment at which a job needs somebody: when it falls due, or now if it's already waiting.
pub fn Launch.needed_at(self, job: JobId, now: Instant) -> Instant { max(@due(job), now) }

pub fn Launch.owner_at(self, job: JobId, moment: Instant) -> StudioId? {
  // A job that was never handed over is with the able studio that came in first.
  claim if result is some(owner) and not @handovers.any(record => record.passes.has(job)) {
    arrival = @plan.studios[owner].latest_shift(moment).start
    every other: StudioId {
      if is_fit(@plan, other, job, moment) {
        arrival <= @plan.studios[other].latest_shift(moment).start
      }
    }
  }

  keeper = if @last_handover(job) is some(last) {
    last.keeper(@plan.studios, job, moment)
  } else {
    none
  }

  studio.choose_owner(@plan.studios, @plan.skill_for(job), moment, keeper)
}

pub fn Launch.last_handover(self, job: JobId) -> read Handover? {
  @handovers.last_where(record => record.passes.has(job))
}

pub fn Launch.hand_over(edit self, take record: Handover) {
  spec made = old record
  claim @handovers == old @handovers + [made]
  claim identical(self, Launch { ..old self, handovers: @handovers })

  // A job is its receiver's for all of that studio's shift, and the sender's until then.
  claim every job, pass in made.passes {
    if @plan.has_job(job) and pass.to is some(to) and is_fit(@plan, to, job, made.shift_end) {
      shift = @plan.studios[to].latest_shift(made.shift_end)
      every moment: SavedInstant {
        (if shift.start <= moment < shift.end { @owner_at(job, moment) == to })
          and if moment < shift.start and is_fit(@plan, made.from, job, moment) {
            @owner_at(job, moment) == made.from
          }
      }
    }
  }

  // No other job changes hands.
  claim every job: JobId {
    if @plan.has_job(job) and not made.passes.has(job) {
      every moment: SavedInstant { @owner_at(job, moment) == (old self).owner_at(job, moment) }
    }
  }

  @handovers.push(record)
}

// The positions of the handovers that a studio has yet to read.
pub fn Launch.unread_by(self, reader: StudioId) -> List<Int> {
  var unread = List<Int>()
  for position, record in @handovers {
    if record.readers(@plan.studios).has(reader) and not record.read_by.has(reader) {
      unread.push(position)
    }
  }

  unread
}

pub fn Launch.mark_read(edit self, position: Int, reader: StudioId) {
  // Reading a handover changes nothing but who has read it.
  claim identical(self, Launch { ..old self, handovers: @handovers })
  claim @handovers.size == (old @handovers).size and every at, record in old @handovers {
    identical(record, Handover { ..@handovers[at], read_by: record.read_by })
  }

  if not @unread_by(reader).has(position) { fail Refusal.already_done }
  @handovers[position].read_by.push(reader)
}

// The regions that an announcement names, and that aren't live yet.
pub fn Launch.awaited_by(self, job: JobId, now: Instant) -> List<RegionId> {
  @plan.named_by(job).filter(region => not @was_live_at(region, now))
}

fn Launch.was_live_at(self, region: Str, moment: Instant) -> Bool {
  @done.get(:opening(region)) is some(opening) and opening.at <= moment
}

// A region can open once it's due, and an announcement can go out once it's due and its regions are
// live. Any other step can be done at any time.
spec fn is_ready(run: Launch, job: JobId, now: Instant) -> Bool {
  match job {
    :opening(region) => run.plan.regions.has(region) and run.due(job) <= now
    :local(step, region) => run.plan.local_steps.has(step) and run.plan.regions.has(region)
    :world(id) => run.plan.world_steps.get(id) is some(step)
      and (step.names.is_empty() or run.due(job) <= now)
      and every region in step.names {
        run.done.get(:opening(region)) is some(opening) and opening.at <= now
      }
  }
}

// Why a job can't be finished now. Ordinary steps may be done early, but players would notice an
// early opening or announcement.
pub fn Launch.obstacle(self, job: JobId, now: Instant) -> Refusal? {
  claim (result is none) == (not @done.has(job) and is_ready(self, job, now))

  if not @plan.has_job(job) { return :gone }
  if @done.has(job) { return :already_done }
  if not @awaited_by(job, now).is_empty() { return :not_live }
  if @is_public(job) and now < @due(job) { return :too_early }
  none
}

fn Launch.is_public(self, job: JobId) -> Bool {
  job is :opening(_) or not @plan.named_by(job).is_empty()
}

// Whether a job is an opening that can go ahead, though its region's morning is over.
pub fn Launch.opens_late(self, job: JobId, now: Instant) -> Bool {
  claim result
    == (job is :opening(id)
      and @plan.regions.has(id)
      and not @is_live(id)
      and now >= @due(job) + 4 * 60)

  job is :opening(_) and @obstacle(job, now) is none and now >= @due(job) + morning_length
}

spec fn differs_only_in_tick(run: Launch, earlier: Launch, job: JobId) -> Bool {
  identical(run, Launch {
    ..earlier,
    done: run.done,
    spare_ticks: run.spare_ticks,
    unticks: run.unticks,
  })
    and every other: JobId {
      other == job
        or (run.done.get(other) == earlier.done.get(other)
          and run.spare_ticks.get(other) == earlier.spare_ticks.get(other)
          and run.unticks.get(other) == earlier.unticks.get(other))
    }
}

// Ticks off a step, opens a region or releases an announcement.
pub fn Launch.finish(
  edit self,
  job: JobId,
  now: SavedInstant,
  stamp: Str = "",
  in_handover_of: StudioId? = none,
) {
  claim succeeds == ((old self).obstacle(job, now) is none)
  claim if fails { identical(self, old self) } else { @done.get(job)?.at == now }
  claim if succeeds { @done.get(job)?.due == (old self).due(job) }
  claim if succeeds and job is :opening(id) { @done[job].day == (old self).opening_day(id) }
  claim if succeeds { @done.keys() == (old @done).keys() + [job] }
  claim differs_only_in_tick(self, old self, job)

  // Work in a studio's handover is that studio's. Any other is its owner's, if that's on shift.
  claim if succeeds and in_handover_of is some(id) { @done[job].by == id }
  claim if succeeds and in_handover_of is none {
    owner = (old self).owner_at(job, max((old self).due(job), now))
    is_working = owner is some(id) and @plan.studios[id].is_on_shift(now)
    @done[job].by == if is_working { owner } else { none }
  }

  // Players never get in before breakfast on launch day, or on the day that they were held to.
  claim if succeeds and job is :opening(id) {
    region = @plan.regions[id]
    first_day = max(@plan.launch_day, @holds.get(id)?.until else 0)
    now + region.offset >= first_day * day_length + region.breakfast
  }

  if @obstacle(job, now) is some(refusal) { fail refusal }
  by = in_handover_of else @worker(job, now)
  var completion = Completion { at: now, due: @due(job), by, stamp }
  if job is :opening(region) { completion.day = @opening_day(region) }
  @done[job] = completion
}

// Outside its handover, a studio gets no credit for what's done while it's off shift.
fn Launch.worker(self, job: JobId, now: Instant) -> StudioId? {
  owner = try @owner_at(job, @needed_at(job, now))
  if @plan.studios[owner].is_on_shift(now) { owner } else { none }
}

// Takes back a job that was ticked off by mistake.
pub fn Launch.reopen(edit self, job: JobId, stamp: Str = "") {
  claim fails
    == (job is :opening(region) and any id, step in @plan.world_steps {
      step.names.has(region) and (old @done).has(:world(id))
    })

  claim if fails { identical(self, old self) } else { not @done.has(job) }
  claim if succeeds {
    @done.keys() == (old @done).keys().filter(other => other != job)
  }

  claim differs_only_in_tick(self, old self, job)

  // It cancels each tick that this device knows of, and no other.
  claim if succeeds {
    every untick: Untick {
      promises.lists(@unticks, job, untick)
        == (promises.lists(old @unticks, job, untick)
          or (untick.stamp == stamp and promises.has_tick(old self, job, untick.tick)))
    }
  }

  if job is :opening(region) and @is_announced(region) { fail Refusal.already_announced }
  made = @ticks_of(job).map(tick => Untick { tick, stamp })
  if not made.is_empty() { @unticks.get_or_insert(job, []).append(made) }
  _ = @spare_ticks.swap_remove(job)
  @done.retain((other, _) => other != job)
}

// A job can't have been done after the clock's time, an opening or a release before it was due, or
// a release before the opening of a region that it names.
spec fn may_be_dated(run: Launch, job: JobId, at: Instant, now: Instant) -> Bool {
  at <= now and match job {
    :opening(region) => run.done[job].due <= at and every id, step in run.plan.world_steps {
      if step.names.has(region) and run.done.get(:world(id)) is some(release) { at <= release.at }
    }
    :local(_, _) => true
    :world(id) => every region in run.plan.world_steps[id].names {
      run.done[job].due <= at and run.done[:opening(region)].at <= at
    }
  }
}

// Gives a finished job the time at which it was really done. `seen` is the tick that the person
// means to correct. To a merge, this is an untick and a new tick, which share a stamp.
pub fn Launch.correct(
  edit self,
  job: JobId,
  seen: Completion,
  at: SavedInstant,
  now: Instant,
  stamp: Str,
) {
  spec earlier = old self
  claim succeeds
    == (earlier.plan.has_job(job)
      and earlier.done.get(job) == seen
      and (at == seen.at or may_be_dated(earlier, job, at, now)))

  claim if fails or at == seen.at {
    identical(self, earlier)
  } else {
    @done.get(job) == Completion { ..seen, at, stamp }
  }

  claim differs_only_in_tick(self, earlier, job)

  // No job is finished or reopened by it, none falls due at another time, and none changes hands.
  claim @done.keys() == earlier.done.keys()
  claim every other: JobId {
    if @plan.has_job(other) {
      @due(other) == earlier.due(other) and every moment: SavedInstant {
        @owner_at(other, moment) == earlier.owner_at(other, moment)
      }
    }
  }

  // It cancels each tick that this device knows of, and no other. Only the new one stands.
  claim if succeeds and at != seen.at {
    not @spare_ticks.has(job) and every untick: Untick {
      promises.lists(@unticks, job, untick)
        == (promises.lists(earlier.unticks, job, untick)
          or (untick.stamp == stamp and promises.has_tick(earlier, job, untick.tick)))
    }
  }

  if not @plan.has_job(job) { fail Refusal.gone }
  if @done.get(job) != seen { fail Refusal.tick_changed }
  if at == seen.at { return }
  if @objection_to(job, at, now) is some(refusal) { fail refusal }
  made = @ticks_of(job).map(tick => Untick { tick, stamp })
  @unticks.get_or_insert(job, []).append(made)
  _ = @spare_ticks.swap_remove(job)
  @done[job] = Completion { ..seen, at, stamp }
}

// Why a finished job can't have been done at a moment.
fn Launch.objection_to(self, job: JobId, at: Instant, now: Instant) -> Refusal? {
  if at > now { return :after_clock }
  if @is_public(job) and at < @due(job) { return :before_due }
  if @awaited_by(job, at).first() is some(region) {
    return :before_opening(@plan.regions[region].name)
  }

  :opening(region) = job else return none
  for id, step in @plan.world_steps {
    if step.names.has(region) and @done.get(:world(id)) is some(release) and release.at < at {
      return :after_release(step.title)
    }
  }

  none
}

fn Launch.is_announced(self, region: Str) -> Bool {
  @plan.world_steps.any((id, step) => step.names.has(region) and @done.has(:world(id)))
}

// Where a hold would move a region: the first later morning that suits it, and that leaves all of
// its unfinished steps still ahead.
pub fn Launch.next_morning(self, id: Str, now: SavedInstant) -> Day {
  spec place = @plan.regions[id]
  spec first_work = @head_start(id) - place.offset
  claim result > @opening_day(id) and place.suits(result) and result * day_length + first_work > now
  claim every sooner in @opening_day(id) + 1..result {
    not place.suits(sooner) or sooner * day_length + first_work <= now
  }

  region = @plan.regions[id]
  last_day_missed = (now + region.offset - @head_start(id)).floor_div(day_length)
  region.first_suitable_day(max(@opening_day(id), last_day_missed) + 1)
}

// The minutes from the start of a region's opening day to its first unfinished job.
fn Launch.head_start(self, region: Str) -> Int {
  claim -7 * day_length <= result <= @plan.regions[region].breakfast
  claim every id, step in @plan.local_steps {
    @done.has(:local(id, region)) or result <= step.days * day_length + step.time
  }

  claim result == @plan.regions[region].breakfast or any id, step in @plan.local_steps {
    not @done.has(:local(id, region)) and result == step.days * day_length + step.time
  }

  var first: Int = @plan.regions[region].breakfast
  for id, step in @plan.local_steps {
    if not @done.has(:local(id, region)) { first = min(first, step.days * day_length + step.time) }
  }

  first
}

spec fn is_in(job: JobId, region: Str) -> Bool {
  match job {
    :opening(id) | :local(_, id) => id == region
    :world(_) => false
  }
}

pub fn turn_after(earlier: [PastHold], region: Str, at: Instant) -> Int {
  earlier.count(past => past.region == region and past.hold.at == at)
}

spec fn differs_only_in_hold(run: Launch, earlier: Launch, region: Str) -> Bool {
  identical(run, Launch {
    ..earlier,
    holds: run.holds,
    past_holds: run.past_holds,
    spare_holds: run.spare_holds,
  })
    and (every past in earlier.past_holds { run.past_holds.has(past) })
    and every other: RegionId {
      other == region or run.holds_on(other) == earlier.holds_on(other)
    }
}

pub fn Launch.hold(edit self, region: Str, reason: Str, now: SavedInstant, stamp: Str = "") {
  spec earlier = old self
  claim succeeds == (earlier.plan.regions.has(region) and not earlier.is_live(region))
  claim if fails {
    identical(self, earlier)
  } else {
    @opening_day(region) == earlier.next_morning(region, now)
  }

  claim if succeeds { @holds.get(region)?.until == @opening_day(region) }
  claim differs_only_in_hold(self, earlier, region)

  // The region's unfinished jobs move by whole days, into the future. Nothing else moves.
  claim every job: JobId {
    if succeeds and @plan.has_job(job) {
      if is_in(job, region) and not @done.has(job) {
        @due(job) > now
          and @due(job) - earlier.due(job)
            == (@opening_day(region) - earlier.opening_day(region)) * day_length
      } else {
        @due(job) == earlier.due(job)
      }
    }
  }

  if not @plan.regions.has(region) { fail Refusal.gone }
  if @is_live(region) { fail Refusal.already_live }
  until = @next_morning(region, now)
  @past_holds += @holds_on(region).map(hold => PastHold { region, hold, lifted_at: none })
  _ = @spare_holds.swap_remove(region)
  @holds[region] = Hold {
    until,
    reason,
    at: now,
    stamp,
    turn: turn_after(@past_holds, region, now),
  }

  prove @plan.regions.has(region) and not @is_live(region)
  prove @plan.regions[region].suits(until) and until >= @plan.launch_day
  prove @opening_day(region) == until
}

// The region gets its first suitable morning that isn't over yet, which `opening_day` works out
// from the time of the lift.
pub fn Launch.lift_hold(edit self, region: Str, now: SavedInstant) {
  claim succeeds == not (old self).is_live(region)
  claim if fails { identical(self, old self) } else { not @holds.has(region) }
  claim if (old self).is_held(region) { @lifted_at(region) == now }
  claim differs_only_in_hold(self, old self, region)
  claim if succeeds {
    every hold in (old self).holds_on(region) {
      @past_holds.any(past => past.region == region and past.hold == hold)
    }
  }

  // The region isn't left due on an unsuitable day, or already four hours late. Nor is it kept
  // waiting past a morning that would do.
  claim if (old self).is_held(region) and @plan.regions.get(region) is some(place) {
    (day, due) = (@opening_day(region), @due(:opening(region)))
    day >= @plan.launch_day
      and place.suits(clock.wall_time(due, place.offset).day)
      and now < due + 4 * 60
      and every sooner in @plan.launch_day..day {
        not place.suits(sooner) or due - (day - sooner) * day_length + 4 * 60 <= now
      }
  }

  // No other region is brought forward.
  claim every job: JobId {
    if @plan.has_job(job) and not is_in(job, region) { @due(job) == (old self).due(job) }
  }

  if @is_live(region) { fail Refusal.already_live }
  if @holds.swap_remove(region) is some(hold) {
    spares = @spare_holds.swap_remove(region) else []
    @past_holds += spares.map(spare => PastHold { region, hold: spare, lifted_at: none })
    @past_holds.push(PastHold { region, hold, lifted_at: now })
  }
}

pub fn Launch.is_held(self, region: Str) -> Bool { @holds.has(region) and not @is_live(region) }

// The regions that make a waiting announcement untrue, since they're to open after it's due.
pub fn Launch.untrue_of(self, job: JobId) -> List<RegionId> {
  claim every region: RegionId {
    result.has(region)
      == (@plan.named_by(job).has(region)
        and not @is_live(region)
        and @due(:opening(region)) > @due(job))
  }

  @plan.named_by(job).filter(region => not @is_live(region) and @due(:opening(region)) > @due(job))
}

// The first moment from now on at which an untrue announcement would be true.
pub fn Launch.true_from(self, job: JobId, now: Instant) -> Instant? {
  spec late = @untrue_of(job)
  claim (result is none) == late.is_empty()
  claim if result is some(moment) {
    moment >= now
      and (every region in late { @due(:opening(region)) <= moment })
      and (moment == now or any region in late { @due(:opening(region)) == moment })
  }

  last_opening = try @untrue_of(job).map(region => @due(:opening(region))).max()
  max(last_opening, now)
}

spec fn differs_only_in_move(run: Launch, earlier: Launch, step: Str) -> Bool {
  identical(run, Launch {
    ..earlier,
    postponed: run.postponed,
    moves: run.moves,
    moves_put_back: run.moves_put_back,
  })
    and every other: StepId {
      other == step
        or (run.postponed.get(other) == earlier.postponed.get(other)
          and run.moves.get(other) == earlier.moves.get(other)
          and run.moves_put_back.get(other) == earlier.moves_put_back.get(other))
    }
}

// The plan keeps the announcement's first time, so a rehearsed hold leaves no mark on it.
pub fn Launch.postpone(edit self, step: Str, now: Instant, stamp: Str = "") {
  claim if (old self).true_from(:world(step), now) is some(moment) {
    @postponed.get(step) == moment
  } else {
    identical(self, old self)
  }

  claim differs_only_in_move(self, old self, step)

  // The announcement isn't left untrue.
  claim every region in @plan.named_by(:world(step)) {
    @is_live(region) or @due(:opening(region)) <= @due(:world(step))
  }

  if @true_from(:world(step), now) is some(moment) {
    @moves[step] = @moves_of(step) + [Postponement { to: moment, stamp }]
    @postponed[step] = moment
  }
}

// Whether an announcement was moved for the sake of a region that's now on time again.
pub fn Launch.can_put_back(self, id: Str) -> Bool {
  step = @plan.world_steps[id]
  is_waiting = @postponed.has(id) and not @done.has(:world(id))
  is_waiting and step.names.all(region => @due(:opening(region)) <= step.at)
}

pub fn Launch.put_back(edit self, step: Str) {
  claim not @postponed.has(step) and differs_only_in_move(self, old self, step)

  // It cancels each move that this device knows of, and no other.
  claim every move: Postponement {
    promises.lists(@moves_put_back, step, move)
      == (promises.lists(old @moves_put_back, step, move)
        or promises.has_move(old self, step, move))
  }

  canceled = @moves_of(step)
  if not canceled.is_empty() { @moves_put_back.get_or_insert(step, []).append(canceled) }
  _ = @moves.swap_remove(step)
  _ = @postponed.swap_remove(step)
}

pub fn Launch.erasure_by(self, revised: Plan) -> Erasure? {
  lost = @done.keys().filter(job => @plan.has_job(job) and not revised.has_job(job))
  if lost.any(job => job.region() is some(id) and not revised.regions.has(id)) { return :region }
  if not lost.is_empty() { return :step }
  is_retitled = @plan.world_steps.any((id, step) => {
    @done.has(:world(id))
      and not step.names.is_empty()
      and revised.world_steps.get(id)?.title != step.title
  })

  if is_retitled { :title } else { none }
}

// A new plan has to keep all finished work, each region that's named, and the names in a finished
// step.
spec fn leaves_history_true(run: Launch, revised: Plan) -> Bool {
  keeps_finished_work(run, revised) and every id, step in revised.world_steps {
    (every region in step.names { revised.regions.has(region) })
      and (not run.done.has(:world(id)) or step.names == run.plan.named_by(:world(id)))
  }
}

// Every edit to the plan comes through here.
pub fn Launch.revise(edit self, take revised: Plan) {
  claim if fails { identical(self, old self) } else { @plan == old revised and @done == old @done }
  claim identical(@holds, old @holds) and identical(@past_holds, old @past_holds)
  claim identical(@handovers, old @handovers)

  // An announcement stays moved, unless this edit removes it or gives it a new time.
  claim every id: StepId {
    is_retimed = @plan.world_steps.get(id)?.at != (old @plan).world_steps.get(id)?.at
    @postponed.get(id) == if is_retimed { none } else { (old @postponed).get(id) }
  }

  claim succeeds == leaves_history_true(old self, old revised)

  if @erasure_by(revised) is some(work) { fail Refusal.erases(work) }

  // Dropping the name quietly would let an announcement go out with the region still in its words.
  if revised.names_a_missing_region() { fail Refusal.still_named }
  if revised.world_steps.any(
    (id, step) => @done.has(:world(id)) and step.names != @plan.named_by(:world(id))
  ) {
    fail Refusal.rewrites_release
  }

  // A time that the producer has just entered overrides an earlier postponement.
  @postponed.retain((id, _) => revised.world_steps.get(id)?.at == @plan.world_steps.get(id)?.at)
  @moves.retain((id, _) => @postponed.has(id))
  @plan = revised
}

// Two copies of a launch as one, under the plan that was chosen for both.
pub fn merged(mine: Launch, theirs: Launch, chosen: Plan) -> Launch {
  // It's refused only if the plan would rewrite finished work, or names a region that it lacks.
  claim succeeds
    == (promises.has_work_of(chosen, mine, theirs)
      and promises.has_work_of(chosen, theirs, mine)
      and not chosen.names_a_missing_region())
  claim if succeeds { identical(result.plan, chosen) }

  // No finished work, hold, lift, move or handover is lost, unless somebody took it back.
  claim if succeeds { promises.has_right_ticks(result.done, mine, theirs, chosen) }
  claim if succeeds { promises.has_right_holds(result.holds, mine, theirs) }
  claim if succeeds {
    promises.has_right_moves(result.postponed, mine, theirs, chosen)
  }

  claim if succeeds {
    promises.keeps_past_holds(result.past_holds, mine)
      and promises.keeps_past_holds(result.past_holds, theirs)
  }

  claim if succeeds {
    promises.keeps_handovers(result.handovers, mine)
      and promises.keeps_handovers(result.handovers, theirs)
  }

  // What either copy took back is remembered, so that no older file brings it back.
  claim if succeeds {
    promises.lists_both(result.unticks, mine.unticks, theirs.unticks)
      and promises.lists_both(result.moves_put_back, mine.moves_put_back, theirs.moves_put_back)
  }

  if merge.conflict(mine, theirs, chosen) is some(conflict) { fail conflict }
  (done, spare_ticks) = merge.all_ticks(mine, theirs, chosen)
  (holds, spare_holds) = merge.all_holds(mine, theirs)
  (postponed, moves) = merge.all_moves(mine, theirs, chosen)

  Launch {
    plan: chosen,
    done,
    holds,
    past_holds: merge.past_holds(mine, theirs),
    postponed,
    handovers: merge.handovers(mine, theirs, chosen),
    spare_ticks,
    spare_holds,
    moves,
    moves_put_back: both.lists(mine.moves_put_back, theirs.moves_put_back),
    unticks: both.lists(mine.unticks, theirs.unticks),
    overruled: merge.overruled(mine, theirs, chosen),
  }
}
