// A plan and what has happened to it so far. Only this file can change either, so the claim on
// Launch holds whatever the page does.
import json { Json }
import ./clock { Day, Instant, SavedInstant }
import ./plan { JobId, Plan, RegionId }
import ./studio { StudioId }

// A finished job keeps the moment that it was due, so that later changes don't rewrite the past.
pub data Completion { at: SavedInstant, due: SavedInstant, by: StudioId? }

pub type Launch { pub readonly plan: Plan, pub readonly done: Map<JobId, Completion> = Map() }
  // No announcement was released before every region that it names had gone live.
  claim every id, step in @plan.world_steps {
    if @done.get(:world(id)) is some(release) {
      every region in step.names {
        @done.get(:opening(region)) is some(opening) and opening.at <= release.at
      }
    }
  }

pub Launch is Json

pub type Refusal =
  | gone
  | already_done
  | too_early
  | not_live
  | already_live
  | already_announced
  | still_named
  | rewrites_release

pub fn Launch.new(take first_plan: Plan) -> Launch { Launch { plan: first_plan } }

pub fn Launch.is_live(self, region: Str) -> Bool { @done.has(:opening(region)) }

// The day on the region's own calendar that its local steps count from.
pub fn Launch.opening_day(self, id: Str) -> Day {
  region = @plan.regions[id]
  if @done.get(:opening(id)) is some(opening) {
    return clock.wall_time(opening.due, region.offset).day
  }

  region.first_suitable_day(@plan.launch_day)
}

pub fn Launch.due(self, job: JobId) -> Instant {
  if @done.get(job) is some(completion) { return completion.due }
  match job {
    :opening(region) => @plan.regions[region].breakfast_on(@opening_day(region))
    :local(id, region) => {
      step = @plan.local_steps[id]
      clock.instant_at(@opening_day(region) + step.days, step.time, @plan.regions[region].offset)
    }
    :world(id) => @plan.world_steps[id].at
  }
}

// The moment at which a job needs somebody: when it falls due, or now if it's already waiting.
pub fn Launch.needed_at(self, job: JobId, now: Instant) -> Instant { max(@due(job), now) }

pub fn Launch.owner_at(self, job: JobId, moment: Instant) -> StudioId? {
  studio.choose_owner(@plan.studios, @plan.skill_for(job), moment, none)
}

// The regions that an announcement names, and that aren't live yet.
pub fn Launch.awaited_by(self, job: JobId, now: Instant) -> List<RegionId> {
  @plan.named_by(job).filter(region => not @was_live_at(region, now))
}

fn Launch.was_live_at(self, region: Str, moment: Instant) -> Bool {
  @done.get(:opening(region)) is some(opening) and opening.at <= moment
}

// Why a job can't be finished now. Ordinary steps may be done early, but players would notice an
// early opening or announcement.
pub fn Launch.obstacle(self, job: JobId, now: Instant) -> Refusal? {
  if not @plan.has_job(job) { return :gone }
  if @done.has(job) { return :already_done }
  if not @awaited_by(job, now).is_empty() { return :not_live }
  is_public = job is :opening(_) or not @plan.named_by(job).is_empty()
  if is_public and now < @due(job) { return :too_early }
  none
}

// Ticks off a step, opens a region or releases an announcement.
pub fn Launch.finish(edit self, job: JobId, now: SavedInstant) {
  claim succeeds == ((old self).obstacle(job, now) is none)
  claim if fails { identical(self, old self) } else { @done.get(job)?.at == now }

  if @obstacle(job, now) is some(refusal) { fail refusal }
  completion = Completion { at: now, due: @due(job), by: @worker(job, now) }
  @done[job] = completion
}

// A studio gets no credit for what's done while it's off shift.
fn Launch.worker(self, job: JobId, now: Instant) -> StudioId? {
  owner = try @owner_at(job, @needed_at(job, now))
  if @plan.studios[owner].is_on_shift(now) { owner } else { none }
}

// Takes back a job that was ticked off by mistake.
pub fn Launch.reopen(edit self, job: JobId) {
  if job is :opening(region) and @is_announced(region) { fail Refusal.already_announced }
  _ = @done.swap_remove(job)
}

fn Launch.is_announced(self, region: Str) -> Bool {
  @plan.world_steps.any((id, step) => step.names.has(region) and @done.has(:world(id)))
}

// Every edit to the plan comes through here.
pub fn Launch.revise(edit self, take revised: Plan) {
  if @plan.regions.any((id, _) => @is_live(id) and not revised.regions.has(id)) {
    fail Refusal.already_live
  }

  // Dropping the name quietly would let an announcement go out with the region still in its words.
  if revised.names_a_missing_region() { fail Refusal.still_named }
  if revised.world_steps.any(
    (id, step) => @done.has(:world(id)) and step.names != @plan.named_by(:world(id))
  ) {
    fail Refusal.rewrites_release
  }

  @plan = revised
}
