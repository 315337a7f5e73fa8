// Holding a region until a later morning, and lifting that hold.
part of launch

// The holds that stand on a region, with the one that counts first.
pub fn Launch.holds_on(self, region: Str) -> List<Hold> {
  first = @holds.get(region) else return []
  [first] + (@spare_holds.get(region) else [])
}

// Every hold that stands, on any region, spares included.
pub fn Launch.standing_holds(self) -> List<Hold> {
  claim every _, hold in @holds { result.has(hold) }
  claim every _, spares in @spare_holds {
    every hold in spares { result.has(hold) }
  }

  var all = @holds.values()
  for _, spares in @spare_holds { all += spares }
  all
}

// A region's holds as entries for `past_holds`, which runs from old to new. The one that counts
// goes in as the newest, and a lift is recorded on it alone, so that the Log has the lift once.
fn Launch.as_past_holds(self, region: Str, lifted_at: SavedInstant? = none) -> List<PastHold> {
  claim every past in result { past.region == region and @holds_on(region).has(past.hold) }
  claim every hold in @holds_on(region) { result.any(past => past.hold == hold) }

  first = @holds.get(region) else return []
  (@spare_holds.get(region) else []).map(hold => PastHold { region, hold, lifted_at: none })
    + [PastHold { region, hold: first, lifted_at }]
}

// Ends every hold that stands on a region. The caller then replaces or removes the one in `holds`.
fn Launch.end_holds(edit self, region: Str, lifted_at: SavedInstant? = none) {
  @past_holds += @as_past_holds(region, lifted_at: lifted_at)
  _ = @spare_holds.swap_remove(region)
}

// Why a region is held, oldest first, as Needs attention and the Hold form give it.
pub fn Launch.hold_reasons(self, region: Str) -> List<Text> {
  claim every reason: Text {
    result.has(reason)
      == (not reason.is_empty() and @holds_on(region).any(hold => hold.reason == reason))
  }

  claim result.all_distinct(reason => reason)

  given = @as_past_holds(region).sorted_by(past => past.hold.at).map(past => past.hold.reason)
  Set.of(given.filter(reason => not reason.is_empty())).keys()
}

// Every hold on record, with those that still stand last.
pub fn Launch.every_hold(self) -> List<PastHold> {
  @past_holds + @holds.keys().flat_map(region => @as_past_holds(region))
}

pub fn Launch.is_held(self, region: Str) -> Bool { @holds.has(region) and not @is_live(region) }

// When a region's hold was lifted, unless it has been held again since.
fn Launch.lifted_at(self, region: Str) -> Instant? {
  claim if result is some(lift) {
    not @holds.has(region)
      and @past_holds.any(past => past.region == region and past.lifted_at == lift)
  }

  if @holds.has(region) { return none }
  last = try @past_holds.last_where(past => past.region == region and past.lifted_at is not none)
  last.lifted_at
}

// Where a hold would move a region: the first later morning that suits it, and that leaves all of
// its unfinished steps still ahead.
pub fn Launch.next_morning(self, id: Str, now: SavedInstant) -> Day {
  spec place = @plan.regions[id]
  spec first_work = @head_start(id) - place.offset
  claim result > @opening_day(id) and place.suits(result) and result * day_length + first_work > now
  claim every sooner in @opening_day(id) + 1..result {
    not place.suits(sooner) or sooner * day_length + first_work <= now
  }

  region = @plan.regions[id]
  last_day_missed = (now + region.offset - @head_start(id)).floor_div(day_length)
  region.first_suitable_day(max(@opening_day(id), last_day_missed) + 1)
}

// The minutes from the start of a region's opening day to its first unfinished job.
fn Launch.head_start(self, region: Str) -> Int {
  claim -7 * day_length <= result <= @plan.regions[region].breakfast
  claim every id, step in @plan.local_steps {
    @done.has(:local(id, region)) or result <= step.days * day_length + step.time
  }

  claim result == @plan.regions[region].breakfast or any id, step in @plan.local_steps {
    not @done.has(:local(id, region)) and result == step.days * day_length + step.time
  }

  var first: Int = @plan.regions[region].breakfast
  for id, step in @plan.local_steps {
    if not @done.has(:local(id, region)) { first = min(first, step.days * day_length + step.time) }
  }

  first
}

spec fn is_in(job: JobId, region: Str) -> Bool {
  match job {
    :opening(id) | :local(_, id) => id == region
    :world(_) => false
  }
}

pub fn turn_after(earlier: [PastHold], region: Str, at: Instant) -> Int {
  earlier.count(past => past.region == region and past.hold.at == at)
}

spec fn differs_only_in_hold(run: Launch, earlier: Launch, region: Str) -> Bool {
  identical(run, Launch {
    ..earlier,
    holds: run.holds,
    past_holds: run.past_holds,
    spare_holds: run.spare_holds,
  })
    and (every past in earlier.past_holds { run.past_holds.has(past) })
    and every other: RegionId {
      other == region or run.holds_on(other) == earlier.holds_on(other)
    }
}

pub fn Launch.hold(edit self, region: Str, reason: Str, now: SavedInstant, stamp: Str = "") {
  spec earlier = old self
  claim succeeds == (earlier.plan.regions.has(region) and not earlier.is_live(region))
  claim if fails {
    identical(self, earlier)
  } else {
    @opening_day(region) == earlier.next_morning(region, now)
  }

  claim if succeeds { @holds.get(region)?.until == @opening_day(region) }
  claim differs_only_in_hold(self, earlier, region)

  // The region's unfinished jobs move by whole days, into the future. Nothing else moves.
  claim every job: JobId {
    if succeeds and @plan.has_job(job) {
      if is_in(job, region) and not @done.has(job) {
        @due(job) > now
          and @due(job) - earlier.due(job)
            == (@opening_day(region) - earlier.opening_day(region)) * day_length
      } else {
        @due(job) == earlier.due(job)
      }
    }
  }

  if not @plan.regions.has(region) { fail Refusal.gone }
  if @is_live(region) { fail Refusal.already_live }
  until = @next_morning(region, now)
  @end_holds(region)
  @holds[region] = Hold {
    until,
    reason,
    at: now,
    stamp,
    turn: turn_after(@past_holds, region, now),
  }

  prove @plan.regions.has(region) and not @is_live(region)
  prove @plan.regions[region].suits(until) and until >= @plan.launch_day
  prove @opening_day(region) == until
}

// The region gets its first suitable morning that isn't over yet, which `opening_day` works out
// from the time of the lift.
pub fn Launch.lift_hold(edit self, region: Str, now: SavedInstant) {
  claim succeeds == not (old self).is_live(region)
  claim if fails { identical(self, old self) } else { not @holds.has(region) }
  claim if (old self).is_held(region) { @lifted_at(region) == now }
  claim differs_only_in_hold(self, old self, region)
  claim if succeeds {
    every hold in (old self).holds_on(region) {
      @past_holds.any(past => past.region == region and past.hold == hold)
    }
  }

  // The region isn't left due on an unsuitable day, or already four hours late. Nor is it kept
  // waiting past a morning that would do.
  claim if (old self).is_held(region) and @plan.regions.get(region) is some(place) {
    (day, due) = (@opening_day(region), @due(:opening(region)))
    day >= @plan.launch_day
      and place.suits(clock.wall_time(due, place.offset).day)
      and now < due + 4 * 60
      and every sooner in @plan.launch_day..day {
        not place.suits(sooner) or due - (day - sooner) * day_length + 4 * 60 <= now
      }
  }

  // No other region is brought forward.
  claim every job: JobId {
    if @plan.has_job(job) and not is_in(job, region) { @due(job) == (old self).due(job) }
  }

  if @is_live(region) { fail Refusal.already_live }
  if not @holds.has(region) { return }
  @end_holds(region, lifted_at: now)
  _ = @holds.swap_remove(region)
}
