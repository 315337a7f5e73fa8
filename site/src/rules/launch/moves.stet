// Announcements that would be untrue, and moving them to a time when they are true.
part of launch

// The moves that stand for an announcement.
pub fn Launch.moves_of(self, step: Str) -> List<Move> {
  claim every move: Move { result.has(move) == promises.has_move(self, step, move) }

  to = @postponed.get(step) else return []
  @moves.get(step) else [older_saves.only_move(to)]
}

// The regions that make a waiting announcement untrue, since they're to open after it's due.
pub fn Launch.untrue_of(self, job: JobId) -> List<RegionId> {
  claim every region: RegionId {
    result.has(region)
      == (@plan.named_by(job).has(region)
        and not @is_live(region)
        and @due(:opening(region)) > @due(job))
  }

  @plan.named_by(job).filter(region => not @is_live(region) and @due(:opening(region)) > @due(job))
}

// The first moment from now on at which an untrue announcement would be true.
pub fn Launch.true_from(self, job: JobId, now: Instant) -> Instant? {
  spec late = @untrue_of(job)
  claim (result is none) == late.is_empty()
  claim if result is some(moment) {
    moment >= now
      and (every region in late { @due(:opening(region)) <= moment })
      and (moment == now or any region in late { @due(:opening(region)) == moment })
  }

  last_opening = try @untrue_of(job).map(region => @due(:opening(region))).max()
  max(last_opening, now)
}

spec fn differs_only_in_move(run: Launch, earlier: Launch, step: Str) -> Bool {
  identical(run, Launch {
    ..earlier,
    postponed: run.postponed,
    moves: run.moves,
    moves_put_back: run.moves_put_back,
  })
    and every other: StepId {
      other == step
        or (run.postponed.get(other) == earlier.postponed.get(other)
          and run.moves.get(other) == earlier.moves.get(other)
          and run.moves_put_back.get(other) == earlier.moves_put_back.get(other))
    }
}

// The plan keeps the announcement's first time, so a rehearsed hold leaves no mark on it.
pub fn Launch.move(edit self, step: Str, now: Instant, stamp: Str = "") {
  claim if (old self).true_from(:world(step), now) is some(moment) {
    @postponed.get(step) == moment
  } else {
    identical(self, old self)
  }

  claim differs_only_in_move(self, old self, step)

  // The announcement isn't left untrue.
  claim every region in @plan.named_by(:world(step)) {
    @is_live(region) or @due(:opening(region)) <= @due(:world(step))
  }

  if @true_from(:world(step), now) is some(moment) {
    @moves[step] = @moves_of(step) + [Move { to: moment, stamp }]
    @postponed[step] = moment
  }
}

// Whether an announcement was moved for the sake of a region that's now on time again.
pub fn Launch.can_put_back(self, id: Str) -> Bool {
  step = @plan.world_steps[id]
  is_waiting = @postponed.has(id) and not @done.has(:world(id))
  is_waiting and step.names.all(region => @due(:opening(region)) <= step.at)
}

pub fn Launch.put_back(edit self, step: Str) {
  claim not @postponed.has(step) and differs_only_in_move(self, old self, step)

  // It cancels each move that this device knows of, and no other.
  claim every move: Move {
    promises.lists(@moves_put_back, step, move)
      == (promises.lists(old @moves_put_back, step, move)
        or promises.has_move(old self, step, move))
  }

  canceled = @moves_of(step)
  if not canceled.is_empty() { @moves_put_back.get_or_insert(step, []).append(canceled) }
  _ = @moves.swap_remove(step)
  _ = @postponed.swap_remove(step)
}
