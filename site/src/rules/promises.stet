// What a merge promises, in the words of README.md. The claims on `launch.merged` and its parts use
// these, and no code does.
import ./clock { SavedInstant }
import ./handover { Handover }
import ./launch { Hold, Launch, Move, PastHold, Tick, Untick }
import ./older_saves
import ./plan { JobId, Plan, RegionId, StepId }

pub spec fn has_tick(run: Launch, job: JobId, tick: Tick) -> Bool {
  run.done.get(job) == tick or (run.spare_ticks.get(job) is some(spares) and spares.has(tick))
}

pub spec fn lists<K: Key, T: Equal>(by_key: Map<K, List<T>>, key: read K, item: T) -> Bool {
  by_key.get(key) is some(listed) and listed.has(item)
}

pub spec fn lists_both<K: Key, T: Equal>(
  all: Map<K, List<T>>,
  one: Map<K, List<T>>,
  other: Map<K, List<T>>,
) -> Bool {
  every key: K {
    every item: T {
      lists(all, key, item) == (lists(one, key, item) or lists(other, key, item))
    }
  }
}

// Either copy has this untick, and no earlier merge overruled it.
pub spec fn is_in_force(one: Launch, other: Launch, job: JobId, untick: Untick) -> Bool {
  (lists(one.unticks, job, untick) or lists(other.unticks, job, untick))
    and not lists(one.overruled, job, untick)
    and not lists(other.overruled, job, untick)
}

// Somebody marked this very tick as not done.
pub spec fn is_taken_back(one: Launch, other: Launch, job: JobId, tick: Tick) -> Bool {
  any untick: Untick { untick.tick == tick and is_in_force(one, other, job, untick) }
}

// One copy has a tick that nobody took back. If its step was removed, it can't become a release.
pub spec fn brings_tick(chosen: Plan, run: Launch, other: Launch, job: JobId, tick: Tick) -> Bool {
  has_tick(run, job, tick)
    and not is_taken_back(run, other, job, tick)
    and (run.plan.has_job(job) or chosen.named_by(job).is_empty())
}

// A plan has a job, naming the same regions, and with the same title if it's an announcement.
pub spec fn has_as_finished(chosen: Plan, entered: Plan, job: JobId) -> Bool {
  chosen.has_job(job)
    and if job is :world(id) {
      (step, kept) = (entered.world_steps[id], chosen.world_steps[id])
      (every region in step.names { kept.names.has(region) })
        and (every region in kept.names { step.names.has(region) })
        and (step.names.is_empty() or kept.title == step.title)
    }
}

// A plan has all of one copy's finished work that nobody took back.
pub spec fn has_work_of(chosen: Plan, run: Launch, other: Launch) -> Bool {
  every job, _ in run.done {
    every tick: Tick {
      if has_tick(run, job, tick)
          and run.plan.has_job(job)
          and not is_taken_back(run, other, job, tick) {
        has_as_finished(chosen, run.plan, job)
      }
    }
  }
}

pub spec fn is_ticked(chosen: Plan, one: Launch, other: Launch, job: JobId, tick: Tick) -> Bool {
  brings_tick(chosen, one, other, job, tick) or brings_tick(chosen, other, one, job, tick)
}

// Either copy has this opening, and a release that stands names its region.
pub spec fn is_announced_opening(
  chosen: Plan,
  one: Launch,
  other: Launch,
  job: JobId,
  tick: Tick,
) -> Bool {
  (has_tick(one, job, tick) or has_tick(other, job, tick))
    and job is :opening(region)
    and any id, step in chosen.world_steps {
      step.names.has(region)
        and any release: Tick { is_ticked(chosen, one, other, :world(id), release) }
    }
}

// Each job that either copy finished is finished then or earlier, unless that tick was taken back.
// No tick is made up, and none that was taken back returns, but for an announced opening.
pub spec fn has_right_ticks(
  done: Map<JobId, Tick>,
  one: Launch,
  other: Launch,
  chosen: Plan,
) -> Bool {
  (every job: JobId {
    every tick: Tick {
      if is_ticked(chosen, one, other, job, tick) {
        done.get(job) is some(first) and first.at <= tick.at
      }
    }
  })
    and every job, tick in done {
      is_ticked(chosen, one, other, job, tick)
        or is_announced_opening(chosen, one, other, job, tick)
    }
}

// A hold stands in this copy. An older save's goes by the stamp that a merge gives it.
pub spec fn has_hold(run: Launch, region: Str, hold: Hold) -> Bool {
  run.holds.get(region) is some(longest)
    and (older_saves.stamped(longest, region, run.past_holds) == hold
      or (run.spare_holds.get(region) is some(spares)
        and any spare in spares { older_saves.stamped(spare, region, run.past_holds) == hold }))
}

pub spec fn past_hold(run: Launch, position: Int) -> PastHold {
  past = run.past_holds[position]
  PastHold { ..past, hold: older_saves.stamped(past.hold, past.region, run.past_holds[..position]) }
}

// A hold was lifted in this copy, or replaced by a later one.
spec fn has_ended(run: Launch, region: Str, hold: Hold) -> Bool {
  any position in 0..run.past_holds.size {
    past_hold(run, position).region == region and past_hold(run, position).hold == hold
  }
}

pub spec fn stands_after(one: Launch, other: Launch, region: Str, hold: Hold) -> Bool {
  (has_hold(one, region, hold) or has_hold(other, region, hold))
    and not has_ended(one, region, hold)
    and not has_ended(other, region, hold)
}

// A region is held exactly if a hold of either copy's has ended in neither, and by the longest.
pub spec fn has_right_holds(holds: Map<RegionId, Hold>, one: Launch, other: Launch) -> Bool {
  (every region, hold in holds { stands_after(one, other, region, hold) })
    and every region: RegionId {
      every hold: Hold {
        if stands_after(one, other, region, hold) {
          holds.get(region) is some(longest) and longest.until >= hold.until
        }
      }
    }
}

// Each of one copy's past holds is on record, and so is each lift.
pub spec fn keeps_past_holds(record: [PastHold], run: Launch) -> Bool {
  every position in 0..run.past_holds.size {
    past = past_hold(run, position)
    any kept in record {
      kept.region == past.region
        and kept.hold == past.hold
        and (past.lifted_at is none or kept.lifted_at == past.lifted_at)
    }
  }
}

// An older save has only the time of its last move.
pub spec fn has_move(run: Launch, step: Str, move: Move) -> Bool {
  run.postponed.get(step) is some(to)
    and if run.moves.get(step) is some(moves) {
      moves.has(move)
    } else {
      move.to == to and move.stamp == ""
    }
}

// One copy's move stands unless it was put back, or the plan changes the time that it had entered.
spec fn keeps_move(chosen: Plan, run: Launch, other: Launch, step: Str, move: Move) -> Bool {
  has_move(run, step, move)
    and chosen.world_steps.get(step)?.at == run.plan.world_steps.get(step)?.at
    and not lists(run.moves_put_back, step, move)
    and not lists(other.moves_put_back, step, move)
}

pub spec fn is_moved(chosen: Plan, one: Launch, other: Launch, step: Str, move: Move) -> Bool {
  keeps_move(chosen, one, other, step, move) or keeps_move(chosen, other, one, step, move)
}

// An announcement is moved exactly if a move stands, and to the latest of their times.
pub spec fn has_right_moves(
  postponed: Map<StepId, SavedInstant>,
  one: Launch,
  other: Launch,
  chosen: Plan,
) -> Bool {
  (every step, to in postponed {
    any move: Move { move.to == to and is_moved(chosen, one, other, step, move) }
  })
    and every step: StepId {
      every move: Move {
        if is_moved(chosen, one, other, step, move) {
          postponed.get(step) is some(to) and to >= move.to
        }
      }
    }
}

pub spec fn has_all_of(kept: Handover, record: Handover) -> Bool {
  kept.from == record.from
    and kept.at == record.at
    and kept.shift_end == record.shift_end
    and kept.message == record.message
    and kept.passes == record.passes
    and every reader in record.read_by { kept.read_by.has(reader) }
}

// Each of one copy's handovers is on record, and stays read by whoever had read it.
pub spec fn keeps_handovers(records: [Handover], run: Launch) -> Bool {
  every record in run.handovers {
    any kept in records { has_all_of(kept, record) }
  }
}
