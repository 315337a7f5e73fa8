// Two copies of a launch as one. merge.stet works out each field.
part of launch

// Two copies of a launch as one, under the plan that was chosen for both.
pub fn merged(mine: Launch, theirs: Launch, chosen: Plan) -> Launch {
  // It's refused only if the plan would rewrite finished work, or names a region that it lacks.
  claim succeeds
    == (promises.has_work_of(chosen, mine, theirs)
      and promises.has_work_of(chosen, theirs, mine)
      and not chosen.names_a_missing_region())
  claim if succeeds { identical(result.plan, chosen) }

  // No finished work, hold, lift, move or handover is lost, unless somebody took it back.
  claim if succeeds { promises.has_right_ticks(result.done, mine, theirs, chosen) }
  claim if succeeds { promises.has_right_holds(result.holds, mine, theirs) }
  claim if succeeds {
    promises.has_right_moves(result.postponed, mine, theirs, chosen)
  }

  claim if succeeds {
    promises.keeps_past_holds(result.past_holds, mine)
      and promises.keeps_past_holds(result.past_holds, theirs)
  }

  claim if succeeds {
    promises.keeps_handovers(result.handovers, mine)
      and promises.keeps_handovers(result.handovers, theirs)
  }

  // What either copy took back is remembered, so that no older file brings it back.
  claim if succeeds {
    promises.lists_both(result.unticks, mine.unticks, theirs.unticks)
      and promises.lists_both(result.moves_put_back, mine.moves_put_back, theirs.moves_put_back)
  }

  if merge.conflict(mine, theirs, chosen) is some(conflict) { fail conflict }
  (done, spare_ticks) = merge.all_ticks(mine, theirs, chosen)
  (holds, spare_holds) = merge.all_holds(mine, theirs)
  (postponed, moves) = merge.all_moves(mine, theirs, chosen)

  Launch {
    plan: chosen,
    done,
    holds,
    past_holds: merge.past_holds(mine, theirs),
    postponed,
    handovers: merge.handovers(mine, theirs, chosen),
    spare_ticks,
    spare_holds,
    moves,
    moves_put_back: both.lists(mine.moves_put_back, theirs.moves_put_back),
    unticks: both.lists(mine.unticks, theirs.unticks),
    overruled: merge.overruled(mine, theirs, chosen),
  }
}
