import ./briefing
import ./fixtures { announced_in_asia, fresh_launch, seoul, utc }

test "a rehearsal changes the real launch's plan, and none of its progress" {
  var session = Session { real: fresh_launch() }
  session.rehearse(0)
  expect session.rehearsal?.now == utc(-3)
  session.current().finish(:world("scale"), utc(-3))
  session.revise(Plan { ..session.real.plan, game: "Renamed" })
  expect session.current().done.size == 1 and session.current().plan.game == "Renamed"
  expect session.real.done.is_empty() and session.real.plan.game == "Renamed"
}

test "a rehearsal carries on from what has really happened, and can't edit that away" {
  var session = Session { real: announced_in_asia() }
  session.rehearse(0)
  expect session.rehearsal?.now == utc(3)
  session.current().untick(:world("asia"))
  var wider = copy session.real.plan
  wider.world_steps["asia"].names.push("europe")
  expect session.revise(wider) fails launch.Refusal.rewrites_release
}

test "the next event is a job, a change of shift or the call to a handover" {
  for (now, next) in [
    (utc(2), utc(2, 30)), (utc(20), utc(20, 30)), (utc(20, 30), utc(21, 30)),
    (utc(21, 30), utc(22)),
  ] {
    expect Rehearsal { run: fresh_launch(), now }.next_event() == next
  }
}

test "a rehearsal doesn't go back to before a real handover" {
  var session = Session { real: announced_in_asia() }
  passes = briefing.passes(session.real, seoul, utc(8), utc(7, 30), Map())
  session.real.hand_over(handover.Handover {
    from: seoul,
    at: utc(7, 30),
    shift_end: utc(8),
    message: "",
    passes,
  })

  session.rehearse(utc(9))
  expect session.rehearsal?.now == utc(7, 30)
}

// Each launch has one step of its own finished: the real one, and the rehearsal if there is one.
fn with_ticks(real_step: Str, rehearsed_step: Str?, now: Instant) -> Session {
  var real = fresh_launch(), run = fresh_launch()
  real.finish(:world(real_step), now)
  run.finish(:world(rehearsed_step else return Session { real }), now)
  Session { real, rehearsal: Rehearsal { run, now } }
}

fn finished_in(run: Launch) -> List<Text> {
  run.plan.world_steps.keys().filter(step => run.done.has(:world(step)))
}

test "the real launches always merge, and rehearsals only with each other, at the later clock" {
  (i_rehearse, file_rehearses) = (each(true, false), each(true, false))
  mine = with_ticks("scale", if i_rehearse { "festival" } else { none }, utc(1))
  file = with_ticks("embargo", if file_rehearses { "numbers" } else { none }, utc(2))
  chosen = Plan { ..mine.real.plan, game: "Renamed" }
  after = mine.merged(file, chosen)
  expect finished_in(after.real) == ["scale", "embargo"] and after.current().plan == chosen
  if not i_rehearse {
    expect after.rehearsal is none
  } else if file_rehearses {
    expect finished_in(after.current()) == ["festival", "numbers"]
      and after.rehearsal?.now == utc(2)
  } else {
    expect finished_in(after.current()) == ["festival"] and after.rehearsal?.now == utc(1)
  }
}

test "a rehearsed tick keeps its step in the plan, unless its rehearsal is ignored" {
  (rehearsing, real) = (with_ticks("scale", "festival", utc(1)), with_ticks("scale", none, utc(1)))
  chosen = real.real.plan.revised(:remove_world_step("festival"))
  expect real.merged(rehearsing, chosen) succeeds
  expect rehearsing.merged(real, chosen) fails Clash { is_rehearsed: true, .. }
}
