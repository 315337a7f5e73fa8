import ./clock { ClockTime, Offset }
import ./fixtures { fresh_launch, helsinki, montreal, seoul, utc }
import ./handover { Handover, Pass }

test "the checklist mixes local and worldwide steps, in the order that they happen" {
  first_five = checklist(fresh_launch(), utc(-9))[..5].map(job => job.id)
  expect first_five == [
    :local("smoke", "japan"), :world("scale"), :opening("japan"), :local("crashes", "japan"),
    :local("smoke", "india"),
  ]
}

test "an opening needs its own region's skill" {
  var run = fresh_launch(), revised = run.plan
  for region in ["japan", "europe"] { revised.regions[region].skill = "Press" }
  run.revise(revised)
  expect ["japan", "india", "europe"].map(region => job_at(run, :opening(region), utc(-9)).standing)
    == [:uncovered, :owned(seoul), :owned(helsinki)]
}

test "a job that outlasts a shift says who left it, until that studio hands it over" {
  var run = fresh_launch()
  id = JobId.local("crashes", "india")
  expect dropped_by(run, job_at(run, id, utc(7, 59)), utc(7, 59)) is none
  expect dropped_by(run, job_at(run, id, utc(8)), utc(8)) == seoul

  passes = Map.of([id], job => (job, Pass { to: helsinki, note: "" }))
  run.hand_over(Handover { from: seoul, at: utc(7), shift_end: utc(8), message: "", passes })
  expect dropped_by(run, job_at(run, id, utc(8)), utc(8)) is none
  expect dropped_by(run, job_at(run, id, utc(16)), utc(16)) == helsinki
}

test "a job that was uncovered for a while is still marked when a later shift leaves it" {
  var run = fresh_launch()
  press = JobId.world("numbers")
  expect dropped_by(run, job_at(run, press, utc(24 + 15)), utc(24 + 15)) is none
  expect dropped_by(run, job_at(run, press, utc(24 + 16)), utc(24 + 16)) == helsinki

  id = JobId.world("festival")
  passes = Map.of([id], job => (job, Pass { to: none, note: "" }))
  run.hand_over(Handover {
    from: montreal,
    at: utc(21),
    shift_end: utc(21, 30),
    message: "",
    passes,
  })

  expect [22, 24 + 8, 24 + 16].map(hour => dropped_by(run, job_at(run, id, utc(hour)), utc(hour)))
    == [none, seoul, helsinki]
}

type Pause = Int where 0 <= it <= 900

type Move =
  | wait(Pause)
  | finish(u8)
  | finish_all
  | untick(u8)
  | hold(u8)
  | lift(u8)
  | pass(u8, StudioId, StudioId)
  | move_shift(StudioId, Offset, ClockTime)

fn play(edit run: Launch, edit now: Instant, move: Move) {
  (ids, regions) = (run.plan.job_ids(), run.plan.regions.keys())
  match move {
    :wait(minutes) => now += minutes
    :finish(n) => run.finish(ids[Int(n) % ids.size], now)
    :finish_all => for id in ids {
      if run.obstacle(id, now) is none { run.finish(id, now) }
    }
    :untick(n) => run.untick(ids[Int(n) % ids.size])
    :hold(n) => run.hold(regions[Int(n) % regions.size], "", now)
    :lift(n) => run.lift_hold(regions[Int(n) % regions.size], now)
    :pass(n, from, to) => {
      passes = Map.of([ids[Int(n) % ids.size]], id => (id, Pass { to, note: "" }))
      shift_end = run.plan.studios[from].latest_shift(now).end
      run.hand_over(Handover { from, at: now, shift_end, message: "", passes })
    }
    :move_shift(id, offset, starts) => {
      var revised = run.plan
      revised.studios[id].offset = offset
      if starts != revised.studios[id].ends { revised.studios[id].starts = starts }
      run.revise(revised)
    }
  }
}

// This reads the studio's wall clock, and shares no code with the rule that it checks.
fn could_do(team: studio.Studio, skill: Str, moment: Instant) -> Bool {
  time = (moment + team.offset) % 1440
  is_in = if team.starts < team.ends {
    team.starts <= time < team.ends
  } else {
    not (team.ends <= time < team.starts)
  }

  is_in and team.skills.has(skill)
}

test "whatever happens, each job is listed once with a fit owner, and nothing untrue is released" (
  moves: List<Move>,
) {
  var run = fresh_launch(), now = utc(2)
  for move in moves {
    // A refused move is part of the test too.
    play(edit run, edit now, move) catch _ {}
  }

  jobs = checklist(run, now)
  expect jobs.size == 27 and Set.of(jobs.map(job => job.id)).size == 27
  for job in jobs {
    (skill, moment) = (run.plan.skill_for(job.id), max(job.due, now))
    match job.standing {
      :owned(id) => expect could_do(run.plan.studios[id], skill, moment)
      :uncovered => expect not run.plan.studios.any(team => could_do(team, skill, moment))
      :done(release) => for region in run.plan.named_by(job.id) {
        expect run.done[:opening(region)].at <= release.at
      }
    }
  }
}

test "a handover counts for its own studio and shift, even if the shift's hours are then edited" {
  var run = fresh_launch()
  for (at, shift_end) in [(utc(7, 20), utc(8)), (utc(23), utc(24 + 8))] {
    run.hand_over(Handover { from: seoul, at, shift_end, message: "", passes: Map() })
  }

  expect [utc(7, 59), utc(8), utc(24 + 7, 59), utc(24 + 8)].map(
    now => handed_over_last_shift(run, seoul, now)
  ) == [false, true, true, false]
  expect not handed_over_last_shift(run, montreal, utc(8))

  // Seoul now goes home at 07:45, 08:15 or 09:00 in UTC.
  for (ends, is_in_last_hour) in [(16 * 60 + 45, true), (17 * 60 + 15, true), (18 * 60, false)] {
    var revised = run.plan
    revised.studios[seoul].ends = ends
    run.revise(revised)
    expect handed_over_last_shift(run, seoul, utc(10)) == is_in_last_hour
  }
}
