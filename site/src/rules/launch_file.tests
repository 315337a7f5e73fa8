import time
import ./clock { hour }
import ./example
import ./fixtures { announced_in_asia, fresh_launch, utc }
import ./region { Region }
import ./session { Rehearsal }

test "a file opens if the forms allow its dates, and any that opens can be worked on" (
  launch_day: clock.SavedDay,
  today: clock.SavedDay,
) {
  var run = Launch(Plan { ..fresh_launch().plan, launch_day })
  now = today * clock.day_length
  file = json.encode(Session { real: run, rehearsal: Rehearsal { run, now } })
  if open(file) is none {
    expect [launch_day, today].any(day => not (2000 <= time.Date.from_day_number(day).year <= 2999))
    return
  }

  run.finish(:local("smoke", "japan"), now)
  run.hold("brazil", "", now + hour)
  run.move("trailer", now)
  expect run.due(:world("trailer")) > now
}

test "a file with a lift at either end of the calendar is turned away" {
  var run = fresh_launch()
  run.revise(run.plan.revised(:set_region("japan", Region {
    ..run.plan.regions["japan"],
    breakfast: 0,
  })))

  run.hold("japan", "", utc(0))
  run.lift_hold("japan", each(0, 2_500_000 * day_length))
  expect open(json.encode(Session { real: run })) is none
}

test "a file is turned away if a hold that a merge could bring back is at the end of the calendar" {
  var first = fresh_launch(), second = fresh_launch()
  first.hold("brazil", "", utc(0), stamp: "a")
  second.hold("brazil", "", utc(0), stamp: "b")
  text = json.encode(Session { real: launch.merged(first, second, first.plan) })
  spare = `"spare_holds":{"brazil":[{"until":`
  expect open(text) is not none
  expect open(text.replace("{spare}20833", "{spare}2500000")) is none
}

// The dates that the forms take, which are in the years 2000 to 2999.
type EnteredDay = Int where 10_957 <= it <= 376_199

test "after any dates that Plan accepts, the file opens, whatever is then marked as not done" (
  edits: [(EnteredDay, u8?); 6],
) {
  var session = Session { real: announced_in_asia() }
  session.real.finish(:world("scale"), utc(3))
  for (day, position) in edits {
    var revised = copy session.real.plan
    if position is some(n) {
      ids = revised.world_steps.keys()
      revised.world_steps[ids[Int(n) % ids.size]].at = day * day_length
    } else if moved_off_calendar(revised, day) is none {
      revised = revised.revised(:set_game("Game", day))
    }

    session.revise(revised)
    for saved in [session, Session { real: Launch(revised) }] {
      expect open(json.encode(saved)) == saved
    }
  }
}

test "launch day can't move so far that a step leaves the calendar" {
  first = example.plan(20_000)
  for day in [10_001, 400_000] { expect moved_off_calendar(first, day) is none }
  for day in [0, 10_000] {
    expect moved_off_calendar(first, day)?.title == "Scale up the servers"
  }

  expect moved_off_calendar(first, 400_001)?.title == "Lift the review embargo"
}
