import ./fixtures { announced_in_asia, fresh_launch, thursday, utc }
import ./region { Region }

test "local steps follow each region's clock, and worldwide ones don't" {
  run = fresh_launch()
  expect run.due(:opening("japan")) == utc(-1)
  expect run.due(:opening("america")) == utc(14)
  expect run.due(:local("push", "india")) == utc(7)
  expect run.due(:world("trailer")) == utc(15)
}

test "a local step counts its days from its own region's first suitable morning" {
  var run = fresh_launch(), revised = run.plan
  revised.regions["india"].mornings = [6]
  revised.local_steps["smoke"].days = -1
  revised.local_steps["push"].days = 2
  run.revise(revised)
  expect run.due(:local("smoke", "india")) == utc(2 * 24 + 1, 30)
  expect run.due(:local("push", "india")) == utc(5 * 24 + 7)
  expect run.due(:local("smoke", "europe")) == utc(-24 + 6)

  // Friday won't do for Europe, since the smoke test of the day before would be due already.
  expect run.next_morning("europe", utc(6)) == thursday + 4
}

test "an announcement waits for the last of its regions, however late that is" {
  var run = fresh_launch()
  run.finish(:opening("japan"), utc(0))
  expect run.awaited_by(:world("asia"), utc(9)) == ["india"]
  expect run.finish(:world("asia"), utc(9)) fails Refusal.not_live
  run.finish(:opening("india"), utc(9))
  run.finish(:world("asia"), utc(9))
  expect run.done[:world("asia")] == Tick { at: utc(9), due: utc(3), by: 1 }
  expect run.finish(:world("asia"), utc(10)) fails Refusal.already_done
}

test "a clock that's set back can't date an announcement before its regions opened" {
  var run = fresh_launch()
  run.finish(:opening("japan"), utc(9))
  run.finish(:opening("india"), utc(9))
  expect run.finish(:world("asia"), utc(8)) fails Refusal.not_live
}

test "an ordinary step can be done early, but not an opening or an announcement" {
  var run = fresh_launch()
  run.finish(:local("smoke", "america"), utc(0))
  expect run.done[:local("smoke", "america")].by is none
  expect run.finish(:opening("india"), utc(2, 29)) fails Refusal.too_early
  run.finish(:opening("japan"), utc(2, 30))
  run.finish(:opening("india"), utc(2, 30))
  expect run.finish(:world("asia"), utc(2, 59)) fails Refusal.too_early
}

test "a region can't be closed again while a released announcement names it" {
  var run = announced_in_asia()
  expect run.untick(:opening("india")) fails Refusal.already_announced
  run.untick(:world("asia"))
  run.untick(:opening("india"))
  expect not run.is_live("india")
}

test "an edit can't make a released announcement untrue, or drop a region that's live or named" {
  var run = announced_in_asia()
  var wider = run.plan, without_japan = run.plan, without_brazil = run.plan
  wider.world_steps["asia"].names.push("europe")
  _ = without_japan.regions.swap_remove("japan")
  _ = without_brazil.regions.swap_remove("brazil")
  expect run.revise(wider) fails Refusal.rewrites_release
  expect run.revise(without_japan) fails Refusal.erases(:region)
  expect run.revise(without_brazil) fails Refusal.still_named
}

test "a new launch day leaves the steps of live regions where they were" {
  var run = announced_in_asia()
  run.revise(Plan { ..run.plan, launch_day: thursday + 1 })
  expect run.due(:local("push", "india")) == utc(7)
  expect run.due(:opening("europe")) == utc(24 + 7)
}

test "a saved launch with an early announcement can't be read" {
  saved = json.encode(announced_in_asia())
  expect json.try_decode<Launch>(saved) == announced_in_asia()
  forged = saved.replace("\"at\":{utc(2, 30)}", "\"at\":{utc(4)}")
  expect json.try_decode<Launch>(forged) is none
}

test "a hold moves a region's unfinished steps to the next morning, and then past the weekend" {
  var run = fresh_launch()
  run.finish(:local("smoke", "brazil"), utc(10))
  run.hold("brazil", "Payments", utc(10))
  expect run.due(:opening("brazil")) == utc(24 + 11)
  expect run.due(:local("push", "brazil")) == utc(24 + 15, 30)
  expect run.due(:local("smoke", "brazil")) == utc(10)
  expect run.due(:opening("america")) == utc(14)
  run.hold("brazil", "Payments", utc(10))
  expect run.due(:opening("brazil")) == utc(4 * 24 + 11)
  run.lift_hold("brazil", utc(10))
  expect run.due(:opening("brazil")) == utc(11)
}

test "a morning doesn't suit if it's too late for the unfinished preparation" {
  var run = fresh_launch()
  expect run.next_morning("brazil", utc(24 + 9, 59)) == thursday + 1
  expect run.next_morning("brazil", utc(24 + 10)) == thursday + 4
  run.finish(:local("smoke", "brazil"), utc(10))
  expect run.next_morning("brazil", utc(24 + 10)) == thursday + 1
  expect run.next_morning("brazil", utc(700 * 24)) == thursday + 700
  expect run.next_morning("brazil", utc(-700 * 24)) == thursday + 1
}

test "a held region opens on its new morning and no sooner, and then its announcement can go out" {
  var run = fresh_launch()
  run.finish(:opening("europe"), utc(7))
  run.hold("brazil", "", utc(10))
  expect run.finish(:opening("brazil"), utc(24 + 10, 59)) fails Refusal.too_early
  expect run.finish(:world("atlantic"), utc(24 + 11)) fails Refusal.not_live
  expect run.finish(:opening("brazil"), utc(24 + 11)) succeeds
  expect run.finish(:world("atlantic"), utc(24 + 11)) succeeds
}

test "a live region can't be held" {
  var run = announced_in_asia()
  expect run.hold("japan", "", utc(4)) fails Refusal.already_live
}

test "a hold flags just the announcements that name the region and come before its new morning" {
  var run = fresh_launch()
  expect run.untrue_of(:world("trailer")).is_empty()
  run.hold("america", "", utc(0))
  run.hold("india", "", utc(0))
  expect run.untrue_of(:world("trailer")) == ["india", "america"]
  expect run.untrue_of(:world("atlantic")).is_empty()
  expect run.true_from(:world("trailer"), utc(0)) == utc(24 + 14)
  expect run.true_from(:world("trailer"), utc(50)) == utc(50)

  var later = run.plan
  later.world_steps["trailer"].at = utc(24 + 14)
  run.revise(later)
  expect run.untrue_of(:world("trailer")).is_empty()
}

// Brazil and North America are held to Friday, and both of their announcements have been moved.
fn delayed_in_the_west() -> Launch {
  var run = fresh_launch()
  for region in ["brazil", "america"] { run.hold(region, "", utc(0)) }
  for step in ["atlantic", "trailer"] { run.move(step, utc(0)) }
  run
}

test "lifting one hold, and putting back its announcement, leaves the others as they were" {
  var run = delayed_in_the_west()
  run.lift_hold("brazil", utc(0))
  expect not run.is_held("brazil") and run.due(:opening("brazil")) == utc(11)
  expect run.is_held("america") and run.due(:opening("america")) == utc(24 + 14)
  expect run.can_put_back("atlantic") and not run.can_put_back("trailer")
  run.put_back("atlantic")
  expect run.due(:world("atlantic")) == utc(12) and run.due(:world("trailer")) == utc(24 + 14)
}

test "an announcement stays moved through every edit but a new time of its own" {
  var run = delayed_in_the_west(), revised = run.plan
  revised.game = "Renamed"
  revised.world_steps["trailer"].title = "Out now"
  revised.world_steps["atlantic"].at = utc(40)
  run.revise(revised)
  expect run.due(:world("trailer")) == utc(24 + 14) and run.due(:world("atlantic")) == utc(40)
  expect run.is_held("brazil") and run.is_held("america")
}

test "correcting a live region's clock by an hour moves its steps by an hour, and not a day" {
  var run = fresh_launch(), revised = run.plan
  revised.regions["europe"].breakfast = 30
  run.revise(revised)
  run.finish(:opening("europe"), utc(0))
  expect run.due(:local("push", "europe")) == utc(11, 30)
  revised.regions["europe"].offset = 0
  run.revise(revised)
  expect run.due(:local("push", "europe")) == utc(12, 30)
}

test "a region that's live keeps the day that it was to open on, however it's edited" (
  entered: Region,
  corrected: Region,
) {
  var run = fresh_launch()
  run.revise(run.plan.revised(:set_region("europe", entered)))
  day = run.opening_day("europe")
  run.finish(:opening("europe"), utc(10 * 24))
  run.revise(run.plan.revised(:set_region("europe", corrected)))
  expect clock.wall_time(run.due(:local("push", "europe")), corrected.offset).day == day
}

test "a lift can give a later day than its hold did, and only the latest lift counts" {
  var run = fresh_launch()
  run.hold("brazil", "", utc(0))
  run.lift_hold("brazil", utc(24 + 15))
  expect run.due(:opening("brazil")) == utc(4 * 24 + 11)
  run.hold("brazil", "", utc(24 + 16))
  expect run.due(:opening("brazil")) == utc(5 * 24 + 11)
  run.lift_hold("brazil", utc(5 * 24 + 15))
  expect run.due(:opening("brazil")) == utc(6 * 24 + 11)

  // A region that was never held is simply late, and keeps its day.
  run.lift_hold("europe", utc(5 * 24 + 15))
  expect run.due(:opening("europe")) == utc(7)
}

test "a morning that runs past midnight is still its own day's" {
  var run = fresh_launch(), revised = run.plan
  revised.regions["brazil"].breakfast = 23 * 60
  run.revise(revised)
  run.hold("brazil", "", utc(0))

  // It's 02:59 on Saturday there.
  run.lift_hold("brazil", utc(2 * 24 + 5, 59))
  expect run.opening_day("brazil") == thursday + 1
}

test "a launch remembers each tick and move that was taken back, and each hold that has ended" {
  var run = fresh_launch()
  job = JobId.world("scale")
  for stamp in ["first", "second"] {
    run.finish(job, utc(0), stamp: stamp)
    run.untick(job, stamp: "not {stamp}")
    run.hold("brazil", "", utc(0), stamp: stamp)
    run.move("trailer", utc(0), stamp: stamp)
  }

  expect run.ticks_of(job).is_empty()
  expect run.unticks[job].map(untick => "{untick.tick.stamp}, {untick.stamp}")
    == ["first, not first", "second, not second"]
  expect run.holds_on("brazil").map(hold => hold.stamp) == ["second"]
  expect run.past_holds.map(past => past.hold.stamp) == ["first"]

  run.put_back("trailer")
  expect run.moves_of("trailer").is_empty()
  expect run.moves_put_back["trailer"].map(move => move.to) == [utc(24 + 11), utc(4 * 24 + 11)]
}

fn set_time(edit run: Launch, job: JobId, at: Int) {
  seen = copy run.done[job]
  run.correct(job, seen, at, utc(9), "corrected to {at}")
}

test "a correction changes a tick's time, and keeps its studio, its due time and its place" {
  var run = announced_in_asia()
  order = run.done.keys()
  set_time(edit run, :world("asia"), utc(9))
  set_time(edit run, :opening("japan"), utc(8, 30))
  japan = run.done[:opening("japan")]
  expect (japan.at, japan.due) == (utc(8, 30), utc(-1)) and japan.by == 0 and japan.day == thursday
  expect run.done.keys() == order
}

test "a corrected time is from when a public job was due until the clock's" {
  var run = announced_in_asia()
  run.finish(:opening("europe"), utc(8))
  run.finish(:world("scale"), utc(8))
  before = copy run
  for (job, due) in [(JobId.opening("europe"), utc(7)), (JobId.world("asia"), utc(3))] {
    expect set_time(edit run, job, due - 1) fails Refusal.before_due
    expect set_time(edit run, job, utc(9, 1)) fails Refusal.after_clock
  }

  expect set_time(edit run, :world("scale"), utc(9, 1)) fails Refusal.after_clock
  expect run == before
  set_time(edit run, :opening("europe"), utc(7))
  set_time(edit run, :world("scale"), utc(-100))
}

test "no correction dates a release before one of its regions went live" {
  var run = announced_in_asia()
  expect set_time(edit run, :opening("india"), utc(3, 1)) fails Refusal.after_release(
    "Now live in Japan and India"
  )
  set_time(edit run, :world("asia"), utc(5))
  set_time(edit run, :opening("india"), utc(4))
  expect set_time(edit run, :world("asia"), utc(3, 59)) fails Refusal.before_opening("India")
  set_time(edit run, :world("asia"), utc(4))
}

test "the recorded time changes nothing, even if it's ahead of this device's clock" {
  var run = fresh_launch()
  at = each(utc(8), utc(10))
  run.finish(:world("scale"), at)
  before = copy run
  set_time(edit run, :world("scale"), at)
  expect run == before
}

test "a tick can't be corrected once it's taken back, even if it's made again in that minute" {
  var run = fresh_launch()
  job = JobId.world("scale")
  run.finish(job, utc(8), stamp: "first")
  seen = copy run.done[job]
  run.untick(job)
  if each(true, false) { run.finish(job, utc(8), stamp: "second") }
  expect run.correct(job, seen, each(utc(7), utc(8)), utc(9), "late") fails Refusal.tick_changed
}
