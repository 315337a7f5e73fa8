import json
import ./fixtures {
  announced_in_asia, corrected, fresh_launch, helsinki, montreal, seoul, thursday, utc,
}
import ./handover { Pass }
import ./journal

const embargo = JobId.world("embargo")
const brazil = JobId.opening("brazil")
const atlantic = JobId.world("atlantic")

// Merges under the first copy's plan, and checks that it's the same from the other side.
fn swapped(mine: Launch, theirs: Launch) -> Launch {
  run = launch.merged(mine, theirs, mine.plan)
  expect json.encode(launch.merged(theirs, mine, mine.plan)) == json.encode(run)
  run
}

fn log(run: Launch) -> List<Text> { journal.entries(run).reversed().map(entry => entry.headline) }

fn ticked(job: JobId, at: Int, stamp: Str) -> Launch {
  var run = fresh_launch()
  run.finish(job, at, stamp: stamp)
  run
}

fn unticked(take run: Launch, job: JobId, stamp: Str) -> Launch {
  run.untick(job, stamp: stamp)
  run
}

test "a step that's finished in both keeps the earlier tick, and is in the Log once" {
  run = swapped(ticked(embargo, utc(8), "a"), ticked(embargo, utc(7), "b"))
  expect run.done[embargo].at == utc(7) and log(run) == ["Finished “Lift the review embargo”"]
}

test "an untick cancels just the ticks that its device knew of, even in the same minute" {
  later = each(utc(7), utc(8))
  (mine, theirs) = (ticked(embargo, utc(7), "a"), ticked(embargo, later, "b"))
  knowing = swapped(mine, theirs)
  expect swapped(unticked(mine, embargo, "u"), knowing).done[embargo] == theirs.done[embargo]

  var taken_back = unticked(knowing, embargo, "u")
  for older in [mine, theirs, knowing] { expect swapped(taken_back, older).done.is_empty() }
  taken_back.finish(embargo, utc(7), stamp: "c")
  expect swapped(taken_back, unticked(knowing, embargo, "v")).done[embargo].stamp == "c"
}

test "a correction cancels each tick that its device knew of, and no older file brings one back" {
  (mine, theirs) = (ticked(embargo, utc(7), "a"), ticked(embargo, utc(8), "b"))
  knowing = swapped(mine, theirs)
  later = corrected(knowing, embargo, utc(9), "c")
  back_again = corrected(later, embargo, utc(7), "d")
  for older in [mine, theirs, knowing] { expect swapped(later, older).done == later.done }
  for older in [mine, theirs, later] { expect swapped(back_again, older).done == back_again.done }
  expect log(swapped(later, knowing)) == ["Finished “Lift the review embargo”"]
  expect swapped(corrected(mine, embargo, utc(9), "c"), theirs).done == theirs.done
}

test "the earlier of two corrections counts, and either outlasts an untick that never knew of it" {
  run = ticked(embargo, utc(7), "a")
  (early, late) = (corrected(run, embargo, utc(8), "c"), corrected(run, embargo, utc(9), "b"))
  expect swapped(early, late).done == early.done
  expect swapped(late, unticked(run, embargo, "u")).done == late.done
  expect swapped(late, unticked(late, embargo, "u")).done.is_empty()
}

test "an opening keeps its time if it was changed to after a release that its device didn't know" {
  (_, released) = at_odds_over_brazil()
  unaware = ticked(brazil, utc(12), "opened")
  expect swapped(corrected(unaware, brazil, utc(11), "c"), released).done[brazil].at == utc(11)
  run = swapped(corrected(unaware, brazil, utc(13), "c"), released)
  expect run.done[brazil].at == utc(12)

  // With the release put right too, the correction can be made again.
  mended = corrected(corrected(run, atlantic, utc(14), "d"), brazil, utc(13), "e")
  for older in [run, released] { expect swapped(mended, older).done == mended.done }
}

// One copy has taken back Brazil's opening, and the other has announced it.
fn at_odds_over_brazil() -> (Launch, Launch) {
  var run = ticked(brazil, utc(12), "opened")
  run.finish(:opening("europe"), utc(12))
  closed = unticked(run, brazil, "closed")
  run.finish(atlantic, utc(12), stamp: "released")
  (closed, run)
}

test "an opening that a release needs stays, even if it was taken back and made again later" {
  (closed, released) = at_odds_over_brazil()
  var mine = closed
  if each(true, false) { mine.finish(brazil, utc(13), stamp: "again") }
  run = swapped(mine, released)
  expect run.done[brazil].at == utc(12)
  expect log(run)
    == ["Brazil went live", "Europe went live", "Released “Europe and Brazil, come and play”"]
}

test "an opening that stayed outlasts its release, until somebody takes it back again" {
  (closed, released) = at_odds_over_brazil()
  run = swapped(closed, released)
  expect swapped(unticked(run, atlantic, "u"), closed).is_live("brazil")

  // This device never heard that the opening had to stay.
  withdrawn = unticked(unticked(released, atlantic, "u"), brazil, "v")
  expect swapped(run, withdrawn).done.keys() == [:opening("europe")]
}

test "a plan is refused if it would rewrite finished work, unless that was taken back" {
  var released = announced_in_asia()
  released.finish(embargo, utc(7))
  asia = released.plan.world_steps["asia"]
  (revision, refusal) = each(
    (
      plan.Revision.remove_world_step("embargo"),
      Conflict.drops_finished("Lift the review embargo"),
    ),
    (
      :set_world_step("asia", plan.WorldStep { ..asia, title: "New" }),
      :retitles_release(asia.title),
    ),
    (
      :set_world_step("asia", plan.WorldStep { ..asia, names: ["japan"] }),
      :changes_regions(asia.title),
    ),
  )
  chosen = released.plan.revised(revision)
  expect conflict(released, Launch(chosen), chosen) == refusal
  expect conflict(Launch(chosen), released, chosen) == refusal

  var reworked = unticked(unticked(released, embargo, "u"), :world("asia"), "v")
  reworked.revise(chosen)
  expect swapped(reworked, released).done.keys() == [:opening("japan"), :opening("india")]
}

test "a plan is refused if it names a region that it lacks, but not for the order of its names" {
  released = announced_in_asia()
  expect conflict(released, released, released.plan.revised(:remove_region("brazil")))
    == :names_missing_region("Europe and Brazil, come and play")
  var reordered = copy released.plan
  reordered.world_steps["asia"].names.reverse()
  expect conflict(released, released, reordered) is none
}

fn held(take run: Launch, at: Int, stamp: Str) -> Launch {
  run.hold("brazil", "", at, stamp: stamp)
  run
}

fn lifted(take run: Launch, at: Int) -> Launch {
  run.lift_hold("brazil", at)
  run
}

const hold_line = "Held Brazil"
const lift_line = "Lifted the hold on Brazil"

test "of two holds the one to the later day counts, and the other outlasts a lift that missed it" {
  (to_friday, to_monday) = (held(fresh_launch(), utc(9), "a"), held(fresh_launch(), utc(40), "b"))
  run = swapped(to_friday, to_monday)
  expect run.opening_day("brazil") == thursday + 4 and log(run) == [hold_line, hold_line]
  expect swapped(run, lifted(to_monday, utc(41))).holds["brazil"] == to_friday.holds["brazil"]
  for older in [to_friday, to_monday, run] {
    after = swapped(lifted(run, utc(41)), older)
    expect not after.is_held("brazil") and log(after) == [hold_line, hold_line, lift_line]
  }
}

test "of two lifts the later counts, and their hold is in the Log once" {
  run = held(fresh_launch(), utc(9), "a")
  twice = swapped(lifted(run, utc(15)), lifted(run, utc(9)))
  expect twice.opening_day("brazil") == thursday + 1
  expect log(twice) == [hold_line, lift_line, lift_line]
  expect log(swapped(lifted(run, utc(9)), lifted(run, utc(9)))) == [hold_line, lift_line]
}

test "a hold that two devices made alike is in the Log once, and a lift of one leaves the other" {
  (mine, theirs) = (held(fresh_launch(), utc(9), "a"), held(fresh_launch(), utc(9), "b"))
  expect log(swapped(mine, theirs)) == [hold_line]
  expect log(lifted(swapped(mine, theirs), utc(9))) == [hold_line, lift_line]
  expect swapped(lifted(mine, utc(9)), theirs).is_held("brazil")
}

test "a hold that's made again in the minute of its lift stands, in an older save too" {
  (first_stamp, second_stamp) = each(("a", "b"), ("", "b"), ("", ""))
  first = held(fresh_launch(), utc(9), first_stamp)
  var again = held(lifted(first, utc(9)), utc(9), second_stamp)
  if second_stamp.is_empty() {
    again = json.decode<Launch>(json.encode(again).replace(`"turn":1`, `"turn":0`))
  }

  for run in [again, swapped(again, first), swapped(swapped(again, first), again)] {
    expect run.is_held("brazil") and log(run) == [hold_line, lift_line, hold_line]
  }

  expect not swapped(lifted(again, utc(9)), swapped(again, first)).is_held("brazil")
}

test "a region that one copy opened while the other held it is live, on the day that it opened" {
  run = swapped(held(fresh_launch(), utc(9), "a"), ticked(brazil, utc(11), "b"))
  expect not run.is_held("brazil") and run.opening_day("brazil") == thursday
  expect log(run) == [hold_line, "Brazil went live"]
}

const trailer = JobId.world("trailer")

fn moved(take run: Launch, stamp: Str) -> Launch {
  run.move("trailer", utc(9), stamp: stamp)
  run
}

fn put_back(take run: Launch) -> Launch {
  run.put_back("trailer")
  run
}

test "of two moves the later counts, and putting back cancels just those that its device knew of" {
  to_friday = moved(held(fresh_launch(), utc(9), "a"), "a")
  to_monday = moved(held(fresh_launch(), utc(40), "b"), "b")
  run = swapped(to_friday, to_monday)
  expect run.due(trailer) == utc(4 * 24 + 11)
  expect swapped(run, put_back(to_monday)).due(trailer) == utc(24 + 11)
  for older in [to_friday, to_monday, run] {
    expect swapped(put_back(run), older).due(trailer) == utc(15)
  }

  expect swapped(put_back(to_friday), moved(put_back(to_friday), "c")).due(trailer) == utc(24 + 11)
}

test "a move goes if the chosen plan changes the time that its copy had entered" {
  run = moved(held(fresh_launch(), utc(9), "a"), "a")
  var retimed = fresh_launch().plan
  retimed.world_steps["trailer"].at = utc(16)
  expect swapped(Launch(retimed), run).due(trailer) == utc(16)
  expect swapped(run, Launch(retimed)).due(trailer) == utc(24 + 11)
}

fn handed(take run: Launch, from: studio.StudioId, at: Int, shift_end: Int, note: Str) -> Launch {
  passes = Map.of([brazil], job => (job, Pass { to: montreal, note }))
  run.hand_over(Handover { from, at, shift_end, message: "", passes })
  run
}

fn note_on_brazil(run: Launch) -> Text { run.last_handover(brazil)?.passes[brazil].note else "" }

test "the handover for the later shift decides, or else the one that was made later" {
  on_time = handed(fresh_launch(), helsinki, utc(15), utc(16), "on time")
  for (from, at, shift_end, decider) in [
    (seoul, utc(17), utc(8), "on time"),
    (helsinki, utc(15, 1), utc(16), "other"),
    (montreal, utc(14), utc(21, 30), "other"),
    // In this copy, Helsinki's shift ran later. It's still the same shift.
    (helsinki, utc(14), utc(21), "on time"),
  ] {
    run = swapped(on_time, handed(fresh_launch(), from, at, shift_end, "other"))
    expect note_on_brazil(run) == decider and run.handovers.size == 2
  }
}

test "a handover that's in both copies is kept once, and stays read" {
  unread = handed(fresh_launch(), helsinki, utc(15), utc(16), "")
  var seen = copy unread
  seen.mark_read(0, montreal)
  expect swapped(unread, unread).unread_by(montreal) == [0]
  expect swapped(unread, seen).handovers == seen.handovers
}

test "reasons go by when each was first given, whichever hold counts and whoever merges" {
  var all = fresh_launch()
  for (reason, minutes, times) in [("b", 20, 1), ("c", 30, 1), ("a", 40, 1), ("a", 10, 2)] {
    var other = fresh_launch()
    for _ in 0..times {
      other.hold("brazil", reason, utc(7, minutes), stamp: "{minutes}")
    }

    all = if each(true, false) {
      launch.merged(all, other, all.plan)
    } else {
      launch.merged(other, all, all.plan)
    }
  }

  expect all.holds_on("brazil").size == 4 and all.hold_reasons("brazil") == ["a", "b", "c"]
}

test "holds of one minute are given, saved and logged with the one that counts last" {
  var run = fresh_launch()
  for name in ["a", "b", "c"] {
    var other = fresh_launch()
    other.hold("brazil", name, utc(7), stamp: name)
    run = swapped(run, other)
  }

  expect run.holds["brazil"].reason == "a" and run.hold_reasons("brazil") == ["b", "c", "a"]
  expect journal.entries(run).reversed().map(entry => entry.details[0]) == ["b", "c", "a"]
  for (ended, lift) in [(lifted(run, utc(8)), utc(8)), (held(run, utc(8), "d"), 0)] {
    expect ended.past_holds.map(past => past.hold.reason) == ["b", "c", "a"]
    expect ended.past_holds.map(past => past.lifted_at else 0) == [0, 0, lift]
  }
}
