import ./fixtures { corrected, fresh_launch, helsinki, seoul, utc }
import ./handover { Handover, Pass }

fn listed(mine: Launch, file: Launch) -> List<Text> {
  between(mine, file, launch.merged(mine, file, mine.plan), 60).map(change => change.text)
}

test "a tick is listed if it's new, takes the place of mine, or was taken back" {
  var early = fresh_launch(), late = fresh_launch()
  early.finish(:world("scale"), utc(1), stamp: "a")
  late.finish(:world("scale"), utc(2), stamp: "b")
  line = "Finished “Scale up the servers” on Thu 14 Jan, 02:00"
  expect listed(fresh_launch(), early) == ["{line}."] and listed(early, late).is_empty()
  expect listed(late, early) == ["{line}, in place of this copy's tick of Thu 14 Jan, 03:00."]

  var taken_back = copy early
  taken_back.untick(:world("scale"), stamp: "c")
  expect listed(early, taken_back) == ["Marked “Scale up the servers” as not done."]
}

test "a correction is listed, or warned of if a release needs the opening's earlier time" {
  (india, asia) = (JobId.opening("india"), JobId.world("asia"))
  var opened = fresh_launch()
  opened.finish(:opening("japan"), utc(-1), stamp: "a")
  opened.finish(india, utc(2, 30), stamp: "b")
  changed = corrected(opened, india, utc(4), "c")
  expect listed(opened, changed)
    == ["India went live on Thu 14 Jan, 05:00, in place of this copy's tick of Thu 14 Jan, 03:30."]
  expect listed(changed, opened).is_empty()

  var released = copy opened
  released.finish(asia, utc(3), stamp: "d")
  warning = "India stays live because of the release of “Now live in Japan and India”, though its opening was"
  reason = "{warning} changed to Thu 14 Jan, 05:00. It keeps the time of Thu 14 Jan, 03:30."
  expect listed(released, changed) == [reason] and listed(changed, released)[0] == reason

  var redone = copy changed
  redone.untick(india, stamp: "e")
  redone.finish(india, utc(5), stamp: "f")
  expect listed(released, redone) == ["{warning} marked as not done."]
}

test "holds, lifts and moves are listed with what comes of them, and what becomes untrue" {
  var held = fresh_launch()
  held.hold("brazil", "Payments", utc(1), stamp: "a")
  held.move("trailer", utc(1), stamp: "b")
  expect listed(fresh_launch(), held) == [
    "“Europe and Brazil, come and play” would become untrue of Brazil.",
    "Held Brazil until Fri 15 Jan: Payments",
    "Brazil would then be held to Fri 15 Jan, 12:00.",
    "Moved “Out now worldwide” to Fri 15 Jan, 12:00.",
  ]

  var lifted = copy held
  lifted.lift_hold("brazil", utc(2))
  lifted.put_back("trailer")
  expect listed(held, lifted) == [
    "Lifted the hold on Brazil on Thu 14 Jan, 03:00.",
    "Brazil would then open on Thu 14 Jan, 12:00.",
    "Put “Out now worldwide” back to Thu 14 Jan, 16:00.",
  ]
}

test "a move or a hold that would go with the chosen plan is pointed out" {
  var mine = fresh_launch(), chosen = fresh_launch().plan
  mine.hold("america", "", utc(1), stamp: "a")
  mine.move("trailer", utc(1), stamp: "b")
  chosen.world_steps["trailer"].at = utc(16)
  chosen.world_steps["trailer"].names = ["japan"]
  chosen = chosen.revised(:remove_region("america"))
  file = Launch(chosen)
  expect between(mine, file, launch.merged(mine, file, chosen), 0).map(change => change.text) == [
    "The hold on North America would go from the launch with that region.",
    "“Out now worldwide” would lose its move, since the chosen plan sets it for Thu 14 Jan, 16:00.",
  ]
  expect listed(file, mine)
    == ["The file's hold on North America would be left out with that region."]
  expect listed(launch.merged(file, mine, chosen), mine).is_empty()
}

test "an opening during a hold is warned of once, unless it waited for that hold's day" {
  var held = fresh_launch(), unaware = fresh_launch()
  held.hold("europe", "", utc(1), stamp: "a")
  unaware.finish(:opening("europe"), utc(7), stamp: "b")
  warning = "Europe was opened in one copy while the other held it. It would be live, and not held."
  together = launch.merged(held, unaware, held.plan)
  for (mine, file) in [(held, unaware), (unaware, held), (held, together), (unaware, together)] {
    expect listed(mine, file)[0] == warning
  }

  var patient = copy held
  patient.finish(:opening("europe"), utc(24 + 7), stamp: "c")
  expect listed(held, patient) == ["Europe went live on Fri 15 Jan, 08:00."]
  expect listed(together, held).is_empty() and listed(patient, held).is_empty()
}

test "a handover is listed, and so is its reading" {
  var made = fresh_launch()
  made.hand_over(Handover {
    from: seoul,
    at: utc(7),
    shift_end: utc(8),
    message: "",
    passes: Map(),
  })

  var seen = copy made
  seen.mark_read(0, helsinki)
  expect listed(fresh_launch(), made) == ["Seoul handed over 0 steps on Thu 14 Jan, 08:00."]
  expect listed(made, seen) == ["Helsinki has read Seoul's handover of Thu 14 Jan, 08:00."]
  expect listed(seen, made).is_empty()
}

test "a lift that this copy made too is listed, if the file's also ended a hold that stands here" {
  var first = fresh_launch(), second = fresh_launch()
  first.hold("brazil", "", utc(1), stamp: "a")
  second.hold("brazil", "", utc(1), stamp: "b")
  unlifted = launch.merged(first, second, first.plan)
  var file = copy unlifted
  file.lift_hold("brazil", utc(2))
  first.lift_hold("brazil", utc(2))
  expect listed(launch.merged(first, unlifted, first.plan), file) == [
    "Lifted the hold on Brazil until Fri 15 Jan.",
    "Brazil would then open on Thu 14 Jan, 12:00.",
  ]
}

test "it's listed if two handovers of one shift and minute would change places" {
  passes = Map.of([JobId.world("scale")], job => (job, Pass { to: helsinki, note: "" }))
  var mine = fresh_launch(), file = fresh_launch()
  for message in ["a", "b"] {
    mine.hand_over(Handover { from: seoul, at: utc(7), shift_end: utc(8), message, passes })
  }

  for record in mine.handovers.reversed() { file.hand_over(record) }
  expect listed(mine, file) + listed(file, mine)
    == ["Seoul's handover of Thu 14 Jan, 08:00 would count in place of another of the same steps."]
}

test "warnings about holds come in the order of the holds, whichever kind each is" {
  var mine = fresh_launch(), chosen = fresh_launch().plan
  for region in ["europe", "america", "brazil"] { mine.hold(region, "", utc(1), stamp: region) }
  chosen.world_steps["trailer"].names = ["japan"]
  var file = Launch(chosen.revised(:remove_region("america")))
  for region in ["europe", "brazil"] { file.finish(:opening(region), utc(11), stamp: region) }
  changes = between(mine, file, launch.merged(mine, file, file.plan), 0)
  expect changes.filter(change => change.is_warning).map(change => change.text) == [
    "Europe was opened in one copy while the other held it. It would be live, and not held.",
    "The hold on North America would go from the launch with that region.",
    "Brazil was opened in one copy while the other held it. It would be live, and not held.",
  ]
}
