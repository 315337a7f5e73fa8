import ./fixtures { announced_in_asia, fresh_launch, utc }
import ./launch { Launch }
import ./plan { WorldStep }
import ./region { Region }

fn choosing_all(side: Side, mine: Session, file: Session) -> Preview {
  choices = Map.of(of(mine, file, Map(), 0).differences, entry => (entry, side))
  of(mine, file, choices, 0)
}

fn refusal(shown: Preview) -> Text {
  if shown.outcome is :refused(clash) { why_refused(clash) } else { "" }
}

// Japan and India are live, and their announcement has another title.
fn retitled(title: Str) -> Launch {
  var run = announced_in_asia()
  run.untick(:world("asia"), stamp: title)
  run.revise(run.plan.revised(:set_world_step("asia", WorldStep {
    ..run.plan.world_steps["asia"],
    title,
  })))

  run.finish(:world("asia"), utc(3), stamp: title)
  run
}

test "the changes are listed while Merge waits, and when the chosen plan is refused" {
  (mine, file) = (Session { real: fresh_launch() }, Session { real: retitled("Hello Asia") })
  (waiting, refused) = (of(mine, file, Map(), 0), choosing_all(:mine, mine, file))
  expect waiting.outcome == :waiting(1)
  expect refusal(refused)
    == "“Hello Asia” has been released in the real launch, so its title can't change unless it's marked as not done."
  for shown in [waiting, refused] {
    expect shown.real.last()?.text == "Released “Hello Asia” on Thu 14 Jan, 03:00."
      and not shown.changes_nothing
  }

  expect choosing_all(:theirs, mine, file).outcome is :ready(_)
}

test "an announcement that each copy released under its own title is refused before any choice" {
  (mine, file) = (Session { real: retitled("One") }, Session { real: retitled("Two") })
  expect refusal(of(mine, file, Map(), 0)).starts_with("“One” has been released")
}

test "nothing would change only once each entry that differs has been kept as it is here" {
  mine = Session { real: fresh_launch() }
  file = Session { real: Launch(Plan { ..mine.real.plan, game: "Renamed" }) }
  expect of(mine, mine, Map(), 0).changes_nothing
    and choosing_all(:mine, mine, file).changes_nothing
  expect not of(mine, file, Map(), 0).changes_nothing
    and not choosing_all(:theirs, mine, file).changes_nothing
}

test "a plan that the forms wouldn't allow is refused" {
  first = fresh_launch().plan
  korea = Region { ..first.regions["japan"], name: "Korea" }
  [mine, file] = ["a", "b"].map(id => Session {
    real: Launch(first.revised(:set_region(id, korea))),
  }) else panic("there are two")

  keeping_both =
    Map.of(of(mine, file, Map(), 0).differences, entry => (entry, safe_side(mine, file, entry)))
  expect refusal(of(mine, file, keeping_both, 0))
    == "Two regions would be called Korea. Leave one out, or rename one first."
}

test "a version gives every field of its entry" {
  first = fresh_launch().plan
  entries: List<Revision> = [
    :set_game(first.game, first.launch_day),
    :set_studio(0, first.studios[0]),
    :set_region("india", first.regions["india"]),
    :set_local_step("push", first.local_steps["push"]),
    :set_world_step("asia", first.world_steps["asia"]),
    :remove_region("india"),
  ]

  expect entries.filter_map(entry => version(entry, first, 60)).map(it => "{it.name}: {it.details}")
    == [
      "Moonberry Farm: Launches on Thu 14 Jan",
      "Seoul: 07:00–17:00, UTC+9 · Servers, QA, Community",
      "India: Opens at 08:00, UTC+5:30 · Mon Tue Wed Thu Fri · Servers",
      "Send the lunchtime push: Opening day, 12:30 · Community",
      "Now live in Japan and India: Thu 14 Jan, 04:00 · Community · Announces Japan and India",
    ]
}
