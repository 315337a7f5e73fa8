import json
import ./fixtures { fresh_launch, thursday, utc }
import ./launch_file
import ./session { Session }
import ./words

// This was saved when finished work could be removed. It has ticks for a local step, a region and a
// simultaneous step that have gone. Brazil's hold was lifted at 03:20 on Saturday 6 March, its
// time.
const older_save: Str = embed "older_save.json"

test "an older file opens, and its ticks for removed steps don't block an edit" {
  var older = launch_file.open(older_save) else panic("it was refused")
  expect older.real.done.size == 3
  for revision in [plan.Revision.remove_local_step("push"), :remove_region("brazil")] {
    expect older.revise(older.real.plan.revised(revision)) succeeds
  }
}

test "an older file's lift gives its region a suitable morning" {
  older = launch_file.open(older_save) else panic("it was refused")
  expect words.moment(older.real.due(:opening("brazil")), 0) == "Mon 8 Mar, 11:00"
}

test "an older file merges, and its ticks for removed steps block nothing and release nothing" {
  older = launch_file.open(older_save) else panic("it was refused")
  mine = Session { real: fresh_launch() }
  expect older.merged(mine, older.real.plan).real.done == older.real.done
  after = mine.merged(older, mine.real.plan).real
  expect after.done == older.real.done
  expect after.due(:opening("brazil")) == older.real.due(:opening("brazil"))

  var announcing = copy mine.real.plan
  announcing.world_steps["scale"].names = ["japan"]
  expect not mine.merged(older, announcing).real.done.has(:world("scale"))
}

test "a file in the first layout opens and merges, with a live region on the day that it was due" {
  var run = fresh_launch()
  run.finish(:opening("japan"), utc(20))
  run.hold("brazil", "Payments", utc(20))
  run.move("trailer", utc(20))
  (ticked, due, moved) = (utc(20), utc(-1), utc(24 + 11))
  text = """
    \{"real": \{
      "plan": {json.encode(run.plan)},
      "done": [[\{"opening": "japan"}, \{"at": {ticked}, "due": {due}, "by": 2}]],
      "holds": \{"brazil": \{"until": {thursday + 1}, "reason": "Payments", "at": {ticked}}},
      "postponed": \{"trailer": {moved}},
      "handovers": []
    }}
    """
  older = launch_file.open(text) else panic("it was refused")
  for read_in in [older, Session { real: fresh_launch() }.merged(older, run.plan)] {
    expect run.plan.job_ids().all(job => read_in.real.due(job) == run.due(job))
    expect read_in.real.hold_reasons("brazil") == ["Payments"]
    expect read_in.real.moves_of("trailer") == [Move { to: moved, stamp: "" }]
  }
}
