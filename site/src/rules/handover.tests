import ./clock { hour }
import ./fixtures { fresh_launch, helsinki, montreal, seoul, utc }

const job = JobId.local("crashes", "india")

fn passing(from: StudioId, to: StudioId?, at: Instant, shift_end: Instant) -> Handover {
  passes = Map.of([job], id => (id, Pass { to, note: "" }))
  Handover { from, at, shift_end, message: "", passes }
}

test "a job goes to its receiver at once, for that one shift" {
  var run = fresh_launch()
  expect run.owner_at(job, utc(7, 30)) == seoul
  run.hand_over(passing(seoul, helsinki, utc(7, 30), utc(8)))
  expect run.owner_at(job, utc(7, 30)) == helsinki
  expect run.owner_at(job, utc(16)) == montreal
  expect run.owner_at(job, utc(24 + 7, 30)) == seoul
}

test "the sender keeps a job until its receiver is in, even if a third studio is there" {
  var run = fresh_launch(), longer = run.plan
  longer.studios[seoul].ends = 23 * hour
  run.revise(longer)
  run.hand_over(passing(seoul, helsinki, utc(8), utc(14)))
  run.hand_over(passing(helsinki, montreal, utc(9), utc(16)))
  expect run.owner_at(job, utc(12, 59)) == helsinki
  expect run.owner_at(job, utc(13)) == montreal
}

test "a job that's passed to nobody is uncovered until the next shift, which reads the handover" {
  var run = fresh_launch()
  run.hand_over(passing(montreal, none, utc(21), utc(21, 30)))
  expect run.owner_at(job, utc(21, 29)) == montreal
  expect run.owner_at(job, utc(21, 30)) is none
  expect run.owner_at(job, utc(22)) == seoul
  expect run.unread_by(seoul) == [0] and run.unread_by(helsinki).is_empty()
  run.mark_read(0, seoul)
  expect run.unread_by(seoul).is_empty()
}
