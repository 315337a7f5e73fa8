import ./fixtures { fresh_launch, utc }

fn jobs_at(moments: [Instant]) -> List<Job> {
  moments.map(due => Job { id: :world("{due}"), due, standing: :uncovered })
}

test "the scale fits the jobs, the present if it's near, and at most a week" {
  jobs = jobs_at([utc(0), utc(20)])
  expect fit(jobs, utc(-100)) == Scale { start: utc(-2, 30), end: utc(21, 30) }
  expect fit(jobs, utc(30)).end == utc(31, 30)
  expect fit([], utc(0)).includes(utc(0))
  expect fit(jobs_at([utc(0), utc(9000)]), utc(124)) == Scale { start: utc(100), end: utc(268) }
}

test "ticks fall on round hours of the zone, and a shift that's partly in view is drawn" {
  scale = Scale { start: utc(0), end: utc(24) }
  expect scale.ticks(5 * hour)[..2] == [utc(1), utc(4)]
  expect scale.shifts(fresh_launch().plan.studios[0]).map(shift => shift.start)
    == [utc(-2), utc(22)]
}

test "markers that would overlap are set apart" {
  markers =
    Scale { start: 0, end: 1000 }.markers(jobs_at([100, 100, 100, 140, 160, 200, 500, 2000]))
  expect markers.map(marker => marker.percent) == [10.0, 10.0, 10.0, 14.0, 16.0, 20.0, 50.0]
  expect markers.map(marker => marker.rows.narrow) == [0, 1, 2, 3, 4, 0, 0]
  expect markers.map(marker => marker.rows.medium) == [0, 1, 2, 3, 0, 1, 0]
  expect markers.map(marker => marker.rows.wide) == [0, 1, 2, 0, 1, 0, 0]
}
