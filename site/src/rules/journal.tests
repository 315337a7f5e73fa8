import ./fixtures { fresh_launch, utc }

test "an untick doesn't put a release before an opening of the same minute" {
  var run = fresh_launch()
  run.finish(:world("scale"), utc(-2))
  run.finish(:opening("japan"), utc(-1))
  run.finish(:opening("india"), utc(3))
  run.finish(:world("asia"), utc(3))
  run.reopen(:world("scale"))
  expect entries(run).map(entry => entry.headline)
    == ["Released “Now live in Japan and India”", "India went live", "Japan went live"]
}
