import ./fixtures { fresh_launch, thursday, utc }

test "an untick doesn't put a release before an opening of the same minute" {
  var run = fresh_launch()
  run.finish(:world("scale"), utc(-2))
  run.finish(:opening("japan"), utc(-1))
  run.finish(:opening("india"), utc(3))
  run.finish(:world("asia"), utc(3))
  run.untick(:world("scale"))
  expect entries(run).map(entry => entry.headline)
    == ["Released “Now live in Japan and India”", "India went live", "Japan went live"]
}

type Place = europe | brazil
type Move = hold(Place) | lift(Place) | open(Place) | untick(Place) | move_launch(u8)

test "the log has every hold that was made, with its time and reason, whatever came after" (
  moves: [Move; 12],
) {
  var run = fresh_launch(), made = List<(Instant, Text)>()
  for n, move in moves {
    now = utc(n * 20)
    {
      match move {
        :hold(place) => run.hold(place.name, "Reason {n}", now)
        :lift(place) => run.lift_hold(place.name, now)
        :open(place) => run.finish(:opening(place.name), now)
        :untick(place) => run.untick(:opening(place.name))
        :move_launch(days) => run.revise(run.plan.revised(:set_game("Game", thursday + Int(days))))
      }
    } catch _ {
      continue
    }

    if move is :hold(_) { made.push((now, "Reason {n}")) }
  }

  holds = entries(run).filter(entry => entry.headline.starts_with("Held"))
  expect holds.map(entry => (entry.at, entry.details[0])) == made.reversed()
}
