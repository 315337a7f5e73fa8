import json
import ./example
import ./plan { LocalStep }
import ./region { Region }

const original = example.plan(20_832)

fn all_from(side: Side, mine: Plan, theirs: Plan) -> Choices {
  Map.of(differences(mine, theirs), entry => (entry, side))
}

fn with_region(take of: Plan, id: Str, name: Str) -> Plan {
  of.revised(:set_region(id, Region { ..original.regions["japan"], name }))
}

fn with_step(take of: Plan, id: Str, skill: Str) -> Plan {
  of.revised(:set_local_step(id, LocalStep { ..original.local_steps["push"], skill }))
}

test "each entry that differs is listed once, and all from one side gives that side's plan" {
  var theirs = with_region(original, "korea", "Korea").revised(:remove_local_step("smoke"))
  theirs.studios[1].ends = 23 * 60
  theirs = theirs.revised(:set_game("Renamed", 20_833))
  expect differences(original, original).is_empty()

  // A new launch day has moved all seven simultaneous steps.
  expect differences(original, theirs).size == 4 + 7
  expect chosen(original, theirs, all_from(:theirs, original, theirs)) == theirs
  expect chosen(original, theirs, all_from(:mine, original, theirs)) == original
}

test "choosing the file's launch day moves no step that was kept" {
  theirs = original.revised(:set_game("Renamed", 20_833))
  mixed =
    chosen(original, theirs, Map.of(differences(original, theirs)[..1], it => (it, Side.theirs)))
  expect mixed == Plan { ..original, game: "Renamed", launch_day: 20_833 }
}

test "entries that each copy added end up in the same order on both devices" {
  (mine, theirs) = (with_step(original, "a", "QA"), with_step(original, "b", "QA"))
  mixed = [(mine, theirs), (theirs, mine)].map(((here, there)) => {
    added = differences(here, there).filter(entry => entry.mine is :remove_local_step(_))
    chosen(here, there, Map.of(added, entry => (entry, Side.theirs)))
  })

  expect mixed[0].local_steps.size == 5 and json.encode(mixed[0]) == json.encode(mixed[1])
}

test "a mixed plan can't share a name, spell a skill two ways or have a blank" {
  (mine, theirs) = (with_region(original, "a", "Korea"), with_region(original, "b", "KOREA"))
  expect broken_rule(theirs, mine, theirs) is none
  expect broken_rule(with_region(mine, "b", "KOREA"), mine, theirs) == :regions_share_name("Korea")

  var twins = copy original
  twins.studios[2].name = "seoul"
  expect broken_rule(twins, original, original) == :studios_share_name("Seoul")

  (upper, lower) = (with_step(original, "a", "Legal"), with_step(original, "b", "legal"))
  twice = with_step(upper, "b", "legal")
  expect broken_rule(twice, upper, lower) == :spells_twice(["Legal", "legal"])
  expect broken_rule(twice, twice, lower) is none
  expect broken_rule(with_region(original, "a", " "), original, original) == :has_blank
}
