import ./example

test "each region has an opening and every local step, and a worldwide step comes once" {
  ids = example.plan(7).job_ids()
  expect ids.size == 5 * (1 + 3) + 7 and Set.of(ids).size == ids.size
  expect ids.count(id => id.region() == "india") == 4
}

test "a skill is spelled as the plan already spells it" {
  plan = example.plan(7)
  expect plan.skills() == ["Community", "Press", "QA", "Servers"]
  expect plan.spell_skill(" qa ") == "QA"
  expect plan.spell_skill(" Legal ") == "Legal"
}

test "removing a region or a step removes that one alone" {
  plan = example.plan(7)
  trimmed = plan
    .revised(:remove_region("india"))
    .revised(:remove_local_step("smoke"))
    .revised(:remove_world_step("embargo"))
  expect trimmed.regions.keys() == ["japan", "europe", "brazil", "america"]
  expect trimmed.local_steps.keys() == ["crashes", "push"]
  expect trimmed.world_steps.keys()
    == ["scale", "festival", "numbers", "asia", "atlantic", "trailer"]
}
