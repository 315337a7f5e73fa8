import ../rules/clock { Weekday, hour }
import ../rules/region { Mornings, Region }
import ../rules/words
import ../state
import ./form { Frame, OffsetField, Problem, SideBySide, SkillField }

pub const blank = Region {
  name: "",
  offset: 0,
  breakfast: 8 * hour,
  mornings: [0, 1, 2, 3, 4],
  skill: "Servers",
}

pub view RegionEditor(id: Text, saved: Region) {
  var name = saved.name
  var offset = saved.offset
  var breakfast = form.time_of_day(saved.breakfast)
  var mornings: List<Weekday> = saved.mornings
  var skill = saved.skill
  var problem: Text? = none

  fn save() {
    others = state.run.plan.regions.keys().filter(other => other != id)
    entered = Region {
      name: form.unique_name(@name, others.map(other => state.run.plan.regions[other].name)),
      offset: @offset,
      breakfast: form.required_time(@breakfast, "the time that the game opens"),
      mornings: Mornings.of(@mornings.sorted())
        else fail Problem { message: "Choose at least one morning." },
      skill: form.required_skill(@skill),
    }

    form.commit(:set_region(id, entered))
  }

  <Frame
    title="Region"
    problem={@problem}
    can_remove={state.run.plan.regions.has(id)}
    on.save={@problem = form.attempt(() => save())}
    on.remove={@problem = form.attempt(() => form.commit(:remove_region(id)))}
  >
    <label>"Name" <input value={edit @name}/></label>
    <SideBySide>
      <OffsetField offset={edit @offset}/>
      <label>"Opens at, local time" <input type="time" value={edit @breakfast}/></label>
      <SkillField label="Skill to open it" skill={edit @skill}/>
    </SideBySide>
    <fieldset>
      <legend>"Suitable mornings"</legend>
      <div class="row">
        for day in 0..7 {
          <label>
            <input
              type="checkbox"
              checked={@mornings.has(Weekday(day))}
              on.change={form.set_member(edit @mornings, day, checked)}
            />
            {words.weekdays[day]}
          </label>
        }
      </div>
    </fieldset>
  </Frame>
}
