import text_search
import widgets/combobox { MultiSelect, Option }
import ../rules/studio { Studio, StudioId }
import ../state
import ./form { Frame, OffsetField, Problem, SideBySide }

pub view StudioEditor(id: StudioId, saved: Studio) {
  var name = saved.name
  var offset = saved.offset
  var starts = form.time_of_day(saved.starts)
  var ends = form.time_of_day(saved.ends)
  var skills = saved.skills
  var problem: Text? = none

  fn save() {
    others =
      studio.ids.filter(other => other != id).map(other => state.run.plan.studios[other].name)
    own_name = form.unique_name(@name, others)
    start = form.required_time(@starts, "the time that the shift starts")
    end = form.required_time(@ends, "the time that the shift ends")
    if start == end {
      fail Problem { message: "A shift can't start and end at the same time." }
    }

    team = Studio { name: own_name, offset: @offset, starts: start, ends: end, skills: @skills }
    form.commit(:set_studio(id, team))
  }

  <Frame title="Studio" problem={@problem} on.save={@problem = form.attempt(() => save())}>
    <label>"Name" <input value={edit @name}/></label>
    <SideBySide>
      <OffsetField offset={edit @offset}/>
      <label>"Shift starts" <input type="time" value={edit @starts}/></label>
      <label>"Shift ends" <input type="time" value={edit @ends}/></label>
    </SideBySide>
    <SkillsField skills={edit @skills}/>
  </Frame>
}

view SkillsField(edit skills: List<Text>) {
  var typed = ""

  live matches = state.run.plan.skills().filter(skill => text_search.contains(skill, @typed))

  fn choose(chosen: [Option]) {
    @skills = Set.of(chosen.map(option => state.run.plan.spell_skill(option.value))).keys()
  }

  <div class="labeled">
    <label for="skills">"Skills"</label>
    <MultiSelect
      id="skills"
      allows_custom={true}
      chosen={as_options(@skills)}
      options={as_options(@matches)}
      on.search={@typed = value}
      on.change={choose(value)}
    />
  </div>
}

fn as_options(skills: [Text]) -> List<Option> {
  skills.map(skill => Option { value: skill, label: skill })
}
