import ../rules/clock
import ../rules/plan { DaysFromOpening, LocalStep, Plan, WorldStep }
import ../rules/words
import ../state
import ../zone
import ./form { Frame, SideBySide, SkillField }
import ./moment_fields { MomentFields, TypedMoment }

pub const blank_local = LocalStep { title: "", skill: "", days: 0, time: 9 * clock.hour }

pub fn blank_world(of: Plan) -> WorldStep {
  WorldStep { title: "", skill: "", at: clock.instant_at(of.launch_day, 12 * clock.hour, 0) }
}

pub view LocalStepEditor(id: Text, saved: LocalStep) {
  var title = saved.title
  var skill = saved.skill
  var days: DaysFromOpening = saved.days
  var time_of_day = form.time_of_day(saved.time)
  var problem: Text? = none

  fn save() {
    entered = LocalStep {
      title: form.required(@title, "what has to be done"),
      days: @days,
      time: form.required_time(@time_of_day, "a time"),
      skill: form.required_skill(@skill),
    }

    form.commit(:set_local_step(id, entered))
  }

  <Frame
    title="Local-time step"
    problem={@problem}
    can_remove={state.run.plan.local_steps.has(id)}
    on.save={@problem = form.attempt(() => save())}
    on.remove={@problem = form.attempt(() => form.commit(:remove_local_step(id)))}
  >
    <label>"What has to be done" <input value={edit @title}/></label>
    <SideBySide>
      <label>
        "Day"
        <select value={edit @days}>
          for choice in -7..=7 {
            <option value={choice}>{words.days_from_opening(choice)}</option>
          }
        </select>
      </label>
      <label>"Local time" <input type="time" value={edit @time_of_day}/></label>
      <SkillField label="Skill" skill={edit @skill}/>
    </SideBySide>
  </Frame>
}

pub view WorldStepEditor(id: Text, saved: WorldStep) {
  var moment = TypedMoment(saved.at, zone.offset)
  var title = saved.title
  var skill = saved.skill
  var names = saved.names
  var problem: Text? = none

  fn save() {
    entered = WorldStep {
      title: form.required(@title, "what has to be done"),
      at: @moment.required(),
      skill: form.required_skill(@skill),
      names: if @names.sorted() == saved.names.sorted() { saved.names } else { @names },
    }

    form.commit(:set_world_step(id, entered))
  }

  <Frame
    title="Simultaneous step"
    problem={@problem}
    can_remove={state.run.plan.world_steps.has(id)}
    on.save={@problem = form.attempt(() => save())}
    on.remove={@problem = form.attempt(() => form.commit(:remove_world_step(id)))}
  >
    <label>"What has to be done or announced" <input value={edit @title}/></label>
    <SideBySide>
      <MomentFields moment={edit @moment}/>
      <SkillField label="Skill" skill={edit @skill}/>
    </SideBySide>
    if not state.run.plan.regions.is_empty() { <NamedRegions names={edit @names}/> }
  </Frame>
}

view NamedRegions(edit names: List<Text>) {
  <fieldset>
    <legend>"If it's an announcement, the regions that it says are live"</legend>
    <div class="row">
      for id in state.run.plan.regions_by_sunrise() {
        <label>
          <input
            type="checkbox"
            checked={@names.has(id)}
            on.change={form.set_member(edit @names, id, checked)}
          />
          {state.run.plan.regions[id].name}
        </label>
      }
    </div>
  </fieldset>
}
