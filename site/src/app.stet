import icons { Icon }
import widgets/dialog
import widgets/tabs
import widgets/toasts
import widgets/tooltips
import ./editors/game_editor { GameEditor }
import ./editors/region_editor { RegionEditor }
import ./editors/step_editors { LocalStepEditor, WorldStepEditor }
import ./editors/studio_editor { StudioEditor }
import ./overlay
import ./state
import ./views/checklist { Checklist }
import ./views/clock_bar { ClockBar }
import ./views/desks { Desks }
import ./views/file_dialog { FileDialog }
import ./views/file_menu { FileMenu }
import ./views/handover_dialog { HandoverDialog }
import ./views/hold_dialog { HoldDialog }
import ./views/job_dialog { JobDialog }
import ./views/log { LogScreen }
import ./views/overview { Overview }
import ./views/plan_screen { PlanScreen }
import ./views/shift_change { HandoverReminders }
import ./views/time_dialog { TimeDialog }
import ./views/warnings { Warnings }

table Screen   | label: Str {
  control_room | "Control room"
  checklist    | "Checklist"
  plan         | "Plan"
  log          | "Log"
}

var screen = Screen.control_room

view Page() {
  <div class="page">
    <Masthead/>
    <main>
      if state.is_unreadable {
        <p class="alert warning">
          "The launch that was saved here couldn't be read, so this is the example."
        </p>
      }
      <ClockBar>
        if @screen != :control_room { <HandoverReminders/> }
      </ClockBar>
      <tabs.Panel id="screens" class="screen">
        match @screen {
          :control_room => { <Overview/><Warnings/><Desks/> }
          :checklist => <Checklist/>
          :plan => <PlanScreen/>
          :log => <LogScreen/>
        }
      </tabs.Panel>
    </main>
    <div on.input={overlay.note_entry()}><OpenDialog/></div>
    <dialog.ConfirmDialog/>
    <toasts.ToastList/>
    <tooltips.Tooltips popup_class="tooltip"/>
  </div>
}

view Masthead() {
  <header class="masthead">
    <hgroup>
      <p><Icon name={icons.sunrise}/>"Launch Around the Clock"</p>
      <h1>{state.run.plan.game}</h1>
    </hgroup>
    <tabs.Tabs
      id="screens"
      aria-label="Screens"
      items={Screen.all}
      selected={@screen}
      on.select={@screen = value}
    >
      view label(item) { {item.label} }
    </tabs.Tabs>
    <div class="tools">
      <button
        class="ghost icon"
        aria-label="Undo"
        data-tip="Undo"
        disabled={not state.can_undo}
        on.click={state.undo_change()}
      >
        <Icon name={icons.undo_2}/>
      </button>
      <button
        class="ghost icon"
        aria-label="Redo"
        data-tip="Redo"
        disabled={not state.can_redo}
        on.click={state.redo_change()}
      >
        <Icon name={icons.redo_2}/>
      </button>
      <FileMenu on.blank={@screen = :plan}/>
    </div>
  </header>
}

view OpenDialog() {
  opened = overlay.current else return

  plan = state.run.plan

  match opened {
    :hold(id) => <HoldDialog id={id}/>
    :handover(from, shift_start) => <HandoverDialog from={from} shift_start={shift_start}/>
    :job(id) => <JobDialog id={id}/>
    :time(id, seen) => <TimeDialog id={id} seen={seen}/>
    :studio(id) => <StudioEditor id={id} saved={plan.studios[id]}/>
    :region(id) => <RegionEditor id={id} saved={plan.regions.get(id) else region_editor.blank}/>
    :local_step(id) => <LocalStepEditor
      id={id}
      saved={plan.local_steps.get(id) else step_editors.blank_local}
    />
    :world_step(id) => <WorldStepEditor
      id={id}
      saved={plan.world_steps.get(id) else step_editors.blank_world(plan)}
    />
    :game => <GameEditor saved={plan}/>
    :file(opened_file) => <FileDialog file={opened_file}/>
  }
}
