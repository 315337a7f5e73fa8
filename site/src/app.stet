import icons { Icon }
import widgets/dialog
import widgets/toasts
import widgets/tooltips
import ./overlay
import ./state
import ./views/clock_bar { ClockBar }
import ./views/desks { Desks }
import ./views/hold_dialog { HoldDialog }
import ./views/overview { Overview }
import ./views/warnings { Warnings }

view Page() {
  <div class="page">
    <header class="masthead">
      <hgroup>
        <p><Icon name={icons.sunrise}/>"Launch Around the Clock"</p>
        <h1>{state.run.plan.game}</h1>
      </hgroup>
      <div class="tools">
        <button
          class="ghost icon"
          aria-label="Undo"
          disabled={not state.can_undo}
          on.click={state.undo_change()}
        >
          <Icon name={icons.undo_2}/>
        </button>
        <button
          class="ghost icon"
          aria-label="Redo"
          disabled={not state.can_redo}
          on.click={state.redo_change()}
        >
          <Icon name={icons.redo_2}/>
        </button>
      </div>
    </header>
    <main>
      <ClockBar/>
      <Overview/>
      <Warnings/>
      <Desks/>
    </main>
    <OpenDialog/>
    <dialog.ConfirmDialog/>
    <toasts.ToastList/>
    <tooltips.Tooltips/>
  </div>
}

view OpenDialog() {
  opened = overlay.current else return

  match opened {
    :hold(id) => <HoldDialog id={id} key={id}/>
  }
}
