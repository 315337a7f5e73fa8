// With no server, a file is how a launch gets from one studio's browser to another's.
import browser
import icons { Icon }
import uploads
import widgets/dialog
import widgets/menus
import widgets/toasts
import ../overlay
import ../rules/launch_file
import ../state

type Replacement = blank | example

pub view FileMenu(on.blank) {
  var offered: Replacement? = none

  // This is a task because, on a page that imports the router, a question from one of these
  // handlers is withdrawn if no key or pointer has been pressed yet, as with an assistive tool's
  // click.
  task ask_and_replace {
    run while @offered is not none

    replacement = copy @offered else return
    match replacement {
      :blank => if await may_replace("an empty plan") {
        state.start_blank()
        await on.blank()
      }
      :example => if await may_replace("the example") { state.start_example() }
    }

    @offered = none
  }

  action open_file(file: File) {
    skip if running

    text = await Files.read_text(file) else ""
    opened = launch_file.open(text) else {
      toasts.show("That isn't a launch file, or it breaks the launch's rules.", kind: :error)
      return
    }

    overlay.open(:file(opened))
  }

  <uploads.FileButton
    class="ghost icon"
    aria-label="Open a launch file"
    data-tip="Open a launch file"
    accept=".json"
    multiple={false}
    on.files={for file in value { open_file(file) }}
  >
    <Icon name={icons.folder_open}/>
  </uploads.FileButton>
  <button
    class="ghost icon"
    aria-label="Download this launch"
    data-tip="Download this launch"
    on.click={Files.download(File([state.as_json()], "launch.json"))}
  >
    <Icon name={icons.download}/>
  </button>
  <menus.Menu class="ghost">
    view label() { <Icon name={icons.plus}/>"New" }
    <menus.MenuItem on.click={@offered = :blank}>"Empty plan"</menus.MenuItem>
    <menus.MenuItem on.click={@offered = :example}>"Example launch"</menus.MenuItem>
  </menus.Menu>
}

fn may_replace(replacement: Str) -> Bool {
  question = "Replace {state.run.plan.game} with {replacement}?"
  await dialog.confirm(
    question,
    detail: "To keep this launch, download it first.",
    accept: "Replace",
    is_destructive: true,
  )
}
