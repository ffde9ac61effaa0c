// Runs the view on the terminal, and writes the files that it asks for.
import screen_io { ScreenIo }
import terminal
import extra/term_ui as ui
import ./app { App, Notice }
import ./files { OpenFile, Paths }
import ./saved
import ./view

// How long the program has to finish after a signal such as SIGTERM.
const time_to_stop = 5s
const save_interval = 250ms

// Without Alt, a key that's typed just after Esc isn't lost.
const screen_options = ui.Options { uses_mouse: false, uses_alt: false }

data State { app: App, file: OpenFile }

pub data Failure { message: Text }

pub Failure is Shown {
  fn text(self) -> Text { @message }
}

fn save(paths: Paths, edit state: State) {
  state.file.save(paths.diagram, state.app.sheet.diagram)
  state.app.is_unsaved = false
  state.app.save_problem = none
}

// Editing goes on after a save fails, and the save is tried again.
fn write_files(paths: Paths, edit state: State) {
  // The timer won't run while Ctrl-Z has the program stopped.
  var is_suspending = false
  ui.intercept_keys(event => {
    is_suspending = event is :key(:char('z'), :ctrl)
    false
  })

  if state.app.is_unsaved and (ui.every("save", save_interval) or is_suspending) {
    save(paths, edit state) catch e { state.app.save_problem = "{e}" }
  }

  if replace(edit state.app.wants_export, false) {
    state.file.export(paths, state.app.sheet.diagram) catch e {
      return state.app.warn("Not exported: {e}")
    }

    state.app.notice = Notice { text: "Exported to {paths.document.display()}" }
  }
}

pub fn run(paths: Paths) -> ui.Ending {
  (file, diagram) = files.open(paths.diagram)
  var state = State { app: App.new(paths.diagram.display(), diagram), file }
  (ending, received) = terminal.full_screen(time_to_stop, screen => with ScreenIo = screen.io() {
    ui.run(edit state, screen_options, (edit draft, edit provider) => with ui.View = edit provider {
      view.show(edit draft.app)
      write_files(paths, edit draft)
    })
  }) catch e {
    fail Failure { message: "can't use the terminal: {e}" }
  }

  // If a signal stopped the program, it exits by that signal once main has returned.
  if received is some(signal) { Signals.exit_with_signal(signal) }

  if state.app.is_unsaved {
    save(paths, edit state) catch e {
      Console.print(saved.encode(state.app.sheet.diagram))
      fail Failure { message: "can't save the diagram, so it's printed above: {e}" }
    }
  }

  ending
}
