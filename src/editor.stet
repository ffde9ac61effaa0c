// Runs the view on the terminal, and reads and writes the files that it asks for.
import io
import screen_io { ScreenIo }
import sockets { SignalQueue }
import tasks
import terminal { Screen }
import unix { SignalKind, Terminal }
import extra/term_ui as ui
import ./alt_escape { WithoutAltEscape }
import ./app { App, Notice }
import ./backlog { Backlog, BackloggedScreen, Unsent }
import ./diagram { Diagram }
import ./files { OpenFile, Paths }
import ./promises
import ./saved
import ./view

// How long the program has to finish after a signal such as SIGTERM.
const time_to_stop = 5s
const save_interval = 250ms

// Every signal that would end the program, and that it can catch.
const ending_signals: List<SignalKind> = SignalKind.all.filter(kind => {
  kind.can_be_received and kind is not :winch | :chld | :cont | :tstp
})

const screen_options = ui.Options { uses_mouse: false }

data State { app: App, file: OpenFile }

pub data Failure { message: Text }

pub Failure is Shown {
  fn text(self) -> Text { @message }
}

fn save(paths: Paths, edit state: State) {
  state.file.save(paths.diagram, state.app.sheet.diagram)
  state.app.mark_saved()
}

fn reload(paths: Paths, edit state: State) {
  // **No file is replaced or removed.**
  claim never uses files except [files.read, io.save_new]
  claim if fails { identical(state, old state) }
  claim if succeeds {
    last files.reopen(path) returned opened
      and identical(path, paths.diagram)
      and state.app.sheet.diagram == opened.1
  }

  // Nothing is left for the next save to write over what was just read.
  claim if succeeds { not state.app.is_unsaved and state.app.save_problem is none }

  // **No work is lost.** An unsaved diagram is still on the screen, or has been rescued.
  spec mine = (old state).app.sheet.diagram
  claim if (old state).app.is_unsaved and state.app.sheet.diagram != mine {
    last files.rescue(_, rescued, _) returned _ and rescued == mine
  }

  (file, diagram) = files.reopen(paths.diagram)
  if diagram == state.app.sheet.diagram {
    state.app.inform("Already up to date")
  } else {
    var message = "Reloaded"
    if state.app.is_unsaved {
      path = files.rescue(paths.name, state.app.sheet.diagram, reserved: paths.document) catch e {
        fail Failure { message: "can't rescue the unsaved diagram: {e.reason}" }
      }

      message += ". The unsaved diagram is in {path.display()}"
    }

    state.app.reload(diagram)
    state.app.notice = Notice { text: message, wraps: true }
  }

  state.file = file
  state.app.mark_saved()
}

fn reload_if_asked(paths: Paths, edit state: State) {
  if not replace(edit state.app.wants_reload, false) { return }
  reload(paths, edit state) catch e {
    // The path is left out, since it's the diagram's own.
    reason: Text = match e {
      io.Error(unread) => "{unread.reason}"
      else => "{e}"
    }

    state.app.notice = Notice { text: "Not reloaded: {reason}", is_problem: true, wraps: true }
  }
}

// Editing goes on after a save fails, and the save is tried again.
fn write_files(paths: Paths, edit state: State, is_suspending: Bool) {
  // The timer won't run while Ctrl-Z has the program stopped, and an export needs the diagram to
  // have a file.
  is_urgent = is_suspending or (state.app.wants_export and state.file is :not_created)
  if state.app.is_unsaved and (ui.every("save", save_interval) or is_urgent) {
    save(paths, edit state) catch e { state.app.save_problem = "{e}" }
  }

  if replace(edit state.app.wants_export, false) {
    state.file.export(paths, state.app.sheet.diagram) catch e {
      hint = if e is files.Failure(:changed_elsewhere) { " (R reloads it)" } else { "" }
      return state.app.warn("Not exported: {e}{hint}")
    }

    // The count comes first, since a long path would push it off the screen.
    sheet = state.app.sheet
    count: Text = if sheet.diagram.promise_count() > 0 {
      "{promises.summary(sheet.verdicts)}. "
    } else {
      ""
    }

    state.app.inform("{count}Exported to {paths.document.display()}")
  }
}

// Returns true if a signal has arrived or the terminal has closed.
fn is_stopped(signals: SignalQueue) -> Bool {
  received = signals.next(wait: 0s)
  exit_by(received)
  received is not none or tasks.is_canceled() or not Terminal.is_terminal(:output)
}

fn run_pass(paths: Paths, edit state: State, signals: SignalQueue) {
  var is_suspending = false
  ui.intercept_keys(event => {
    is_suspending = event is :key(:char('z'), :ctrl)

    // The library would work through all the keys that it has read, and use up the time to stop.
    if not is_stopped(signals) { return false }
    ui.quit()
    true
  })

  view.show(edit state.app)
  reload_if_asked(paths, edit state)
  write_files(paths, edit state, is_suspending)
}

fn run_view(paths: Paths, edit state: State, screen: Screen, signals: SignalQueue) -> ui.Ending {
  with ScreenIo = screen.io(),
      ScreenIo = BackloggedScreen { screen },
      ScreenIo = WithoutAltEscape {} {
    ui.run(edit state, screen_options, (edit draft, edit provider) => with ui.View = edit provider {
      run_pass(paths, edit draft, signals)
    })
  }
}

// Runs `f` on the full screen, and cancels it at a signal, unless `f` reads that first.
fn on_screen(f: fn(Screen, SignalQueue) -> ui.Ending) -> ui.Ending {
  (ending, received) = terminal.full_screen(time_to_stop, screen => {
    // A queue outside the full screen wouldn't get the signals that that catches.
    sockets.receive_signals(ending_signals, signals => {
      tasks.cancel_when(() => f(screen, signals), () => exit_by(signals.next()))
    })
  }) catch e {
    fail Failure { message: "can't use the terminal: {e}" }
  }

  exit_by(received)
  ending
}

// If a signal stopped the program, it exits by that signal once main has returned.
fn exit_by(received: SignalKind?) {
  if received is some(signal) { Signals.exit_with_signal(signal) }
}

// Neither the signal that ended the view nor a second one can cut `f` short.
fn despite_signals(f: fn()) {
  sockets.ignore_signals([:int], () => tasks.uncanceled(forever, f))
}

// Says why the last save failed, and where the diagram went instead.
type LastSave = done | rescued(message: Text) | unwritten(message: Text)

fn save_or_rescue(paths: Paths, edit state: State) -> LastSave {
  if not state.app.is_unsaved { return :done }

  save(paths, edit state) catch unsaved {
    path = files.rescue(paths.name, state.app.sheet.diagram) catch unrescued {
      return :unwritten("can't save the diagram ({unsaved}) or rescue it ({unrescued})")
    }

    return :rescued("can't save the diagram ({unsaved}), so it's in {path.display()}")
  }

  :done
}

// Fails unless the diagram's own file is up to date.
fn LastSave.report(self, diagram: Diagram) {
  match self {
    :done => {}
    :rescued(message) => fail Failure { message }
    :unwritten(message) => {
      Console.print(saved.encode(diagram))
      fail Failure { message: "{message}, so it's printed above" }
    }
  }
}

pub fn run(paths: Paths) -> ui.Ending {
  (file, diagram) = files.open(paths.diagram)
  var state = State { app: App.new(paths.diagram.display(), diagram), file }
  var last_save = LastSave.done

  // The signals are caught to the very end, so that a second one can't cut a rescue short.
  sockets.receive_signals(ending_signals, _ => {
    // The last save comes before the screen is put back, which a stalled terminal can hold up.
    ending = on_screen((screen, signals) => with Backlog = Unsent {} {
      view_ending = run_view(paths, edit state, screen, signals)
      despite_signals(() => last_save = save_or_rescue(paths, edit state))
      backlog.write_out()
      view_ending
    }) catch e {
      last_save.report(state.app.sheet.diagram)
      fail e
    }

    last_save.report(state.app.sheet.diagram)
    ending
  })
}
