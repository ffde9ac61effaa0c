// Runs the view on the terminal until it's quit or stopped, and decides when its files are used.
import screen_io { ScreenIo }
import sockets { SignalQueue }
import tasks
import terminal { Screen }
import unix { SignalKind, Terminal }
import extra/term_ui as ui
import ./alt_escape { WithoutAltEscape }
import ./backlog { Backlog, BackloggedScreen, Unsent }
import ./files { Paths }
import ./filing { LastSave, State }
import ./view

// How long the program has to finish after a signal such as SIGTERM.
const time_to_stop = 5s
const save_interval = 250ms

// Every signal that would end the program, and that it can catch.
const ending_signals: List<SignalKind> = SignalKind.all.filter(kind => {
  kind.can_be_received and kind is not :winch | :chld | :cont | :tstp
})

const screen_options = ui.Options { uses_mouse: false }

pub data UnusableTerminal { reason: Text }

pub UnusableTerminal is Shown {
  fn text(self) -> Text { "can't use the terminal: {@reason}" }
}

// A save that fails is tried again at the timer's next beat.
fn save_if_due(paths: Paths, edit state: State, is_suspending: Bool) {
  // The timer won't run while Ctrl-Z has the program stopped, and an export needs the diagram to
  // have a file.
  is_urgent = is_suspending or (state.app.wants_export and state.file is :not_created)
  if state.app.is_unsaved and (ui.every("save", save_interval) or is_urgent) {
    filing.save_or_warn(paths, edit state)
  }
}

// Returns true if a signal has arrived or the terminal has closed.
fn is_stopped(signals: SignalQueue) -> Bool {
  received = signals.next(wait: 0s)
  exit_by(received)
  received is not none or tasks.is_canceled() or not Terminal.is_terminal(:output)
}

fn run_pass(paths: Paths, edit state: State, signals: SignalQueue) {
  var is_suspending = false
  ui.intercept_keys(event => {
    is_suspending = event is :key(:char('z'), :ctrl)

    // The library would work through all the keys that it has read, and use up the time to stop.
    if not is_stopped(signals) { return false }
    ui.quit()
    true
  })

  view.show(edit state.app)
  if replace(edit state.app.wants_reload, false) { filing.reload_or_warn(paths, edit state) }
  save_if_due(paths, edit state, is_suspending)
  if replace(edit state.app.wants_export, false) { filing.export_or_warn(paths, edit state) }
}

fn run_view(paths: Paths, edit state: State, screen: Screen, signals: SignalQueue) -> ui.Ending {
  with ScreenIo = screen.io(),
      ScreenIo = BackloggedScreen { screen },
      ScreenIo = WithoutAltEscape {} {
    ui.run(edit state, screen_options, (edit draft, edit provider) => with ui.View = edit provider {
      run_pass(paths, edit draft, signals)
    })
  }
}

// Runs `f` on the full screen, and cancels it at a signal, unless `f` reads that first.
fn on_screen(f: fn(Screen, SignalQueue) -> ui.Ending) -> ui.Ending {
  (ending, received) = terminal.full_screen(time_to_stop, screen => {
    // A queue outside the full screen wouldn't get the signals that that catches.
    sockets.receive_signals(ending_signals, signals => {
      tasks.cancel_when(() => f(screen, signals), () => exit_by(signals.next()))
    })
  }) catch e {
    fail UnusableTerminal { reason: "{e}" }
  }

  exit_by(received)
  ending
}

// If a signal stopped the program, it exits by that signal once main has returned.
fn exit_by(received: SignalKind?) {
  if received is some(signal) { Signals.exit_with_signal(signal) }
}

// Neither the signal that ended the view nor a second one can cut `f` short.
fn despite_signals(f: fn()) {
  sockets.ignore_signals([:int], () => tasks.uncanceled(forever, f))
}

pub fn run(paths: Paths) -> ui.Ending {
  var state = filing.open(paths), last_save = LastSave.done

  // The signals are caught to the very end, so that a second one can't cut a rescue short.
  sockets.receive_signals(ending_signals, _ => {
    // The last save comes before the screen is put back, which a stalled terminal can hold up.
    ending = on_screen((screen, signals) => with Backlog = Unsent {} {
      view_ending = run_view(paths, edit state, screen, signals)
      despite_signals(() => last_save = filing.save_or_rescue(paths, edit state))
      backlog.write_out()
      view_ending
    }) catch e {
      last_save.report(state.app.sheet.diagram)
      fail e
    }

    last_save.report(state.app.sheet.diagram)
    ending
  })
}
