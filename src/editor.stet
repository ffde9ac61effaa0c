// Runs the view on the terminal until it's quit or stopped, and decides when its files are used.
import screen_io { ScreenIo }
import sockets { SignalQueue }
import tasks
import terminal { Screen }
import unix { SignalKind, Terminal }
import extra/term_ui as ui
import ./alt_escape { WithoutAltEscape }
import ./backlog { Backlog, BackloggedScreen, Unsent }
import ./files { Paths }
import ./filing { LastSave, State }
import ./view

// How long the program has to finish after a signal such as SIGTERM.
const time_to_stop = 5s
const save_interval = 250ms

// Every signal that would end the program, and that it can catch.
const ending_signals: List<SignalKind> = SignalKind.all.filter(kind => {
  kind.can_be_received and kind is not :winch | :chld | :cont | :tstp
})

const screen_options = ui.Options { uses_mouse: false }

pub data UnusableTerminal { reason: Text }

pub UnusableTerminal is Shown {
  fn text(self) -> Text { "can't use the terminal: {@reason}" }
}

// The editor stops in this order, which keeps the diagram safe even if a signal leaves only
// `time_to_stop`, and the terminal has stalled.
pub fn run(paths: Paths) -> ui.Ending {
  var state = filing.open(paths), last_save = LastSave.done

  // Signals are caught from here to the very end, so that none ends the program between two steps.
  sockets.receive_signals(ending_signals, _ => {
    ending = on_screen((screen, signals) => with Backlog = Unsent {} {
      // 1. The view ends, at q, Ctrl-C, a signal or the terminal closing. Its output goes through
      //    the backlog, so a stalled terminal can't keep it from noticing a signal.
      view_ending = run_view(paths, edit state, screen, signals)

      // 2. The diagram is saved or rescued. This has to come before any wait for the terminal.
      despite_signals(() => last_save = filing.save_or_rescue(paths, edit state))

      // 3. The rest of the output is written, and `on_screen` puts the shell's screen back. Either
      //    may block for ever.
      backlog.write_out()
      view_ending
    }) catch e {
      last_save.report(state.app.sheet.diagram)
      fail e
    }

    // 4. A save that failed is reported, now that the message will stay on the screen. That
    //    outranks a failure of the terminal, so the `catch` above does it too.
    last_save.report(state.app.sheet.diagram)

    // 5. Once main has returned, the program exits by the signal that stopped it, if one did.
    ending
  })
}

// Runs `f` on the full screen, and cancels it at a signal, unless `f` reads that first.
fn on_screen(f: fn(Screen, SignalQueue) -> ui.Ending) -> ui.Ending {
  (ending, received) = terminal.full_screen(time_to_stop, screen => {
    // A queue outside the full screen wouldn't get the signals that that catches.
    sockets.receive_signals(ending_signals, signals => {
      tasks.cancel_when(() => f(screen, signals), () => set_exit_signal(signals.next()))
    })
  }) catch e {
    fail UnusableTerminal { reason: "{e}" }
  }

  set_exit_signal(received)
  ending
}

// Has the program exit by this signal, if there's one, once main has returned.
fn set_exit_signal(received: SignalKind?) {
  if received is some(signal) { Signals.exit_with_signal(signal) }
}

// Neither the signal that ended the view nor a second one can cut `f` short. SIGINT is dropped,
// since `terminal.full_screen` takes that as a second Ctrl-C, and would end the program at once.
// After any other, it still allows `time_to_stop`.
fn despite_signals(f: fn()) {
  sockets.ignore_signals([:int], () => tasks.uncanceled(forever, f))
}

fn run_view(paths: Paths, edit state: State, screen: Screen, signals: SignalQueue) -> ui.Ending {
  with ScreenIo = screen.io(),
      ScreenIo = BackloggedScreen { screen },
      ScreenIo = WithoutAltEscape {} {
    ui.run(edit state, screen_options, (edit draft, edit provider) => with ui.View = edit provider {
      run_pass(paths, edit draft, signals)
    })
  }
}

// This runs several times for each key or timer. Each `ui.intercept_keys` costs every key one more
// pass of the whole view, so the editor's own work on a key shares just one.
fn run_pass(paths: Paths, edit state: State, signals: SignalQueue) {
  ui.intercept_keys(event => {
    if event is :key(:char('z'), :ctrl) { save_before_suspending(paths, edit state) }
    quit_if_stopped(signals)
  })

  view.show(edit state.app)
  if replace(edit state.app.wants_reload, false) { filing.reload_or_warn(paths, edit state) }
  save_if_due(paths, edit state)
  if replace(edit state.app.wants_export, false) { filing.export_or_warn(paths, edit state) }
}

// The save's timer won't run while Ctrl-Z has the program stopped.
fn save_before_suspending(paths: Paths, edit state: State) {
  if state.app.is_unsaved { filing.save_or_warn(paths, edit state) }
}

// If a signal has arrived or the terminal has closed, this ends the view, and returns true to drop
// the key. The library would work through all the keys that it has read, and use up the time to
// stop.
fn quit_if_stopped(signals: SignalQueue) -> Bool {
  received = signals.next(wait: 0s)
  set_exit_signal(received)
  is_stopped = received is not none or tasks.is_canceled() or not Terminal.is_terminal(:output)
  if is_stopped { ui.quit() }
  is_stopped
}

// A save that fails is tried again at the timer's next beat.
fn save_if_due(paths: Paths, edit state: State) {
  // An export needs the diagram to have a file.
  is_urgent = state.app.wants_export and state.file is :not_created
  if state.app.is_unsaved and (ui.every("save", save_interval) or is_urgent) {
    filing.save_or_warn(paths, edit state)
  }
}
