// routemap DIAGRAM [--out FILE] [--export | --check]
import cli
import io
import screen_io { ScreenIo }
import system
import terminal
import extra/term_ui as ui
import ./app { App }
import ./diagram { Diagram }
import ./files { Paths }
import ./view

// Draws publishers, routing points and queues, and shows where each sample topic goes. DIAGRAM is
// a JSON file.
data Options {
  diagram: cli.File,
  out: cli.File?,  // where to export (NAME.routing.txt in this folder, for NAME.json)
  export: Bool,    // export the picture and its tables, without opening the screen
  check: Bool,     // exit with 1 if the export isn't in step with the diagram
} where not (export and check), "choose one of --export and --check"

Options is cli.Cli { diagram as "DIAGRAM", out as "-o --out" }

// How long the program has to finish after a signal such as SIGTERM.
const time_to_stop = 5s

// Without Alt, a key that's typed just after Esc isn't lost.
const screen_options = ui.Options { uses_mouse: false, uses_alt: false }

// Takes over the terminal, runs the view until it ends, and then puts the terminal back.
fn run_on_screen(edit app: App) -> ui.Ending {
  (ending, received) = terminal.full_screen(time_to_stop, screen => with ScreenIo = screen.io() {
    ui.run(edit app, screen_options, (edit draft, edit provider) => with ui.View = edit provider {
      view.show(edit draft)
    })
  })

  // If a signal stopped the program, it exits by that signal once main has returned.
  if received is some(signal) { Signals.exit_with_signal(signal) }
  ending
}

fn edit_on_screen(chosen: Paths) -> u8 {
  diagram = files.read_diagram(chosen.diagram) catch io.Error { reason: :missing, .. } {
    Diagram.new()
  }

  var app = App.new(chosen.diagram.display(), diagram)
  ending = run_on_screen(edit app) catch e { return complain("can't use the terminal: {e}") }

  match ending {
    :quit => 0
    :interrupted => 130  // as a shell reports Ctrl-C
  }
}

fn export(chosen: Paths) -> u8 {
  files.export(chosen, files.read_diagram(chosen.diagram))
  0
}

fn check(chosen: Paths) -> u8 {
  if files.is_in_step(chosen, files.read_diagram(chosen.diagram)) { return 0 }
  io.report(1, "routemap: {chosen.document.display()} isn't in step with the diagram")
}

// 1 is kept for a check that finds a difference.
fn complain(message: Str) -> u8 { io.report(2, "routemap: {system.unquoted_line(message)}") }

fn run(options: Options, chosen: Paths) -> u8 {
  if options.export { return export(chosen) }
  if options.check { return check(chosen) }
  edit_on_screen(chosen)
}

fn main() -> u8 {
  options = cli.read<Options>("routemap") catch e { return cli.report(e) }
  (before_slash, after_slash) = options.diagram.text().cut_last('/')
  name = (after_slash else before_slash).trim_suffix(".json")
  chosen = Paths {
    diagram: options.diagram.path(),
    document: if options.out is some(file) { file.path() } else { "./{name}.routing.txt" },
  }

  run(options, chosen) catch e { complain("{e}") }
}
