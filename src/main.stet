// routemap DIAGRAM [--out FILE] [--export | --check]
import cli
import io
import system
import ./diagram { Diagram }
import ./editor
import ./files { Paths }
import ./promises { breaks_its_promise }
import ./traces { trace_all }

// **An export never replaces a diagram.** The other two ways to write are a save and a rescue.
claim before io.save_or_print(out, _) inside files.export {
  last files.holds_diagram(path) returned false and identical(out, some(path))
}

claim never uses files except [files.read, io.save_or_print, files.OpenFile.save, files.rescue]

// Draws publishers, routing points and queues, and shows where each sample topic goes. DIAGRAM is
// a JSON file, which is saved as it changes, and is created if it's missing. --export and --check
// exit with 3 if a promise is broken.
data Options {
  diagram: cli.File,
  out: cli.File?,  // where to export (NAME.routing.txt in this folder, for NAME.json)
  export: Bool,    // export the picture and its tables, without opening the screen
  check: Bool,     // exit with 1 if the export isn't in step with the diagram
} where not (export and check), "choose one of --export and --check"

Options is cli.Cli { diagram as "DIAGRAM", out as "-o --out" }

fn edit_on_screen(chosen: Paths) -> u8 {
  match editor.run(chosen) {
    :quit => 0
    :interrupted => 130  // as a shell reports Ctrl-C
  }
}

const broken_status: u8 = 3

// Lists what's broken on standard error, and returns true if anything is.
fn report_broken(diagram: Diagram) -> Bool {
  claim result == any trace in trace_all(diagram) { breaks_its_promise(diagram, trace) }

  lines = promises.broken_lines(diagram)
  for line in lines { io.print_error(line) }
  not lines.is_empty()
}

fn export(chosen: Paths, diagram: Diagram) -> u8 {
  claim if succeeds {
    (result == 3) == any trace in trace_all(diagram) { breaks_its_promise(diagram, trace) }
  }

  files.export(chosen, diagram)
  if report_broken(diagram) { broken_status } else { 0 }
}

fn check(chosen: Paths, diagram: Diagram) -> u8 {
  claim never uses files except [files.read]
  claim if succeeds {
    (result == 3) == any trace in trace_all(diagram) { breaks_its_promise(diagram, trace) }
  }

  // This comes first, since a document that can't be read outranks a broken promise.
  is_in_step = files.is_in_step(chosen, diagram)
  if report_broken(diagram) { return broken_status }
  if is_in_step { return 0 }
  io.report(1, "routemap: {chosen.document.display()} isn't in step with the diagram")
}

// 1 is kept for a check that finds a difference, and 3 for a broken promise.
fn complain(message: Str) -> u8 { io.report(2, "routemap: {system.unquoted_line(message)}") }

fn run(options: Options, chosen: Paths) -> u8 {
  // Only an export and the editor write files, and `--check` starts neither.
  claim never uses files except [files.read, files.export, editor.run]
  claim if options.check { files.export never called and editor.run never called }

  if options.export { return export(chosen, files.read_diagram(chosen.diagram)) }
  if options.check { return check(chosen, files.read_diagram(chosen.diagram)) }
  edit_on_screen(chosen)
}

fn main() -> u8 {
  options = cli.read<Options>("routemap") catch e { return cli.report(e) }
  name = files.file_name(options.diagram.text()).trim_suffix(".json")
  chosen = Paths {
    diagram: options.diagram.path(),
    document: if options.out is some(file) { file.path() } else { "./{name}.routing.txt" },
    name,
  }

  run(options, chosen) catch e { complain("{e}") }
}
