// Helpers for the tests that run the real main on a simulated machine. Time is simulated, so
// waiting takes none.
import extra/tui
import server/scenarios {
  HostProcess, becomes_true, main_host, read_file, start_command, wait, write_file,
}
import ../diagram { Diagram, Place }
import ../main
import ../saved

// This isn't quite the same diagram as `sketches.shop`, which says how they differ.
pub const example_file: Str = embed "../../examples/shop.json"

pub fn example() -> Diagram {
  saved.decode(example_file) catch e { panic("{e.reason}") }
}

// Returns the keys that add a queue to the example, when it has just been opened.
pub fn add_queue(name: Str) -> Text { "jjju{name}\r" }

// Returns the diagram that those keys make.
pub fn example_with(queue: Str) -> Diagram {
  var diagram = example()
  diagram.add_node(queue, :queue, Place { column: 0, row: 3 })
  diagram
}

// Each of these is the keys for one edit, undo or redo.
pub const some_edits: List<Text> = ["juone\r", "lrtwo\r", "x", "\tx", "z", "y", "\r2\r"]

// Makes a wrong edit to a file, which leaves billing with no sample.
pub fn relabeled(file: Str) -> Text { file.replace("order.*.paid", "order.*.payed") }

// This is what another program usually writes over the example.
pub fn relabeled_file() -> Text { relabeled(example_file) }

// Runs the scene on a machine that has just these files.
pub fn with_files(files: [(Str, [u8])], scene: fn()) {
  scenarios.run(main.main, autostart: false, files: files, scene)
}

pub fn with_example(scene: fn()) { with_files([("d.json", example_file)], scene) }

pub fn saved_diagram(path: Str) -> Diagram {
  saved.decode(read_file(path) else panic("it's missing"))
}

pub fn all_files() -> Map<Text, List<u8>> { main_host().edit_disk(disk => copy disk.files) }

pub fn remove_file(path: Str) {
  main_host().edit_disk(disk => { _ = disk.files.swap_remove(path) })
}

pub fn screen(app: HostProcess) -> Text {
  var pane = tui.Pane.new(80, 24, 0)
  _ = pane.push(app.terminal_output().bytes)
  pane.frame(0).text()
}

// Types the keys in one write, and waits for the screen to show the text.
pub fn press(app: HostProcess, keys: Str, expected: Str) {
  app.type_text(keys)
  expect becomes_true(10s, () => screen(app).contains(expected))
}

// Types the keys one at a time, so that an Esc isn't taken as Alt with the next key.
pub fn type_separately(app: HostProcess, keys: Str) {
  for key in keys.chars {
    app.type_text("{key}")
    if key == '\x1b' { wait(60ms) }
  }
}

pub fn open(arguments: Str) -> HostProcess {
  app = start_command(arguments, has_terminal: true)
  press(app, "", "quit")
  app
}

// Returns an editor that can't save its new queue, spare, as another program has changed d.json.
pub fn open_with_conflict(theirs: Str = relabeled_file()) -> HostProcess {
  app = open("d.json")
  write_file("d.json", theirs)
  press(app, add_queue("spare"), "Not saved")
  app
}

pub fn quit(app: HostProcess) -> Int? {
  app.type_text("q")
  app.wait_for_exit(10s)
}
