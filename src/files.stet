// The files that the program uses: the diagram, the document that's exported from it, and a rescue
// file for a diagram that can't be saved.
import io
import ./diagram { Diagram }
import ./report
import ./saved

// `name` is the NAME of NAME.json, which a rescue file is named after.
pub data Paths { diagram: Path, document: Path, name: Text }

pub type Failure =
  | unreadable(reason: Text)
  | same_file
  | other_diagram
  | changed_elsewhere
  | removed
  | no_file_yet
  | not_a_file

pub Failure is Shown {
  fn text(self) -> Text {
    match self {
      :unreadable(reason) => "that file isn't a diagram: {reason}"
      :same_file => "the export would overwrite the diagram"
      :other_diagram => "the export would overwrite another diagram"
      :changed_elsewhere => "another program has changed the file"
      :removed => "another program has moved or removed the file"
      :no_file_yet => "the diagram has no file yet"
      :not_a_file => "a pipe or a device can't be read again"
    }
  }
}

fn decode(contents: [u8]) -> Diagram {
  saved.decode(contents) catch saved.Unreadable(e) { fail Failure.unreadable(e.reason) }
}

pub fn read_diagram(path: Path) -> Diagram { decode(io.read(path)) }

// A diagram's file while it's being edited.
pub type OpenFile {
  // The version that the editor last read or saved. Any other is someone else's.
  own_contents: Frozen<List<u8>>? = none,
  // A save may only create the file if the editor has never found one there, whoever wrote it.
  pub readonly is_new: Bool = false,
  is_from_pipe: Bool = false,
}

fn is_pipe_or_device(path: Path) -> Bool {
  io.stat(path) is some(stat) and stat.kind is not :file | :folder
}

fn open_existing(path: Path) -> (OpenFile, Diagram) {
  is_from_pipe = is_pipe_or_device(path)
  contents = io.read(path)
  (OpenFile { own_contents: Frozen.of(contents), is_from_pipe }, decode(contents))
}

// A file that's missing is an empty diagram, and isn't created until that's changed.
pub fn open(path: Path) -> (OpenFile, Diagram) {
  open_existing(path) catch io.Error { reason: :missing, .. } {
    (OpenFile { is_new: true }, Diagram.new())
  }
}

// Fails if the file is missing, or is a pipe, where a read could wait for ever.
pub fn reopen(path: Path) -> (OpenFile, Diagram) {
  if is_pipe_or_device(path) { fail Failure.not_a_file }
  open_existing(path)
}

// Returns none unless there's a plain file, since a read of a pipe could wait for ever.
fn read_plain_file(path: Path) -> List<u8>? {
  if io.stat(path)?.kind == :file { io.read(path) } else { none }
}

fn OpenFile.check_own(edit self, found: [u8]) {
  @is_new = false
  if not (@own_contents is some(own) and own.value == found) { fail Failure.changed_elsewhere }
}

// The screen is frozen while a save waits for another editor's.
const max_wait = 2s

pub fn OpenFile.save(edit self, path: Path, diagram: Diagram) {
  contents = saved.encode(diagram).into_bytes()
  io.update(path, wait: max_wait, found => {
    match found {
      // If someone else has saved this very diagram, nothing is written.
      some(bytes) => if bytes != contents { @check_own(bytes) }
      none => if not @is_new { fail Failure.removed }
    }

    copy contents
  }) catch io.Error(e) {
    // It may have been written even so. Unless it can be read back, that isn't taken on trust.
    is_written = (read_plain_file(path) == contents) catch _ { false }
    if is_written { self = OpenFile { own_contents: Frozen.of(contents) } }
    fail e
  }

  self = OpenFile { own_contents: Frozen.of(contents) }
}

// Writes the diagram to the first free rescue file in the working folder, and returns its path. The
// name that `reserved` ends with isn't free, though there may be no such file yet.
pub fn rescue(name: Str, diagram: Diagram, reserved: Path? = none) -> Path {
  // **A rescue replaces nothing.** It only saves under a name that's free.
  claim never uses files except [io.save_new]

  contents = saved.encode(diagram)
  var number = 0
  loop {
    number += 1
    path: Path = if number == 1 { "./{name}.rescue.json" } else { "./{name}.{number}.rescue.json" }
    if reserved is some(other) and file_name(other) == file_name(path) { continue }

    // A name is busy while another editor is taking it.
    io.save_new(path, contents, wait: 0s) catch io.Error { reason: :exists | :busy, .. } {
      continue
    }

    return path
  }
}

fn file_name(path: Path) -> Text {
  shown = path.display()
  (before_slash, after_slash) = shown.cut_last('/')
  after_slash else before_slash
}

// A new diagram has no file yet, and only `is_within` can compare paths that lead to nothing. But
// it fails on a pipe, so it's kept for that case.
fn Paths.check_apart(self) {
  are_one_file = if io.exists(@document) or io.exists(@diagram) {
    io.is_same_file(@document, @diagram)
  } else {
    io.is_within(@document, @diagram)
  }

  if are_one_file { fail Failure.same_file }
}

// Fails if the file can't be read, since it may be a diagram. A pipe or a device isn't read.
pub fn holds_diagram(path: Path) -> Bool {
  if not (io.stat(path) is some(stat) and stat.kind is :file and stat.size > 0) { return false }

  // An older export can have hundreds of megabytes, and its start is enough to tell.
  if io.open(path).read_exact(0, 64) is some(start) and not saved.could_start(start) {
    return false
  }

  _ = saved.decode(io.read(path)) catch saved.Unreadable(_) { return false }
  true
}

pub fn export(paths: Paths, diagram: Diagram) {
  paths.check_apart()

  // This can take seconds, in which a diagram could appear, so it comes before the check.
  document = report.document(diagram)
  if holds_diagram(paths.document) { fail Failure.other_diagram }
  io.save_or_print(paths.document, add => add(document))
}

// If the diagram's file has changed or isn't there, the document may be newer than what's on the
// screen. A pipe can't be read a second time, so what came from one is taken to be current.
pub fn OpenFile.export(edit self, paths: Paths, diagram: Diagram) {
  if read_plain_file(paths.diagram) is some(found) {
    @check_own(found)
  } else if not @is_from_pipe {
    if not @is_new { fail Failure.removed }
    paths.check_apart()
    fail Failure.no_file_yet
  }

  export(paths, diagram)
}

// Returns true if the document is just what an export would write now. A checkout may have changed
// its line endings.
pub fn is_in_step(paths: Paths, diagram: Diagram) -> Bool {
  io.read(paths.document).replace("\r\n", "\n") == report.document(diagram)
}
