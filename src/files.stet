// The files that the program uses: the diagram, the document that's exported from it, and a rescue
// file for a diagram that can't be saved.
import io
import ./diagram { Diagram }
import ./report
import ./saved

// `name` is the NAME of NAME.json, which a rescue file is named after.
pub data Paths { diagram: Path, document: Path, name: Text }

pub type Failure =
  | unreadable(reason: Text)
  | same_file
  | other_diagram
  | changed_elsewhere
  | removed
  | no_file_yet
  | not_a_file

pub Failure is Shown {
  fn text(self) -> Text {
    match self {
      :unreadable(reason) => "that file isn't a diagram: {reason}"
      :same_file => "the export would overwrite the diagram"
      :other_diagram => "the export would overwrite another diagram"
      :changed_elsewhere => "another program has changed the file"
      :removed => "another program has moved or removed the file"
      :no_file_yet => "the diagram has no file yet"
      :not_a_file => "a pipe or a device can't be read again"
    }
  }
}

fn decode(contents: [u8]) -> Diagram {
  saved.decode(contents) catch saved.Unreadable(e) { fail Failure.unreadable(e.reason) }
}

pub fn read_diagram(path: Path) -> Diagram { decode(io.read(path)) }

// What the editor knows of a diagram's file. Its own version is the one that it last read or saved,
// and any other is someone else's.
pub type OpenFile =
  // The editor has never found a file there, and only then may a save create one.
  | not_created
  // Another program created a new diagram's file, so no version is the editor's own.
  | created_elsewhere
  | own(contents: Frozen<List<u8>>)
  | from_pipe(contents: Frozen<List<u8>>)

fn is_pipe_or_device(path: Path) -> Bool {
  io.stat(path) is some(stat) and stat.kind is not :file | :folder
}

fn open_existing(path: Path) -> (OpenFile, Diagram) {
  is_from_pipe = is_pipe_or_device(path)
  contents = Frozen.of(io.read(path))
  (if is_from_pipe { :from_pipe(contents) } else { :own(contents) }, decode(contents.value))
}

// A file that's missing is an empty diagram, and isn't created until that's changed.
pub fn open(path: Path) -> (OpenFile, Diagram) {
  open_existing(path) catch io.Error { reason: :missing, .. } {
    (OpenFile.not_created, Diagram.new())
  }
}

// Fails if the file is missing, or is a pipe, where a read could wait for ever.
pub fn reopen(path: Path) -> (OpenFile, Diagram) {
  if is_pipe_or_device(path) { fail Failure.not_a_file }
  open_existing(path)
}

// Returns none unless there's a plain file. Ask before a read, since a pipe's could wait for ever.
fn plain_file_size(path: Path) -> Int? {
  if io.stat(path) is some(stat) and stat.kind is :file { stat.size } else { none }
}

fn read_plain_file(path: Path) -> List<u8>? {
  if plain_file_size(path) is none { none } else { io.read(path) }
}

// In these two, `found` is what's in the file now, or none if it's missing.
fn OpenFile.note_if_created(edit self, found: [u8]?) {
  if self is :not_created and found is not none { self = :created_elsewhere }
}

// Fails if another program has written, moved or removed the file.
fn OpenFile.check_untouched(self, found: [u8]?) {
  match found {
    some(bytes) => if not (self is :own(mine) | :from_pipe(mine) and mine.value == bytes) {
      fail Failure.changed_elsewhere
    }
    none => if self is not :not_created { fail Failure.removed }
  }
}

// The screen is frozen while a save waits for another editor's.
const max_wait = 2s

pub fn OpenFile.save(edit self, path: Path, diagram: Diagram) {
  contents = saved.encode(diagram).into_bytes()
  io.update(path, wait: max_wait, found => {
    // If someone else has saved this very diagram, nothing is written.
    if found != contents {
      @note_if_created(found)
      @check_untouched(found)
    }

    copy contents
  }) catch io.Error(e) {
    // It may have been written even so. Unless it can be read back, that isn't taken on trust.
    is_written = (read_plain_file(path) == contents) catch _ { false }
    if is_written { self = :own(Frozen.of(contents)) }
    fail e
  }

  self = :own(Frozen.of(contents))
}

// Writes the diagram to the first free rescue file in the working folder, and returns its path. The
// name that `reserved` ends with isn't free, though there may be no such file yet.
pub fn rescue(name: Str, diagram: Diagram, reserved: Path? = none) -> Path {
  // **A rescue replaces nothing.** It only saves under a name that's free.
  claim never uses files except [io.save_new]

  contents = saved.encode(diagram)
  var number = 0
  loop {
    number += 1
    path: Path = if number == 1 { "./{name}.rescue.json" } else { "./{name}.{number}.rescue.json" }
    if reserved is some(other) and file_name(other.display()) == file_name(path.display()) {
      continue
    }

    // A name is busy while another editor is taking it.
    io.save_new(path, contents, wait: 0s) catch io.Error { reason: :exists | :busy, .. } {
      continue
    }

    return path
  }
}

pub fn file_name(path: Str) -> Str {
  (before_slash, after_slash) = path.cut_last('/')
  after_slash else before_slash
}

// A new diagram has no file yet, and only `is_within` can compare paths that lead to nothing. But
// it fails on a pipe, so it's kept for that case.
fn Paths.are_one_file(self) -> Bool {
  if io.exists(@document) or io.exists(@diagram) {
    io.is_same_file(@document, @diagram)
  } else {
    io.is_within(@document, @diagram)
  }
}

// Fails if the file can't be read, since it may be a diagram. A pipe or a device isn't read.
pub fn holds_diagram(path: Path) -> Bool {
  if plain_file_size(path) is none | some(0) { return false }

  // An older export can have hundreds of megabytes, and its start is enough to tell.
  if io.open(path).read_exact(0, 64) is some(start) and not saved.could_start(start) {
    return false
  }

  _ = saved.decode(io.read(path)) catch saved.Unreadable(_) { return false }
  true
}

pub fn export(paths: Paths, diagram: Diagram) {
  if paths.are_one_file() { fail Failure.same_file }

  // This can take seconds, in which a diagram could appear, so it comes before the check.
  document = report.document(diagram)
  if holds_diagram(paths.document) { fail Failure.other_diagram }
  io.save_or_print(paths.document, add => add(document))
}

// If the diagram's file has changed or isn't there, the document may be newer than what's on the
// screen. A pipe can't be read a second time, so what came from one is taken to be current.
pub fn OpenFile.export(edit self, paths: Paths, diagram: Diagram) {
  found = read_plain_file(paths.diagram)
  @note_if_created(found)
  if not (self is :from_pipe(_) and found is none) { @check_untouched(found) }

  if self is :not_created {
    // Where both reasons apply, this gives the one that a first edit wouldn't cure.
    fail if paths.are_one_file() { Failure.same_file } else { Failure.no_file_yet }
  }

  export(paths, diagram)
}

// Returns true if the document is just what an export would write now. A checkout may have changed
// its line endings.
pub fn is_in_step(paths: Paths, diagram: Diagram) -> Bool {
  io.read(paths.document).replace("\r\n", "\n") == report.document(diagram)
}
