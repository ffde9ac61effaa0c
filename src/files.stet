// The two files that the program uses: the diagram, and the document that's exported from it.
import io
import ./diagram { Diagram }
import ./report
import ./saved

pub data Paths { diagram: Path, document: Path }

pub type Failure = unreadable(reason: Text) | same_file

pub Failure is Shown {
  fn text(self) -> Text {
    match self {
      :unreadable(reason) => "that file isn't a diagram: {reason}"
      :same_file => "the export would overwrite the diagram"
    }
  }
}

pub fn read_diagram(path: Path) -> Diagram {
  saved.decode(io.read(path)) catch saved.Unreadable(e) { fail Failure.unreadable(e.reason) }
}

pub fn export(paths: Paths, diagram: Diagram) {
  if io.is_same_file(paths.diagram, paths.document) { fail Failure.same_file }
  io.save_or_print(paths.document, add => add(report.document(diagram)))
}

// Returns true if the document is just what an export would write now. A checkout may have changed
// its line endings.
pub fn is_in_step(paths: Paths, diagram: Diagram) -> Bool {
  io.read(paths.document).replace("\r\n", "\n") == report.document(diagram)
}
