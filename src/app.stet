// The state of the editor, and what the user can do to it. There are no ports here.
import ./diagram { Coordinate, Diagram, Place }
import ./sheet { Sheet }
import ./viewport { Viewport }

pub data App {
  title: Text,
  // The state is copied for each key, and this makes that cheap.
  sheet: Frozen<Sheet>,
  cursor: Place = Place { column: 0, row: 0 },
  viewport: Viewport = Viewport {},
}

pub fn App.new(title: Str, diagram: Diagram) -> App {
  var app = App { title, sheet: Frozen.of(Sheet.new(diagram)) }
  if diagram.nodes.first() is some(node) { app.cursor = node.place }
  app
}

// Returns the box under the cursor.
pub fn App.node(self) -> Size? { @sheet.diagram.node_at(@cursor) }

// The cursor stops at the edge of the sheet.
pub fn App.move_cursor(edit self, columns: Int, rows: Int) {
  @viewport.follows_cursor = true
  column = Coordinate.of(@cursor.column + columns) else return
  row = Coordinate.of(@cursor.row + rows) else return
  @cursor = Place { column, row }
}
