// The state of the editor, and what the user can do to it. There are no ports here.
part editing, promising

import unicode
import ./diagram {
  Arrow, BadPromise, Coordinate, Diagram, Kind, Label, Place, Promise, Refusal, max_promised,
}
import ./draft { Draft, TooMany }
import ./flight { Flight }
import ./promises
import ./sheet { Sheet, is_sample, sends }
import ./topics { Topic }
import ./traces { Sample }
import ./viewport { Viewport }

// The sample whose path is lit, as its position in the sheet's traces.
pub data Lit { sample: Size, flight: Flight }

// A message that's shown until the next key.
pub data Notice { text: Text, is_problem: Bool = false, wraps: Bool }

pub data App {
  title: Text,
  // The state is copied for each key, and this makes that cheap.
  sheet: Frozen<Sheet>,
  cursor: Place = Place { column: 0, row: 0 },
  viewport: Viewport = Viewport {},
  lit: Lit? = none,
  mode: Mode = :browsing,
  answer: Text = "",
  notice: Notice? = none,
  past: List<Version> = [],
  future: List<Version> = [],
  // These are how the editor asks for its files to be used, and hears of a save that failed.
  is_unsaved: Bool = false,
  save_problem: Text? = none,
  wants_export: Bool = false,
  wants_reload: Bool = false,
}

pub fn App.new(title: Str, diagram: Diagram) -> App {
  var app = App { title, sheet: Frozen.of(Sheet.new(diagram)) }
  if diagram.nodes.first() is some(node) { app.cursor = node.place }
  app
}

pub fn App.mark_saved(edit self) {
  @is_unsaved = false
  @save_problem = none
}

// Returns the box under the cursor.
pub fn App.node(self) -> Size? { @sheet.diagram.node_at(@cursor) }

// The cursor stops at the edge of the sheet.
pub fn App.move_cursor(edit self, columns: Int, rows: Int) {
  if @mode is :on_arrow(_) { @mode = :browsing }
  @viewport.follows_cursor = true
  column = Coordinate.of(@cursor.column + columns) else return
  row = Coordinate.of(@cursor.row + rows) else return
  @cursor = Place { column, row }
}

// Sends the sample that's so many after the lit one, going round at the ends of the list.
pub fn App.send(edit self, offset: Int) {
  count = @sheet.traces.size
  if count == 0 { return }
  sample = (if @lit is some(lit) { lit.sample + offset } else { min(offset, 0) }).floor_mod(count)
  @light(sample)
}

// Sends the first sample after the lit one whose promise is broken, going round at the end.
pub fn App.send_next_broken(edit self) {
  first = @sheet.broken.first() else return @inform("No promise is broken")
  lit = @lit?.sample else -1
  @light(@sheet.broken.first_where(sample => sample > lit) else first)
}

fn App.light(edit self, sample: Size) {
  @lit = Lit { sample, flight: Flight.new(@sheet.traces[sample]) }
}

pub fn App.is_in_flight(self) -> Bool { @lit is some(lit) and not lit.flight.has_landed() }

pub fn App.fly_one_hop(edit self) {
  if edit @lit is some(lit) { lit.flight.step(@sheet.diagram, @sheet.traces[lit.sample]) }
}

pub fn App.open_page(edit self, text: Str) {
  @mode = :reading(Page { lines: Frozen.of(text.lines().map(line => Text(line))) })
}
