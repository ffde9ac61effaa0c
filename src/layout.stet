// Where each box and arrow goes in the picture, in character cells. The sheet's columns and rows
// grow to fit what's in them, so there's always room for every arrow and the whole of its label.
//
// An arrow leaves the right side of its box on a line of its own, which has its label, and enters
// the left side of its target. If boxes are in the way, or the target isn't to the right, it goes
// along a lane of its own below a row of boxes.
import unicode
import ./diagram { Arrow, Diagram, Place }
import ./tracks { Jog }

pub data Point { x: Int, y: Int }
pub data Rect { x: Int, y: Int, width: Int, height: Int }

// The corners of an arrow. The first is on its box's border, and the last is its head.
pub data Wire { points: List<Point> }

// A column of the sheet is a gutter, the boxes and their labels. A row is the boxes and the lanes.
data Band { before: Int = 0, boxes: Int = 0, after: Int = 0 }

// Only the columns or rows that have something in them are stored.
data Axis { bands: Map<Int, Band> = Map(), empty: Band }

pub type Layout {
  pub readonly boxes: List<Rect>,
  pub readonly wires: List<Wire>,
  columns: Axis,
  rows: Axis,
}

// The smallest box has room for the word "publisher" in its border.
const least_column = Band { boxes: 11, after: 2 }
const least_row = Band { boxes: 3, after: 1 }

// These are the cells around a name ("│ name │") and around a label ("─ label ─").
const name_padding = 4
const label_padding = 4
const track_width = 2

fn Band.size(self) -> Int { @before + @boxes + @after }

fn Axis.band(self, index: Int) -> Band { @bands.get(index) else @empty }

fn Axis.grow(edit self, index: Int, least: Band) {
  band = @band(index)
  @bands[index] = Band {
    before: max(band.before, least.before),
    boxes: max(band.boxes, least.boxes),
    after: max(band.after, least.after),
  }
}

fn Axis.start(self, index: Int) -> Int {
  var start = index * @empty.size()
  for other, band in @bands {
    if other < index { start += band.size() - @empty.size() }
  }

  start
}

fn Axis.boxes_start(self, index: Int) -> Int { @start(index) + @band(index).before }

// The way that an arrow takes, apart from its tracks.
data Course {
  source: Place,
  target: Place,
  // The row that has this arrow's lane below it, if it needs a lane.
  lane_row: Int? = none,
  // These count lines from the top of the source, of the target and of the lanes.
  exit: Int = 0,
  entry: Int = 0,
  lane: Int = 0,
}

fn Course.take_a_lane(edit self) {
  @lane_row = if @target.row < @source.row { @source.row - 1 } else { @source.row }
}

// Ranks the arrows at one side of a box by where they go from there, so that they seldom cross.
fn Course.heading(self, far_end: Place) -> Int {
  if @lane_row is some(row) { 2 * row + 1 } else { 2 * far_end.row }
}

fn is_way_clear(diagram: Diagram, source: Place, target: Place) -> Bool {
  source.column < target.column and not diagram.nodes.any(node => {
    node.place.row == source.row and source.column < node.place.column < target.column
  })
}

// Returns each arrow's course, and each box's height.
fn plan_courses(diagram: Diagram) -> (List<Course>, List<Int>) {
  var courses = diagram.arrows.map(arrow => {
    Course { source: diagram.nodes[arrow.from].place, target: diagram.nodes[arrow.to].place }
  })

  for edit course in courses {
    if not is_way_clear(diagram, course.source, course.target) { course.take_a_lane() }
  }

  all = List<Size>.filled_by(courses.size, at => at)
  var exits = List.filled(diagram.nodes.size, 0), entries = List.filled(diagram.nodes.size, 0)
  for at in all.sorted_by(at => courses[at].heading(courses[at].target)) {
    exits[diagram.arrows[at].from] += 1
    courses[at].exit = exits[diagram.arrows[at].from]
  }

  for at in all.sorted_by(at => courses[at].heading(courses[at].source)) {
    entries[diagram.arrows[at].to] += 1
    courses[at].entry = entries[diagram.arrows[at].to]
  }

  (courses, List.filled_by(exits.size, node => max(max(exits[node], entries[node]), 1) + 2))
}

// Returns the jogs in the gutter before each column.
fn jogs_by_gutter(courses: [Course], rows: Axis) -> Map<Int, List<Jog>> {
  var gutters = Map<Int, List<Jog>>()
  for arrow, course in courses {
    var y = rows.start(course.source.row) + course.exit
    if course.lane_row is some(row) {
      lane_y = rows.start(row) + rows.band(row).boxes + course.lane
      gutters.get_or_insert(course.source.column + 1, [])
        .push(Jog { arrow, from_y: y, to_y: lane_y })
      y = lane_y
    }

    entry_y = rows.start(course.target.row) + course.entry
    if y != entry_y {
      gutters.get_or_insert(course.target.column, []).push(Jog { arrow, from_y: y, to_y: entry_y })
    }
  }

  gutters
}

fn number_lanes(edit courses: List<Course>, edit rows: Axis) {
  var counts = Map<Int, Int>()
  for edit course in courses {
    row = course.lane_row else continue
    edit count = counts.get_or_insert(row, 0)
    course.lane = count
    count += 1
    rows.grow(row, Band { after: count })
  }
}

// With `closes_gaps`, the columns and rows that are empty take no room.
pub fn Layout.new(diagram: Diagram, closes_gaps: Bool = false) -> Layout {
  var columns = Axis { empty: if closes_gaps { Band {} } else { least_column } }
  var rows = Axis { empty: if closes_gaps { Band {} } else { least_row } }
  (planned, heights) = plan_courses(diagram)
  for at, node in diagram.nodes {
    columns.grow(node.place.column, least_column)
    columns.grow(node.place.column, Band { boxes: unicode.display_width(node.name) + name_padding })
    rows.grow(node.place.row, Band { ..least_row, boxes: heights[at] })
  }

  // Whether an arrow is in a ring is only known once the others have their lines.
  var courses = planned
  number_lanes(edit courses, edit rows)
  for _, jogs in jogs_by_gutter(courses, rows) {
    for arrow in tracks.ring_breakers(jogs) { courses[arrow].take_a_lane() }
  }

  number_lanes(edit courses, edit rows)

  for at, course in courses {
    label_width = unicode.display_width("{diagram.arrows[at].label}")
    columns.grow(course.source.column, Band { after: label_width + label_padding })
    columns.grow(course.target.column, Band { before: 1 })
  }

  var turns = List.filled(courses.size, List<Turn>())
  for column, jogs in jogs_by_gutter(courses, rows) {
    for at, track in tracks.assign(jogs) {
      turns[jogs[at].arrow].push(Turn { column, track, jog: jogs[at] })
      columns.grow(column, Band { before: (track + 1) * track_width + 1 })
    }
  }

  boxes = List.filled_by(diagram.nodes.size, at => {
    Rect { ..slot(columns, rows, diagram.nodes[at].place), height: heights[at] }
  })

  wires = List.filled_by(courses.size, at => {
    wire(diagram.arrows[at], courses[at], turns[at], boxes, columns)
  })

  Layout { boxes, wires, columns, rows }
}

// A jog, with its place in the gutter before a column.
data Turn { column: Int, track: Int, jog: Jog }

fn wire(arrow: Arrow, course: Course, turns: [Turn], boxes: [Rect], columns: Axis) -> Wire {
  (source, target) = (boxes[arrow.from], boxes[arrow.to])
  start = Point { x: source.x + source.width - 1, y: source.y + course.exit }
  var points: List<Point> = [start]
  for turn in turns.sorted_by(turn => turn.jog.from_y != start.y) {
    x = columns.start(turn.column) + turn.track * track_width
    points += [Point { x, y: turn.jog.from_y }, Point { x, y: turn.jog.to_y }]
  }

  points.push(Point { x: target.x - 1, y: target.y + course.entry })
  Wire { points }
}

fn slot(columns: Axis, rows: Axis, place: Place) -> Rect {
  Rect {
    x: columns.boxes_start(place.column),
    y: rows.start(place.row),
    width: columns.band(place.column).boxes,
    height: least_row.boxes,
  }
}

// Returns the room for a new box at this place.
pub fn Layout.slot(self, place: Place) -> Rect { slot(@columns, @rows, place) }

// Returns the width and height of all that's drawn.
pub fn Layout.size(self) -> (Int, Int) {
  var width = 0, height = 0
  for box in @boxes {
    (width, height) = (max(width, box.x + box.width), max(height, box.y + box.height))
  }

  for each in @wires {
    for point in each.points {
      (width, height) = (max(width, point.x + 1), max(height, point.y + 1))
    }
  }

  (width, height)
}
