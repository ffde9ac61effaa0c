// Draws a diagram in box-drawing characters, for the screen and for the export alike.
import unicode
import extra/tui { Frame, Style }
import ./diagram { Diagram, Kind, Label, Node }
import ./layout { Layout, Point, Rect, Wire }

// A heavy line stands out even on a terminal that has no colors. Reverse video is only used for
// the text of a label or a name.
pub data Ink { style: Style = Style {}, is_heavy: Bool = false }

// A note goes in its box's bottom border.
pub type Notes = Map<Size, Text>

// How to pick out some of the arrows and boxes.
pub data Marks {
  arrows: Map<Size, Ink> = Map(),
  boxes: Map<Size, Style> = Map(),
  notes: Notes = Map(),
}

// The corners are top left, top right, bottom left and bottom right.
data Pen { across: Str, upright: Str, corners: [Str; 4] }

const square_corners: [Str; 4] = ["┌", "┐", "└", "┘"]
const heavy_corners: [Str; 4] = ["┏", "┓", "┗", "┛"]

table box_pen(kind: Kind) -> Pen {
  :publisher => Pen { across: "─", upright: "│", corners: ["╭", "╮", "╰", "╯"] }
  :router    => Pen { across: "─", upright: "│", corners: square_corners }
  :queue     => Pen { across: "═", upright: "║", corners: ["╔", "╗", "╚", "╝"] }
}

table arrow_pen(is_fallback: Bool, is_heavy: Bool) -> Pen {
  false | false => Pen { across: "─", upright: "│", corners: square_corners }
  true  | false => Pen { across: "╌", upright: "╎", corners: square_corners }
  false | true  => Pen { across: "━", upright: "┃", corners: heavy_corners }
  true  | true  => Pen { across: "╍", upright: "╏", corners: heavy_corners }
}

// Draws the part of the picture that fits, with `origin` at the frame's top left.
pub fn draw(edit frame: Frame, diagram: Diagram, layout: Layout, origin: Point, marks: Marks) {
  for at, node in diagram.nodes {
    box = layout.boxes[at]
    draw_box(
      edit frame,
      node,
      Rect { ..box, x: box.x - origin.x, y: box.y - origin.y },
      marks.boxes.get(at) else Style {},
      marks.notes.get(at) else "",
    )
  }

  // Upright lines are drawn last, so that where arrows cross, one is seen to pass over the other.
  for is_upright in [false, true] {
    for at, arrow in diagram.arrows {
      points = layout.wires[at].points.map(p => Point { x: p.x - origin.x, y: p.y - origin.y })
      ink = marks.arrows.get(at) else Ink {}
      pen = arrow_pen(arrow.label is :fallback, ink.is_heavy)
      line = Style { ..ink.style, reverse: false }
      if is_upright {
        draw_jogs(edit frame, points, pen, line)
      } else {
        draw_runs(edit frame, points, pen, line)
        draw_ends(edit frame, points, arrow.label, ink)
      }
    }
  }
}

fn draw_box(edit frame: Frame, node: Node, box: Rect, style: Style, note: Str) {
  if box.y >= frame.rows or box.y + box.height <= 0 { return }

  pen = box_pen(node.kind)
  inside = box.width - 2
  border = Style { ..style, reverse: false }
  bottom = box.y + box.height - 1
  frame.put(box.x, box.y, "{pen.corners[0]}{pen.across.repeat(inside)}{pen.corners[1]}", border)
  frame.put(box.x + 1, box.y, node.kind.name, Style { ..border, dim: true })
  for y in box.y + 1..bottom {
    frame.put(box.x, y, "{pen.upright}{" ".repeat(inside)}{pen.upright}", border)
  }

  frame.put(box.x + 1, box.y + 1, unicode.pad_end(" {node.name}", inside), Style {
    ..style,
    bold: true,
  })

  frame.put(box.x, bottom, "{pen.corners[2]}{pen.across.repeat(inside)}{pen.corners[3]}", border)
  frame.put(box.x + 1, bottom, tui.truncate(note, inside), Style { ..border, bold: true })
}

// An arrow's points make a run across, then a jog up or down, and so on, ending with a run.
fn draw_runs(edit frame: Frame, points: [Point], pen: Pen, style: Style) {
  for at in 0..points.size by 2 {
    (a, b) = (points[at], points[at + 1])
    left = max(min(a.x, b.x), 0)
    right = min(max(a.x, b.x), frame.columns)
    if 0 <= a.y < frame.rows and left <= right {
      frame.put(left, a.y, pen.across.repeat(right - left + 1), style)
    }
  }
}

fn draw_jogs(edit frame: Frame, points: [Point], pen: Pen, style: Style) {
  for at in 1..points.size - 1 by 2 {
    (a, b) = (points[at], points[at + 1])
    for y in max(min(a.y, b.y), 0)..min(max(a.y, b.y), frame.rows) {
      frame.put(a.x, y, pen.upright, style)
    }

    frame.put(a.x, a.y, corner(pen, a, points[at - 1], b), style)
    frame.put(b.x, b.y, corner(pen, b, points[at + 2], a), style)
  }
}

fn corner(pen: Pen, at: Point, beside: Point, above_or_below: Point) -> Str {
  pen.corners[(if above_or_below.y < at.y { 2 } else { 0 }) + if beside.x < at.x { 1 } else { 0 }]
}

fn draw_ends(edit frame: Frame, points: [Point], label: Label, ink: Ink) {
  line = Style { ..ink.style, reverse: false }
  (tail, head) = (points[0], points[points.size - 1])
  frame.put(tail.x, tail.y, if ink.is_heavy { "┝" } else { "├" }, line)
  frame.put(tail.x + 2, tail.y, " {label} ", ink.style)
  frame.put(head.x, head.y, "►", line)
}

// A frame holds every cell, so a large picture is drawn this many lines at a time.
const strip_height = 64

// Returns the whole picture as plain text, with no empty columns or rows.
pub fn as_text(diagram: Diagram) -> Text {
  layout = Layout.new(diagram, closes_gaps: true)
  (width, height) = layout.size()
  var text = ""
  for top in 0..height by strip_height {
    var frame = Frame.new((width, min(strip_height, height - top)))
    draw(edit frame, diagram, layout, Point { x: 0, y: top }, Marks {})
    text += "{frame.text()}\n"
  }

  text
}
