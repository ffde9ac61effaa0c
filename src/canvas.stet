// The part of the screen that shows the picture and the cursor.
import unicode
import extra/term_ui as ui
import extra/tui { Frame, Style }
import ./app { App }
import ./layout { Rect }
import ./picture { Ink, Marks }

const cursor_style = Style { color: :cyan, bold: true }

pub fn show(edit app: App) {
  ui.with_size((width, height) => {
    app.viewport.follow(focus(app), width, height)
    ui.canvas((edit frame) => draw(edit frame, app))
  })
}

// Returns the part of the picture to keep in view.
fn focus(app: App) -> Rect {
  if app.picked_arrow() is some(arrow) {
    tail = app.sheet.layout.wires[arrow].points[0]
    width = unicode.display_width("{app.sheet.diagram.arrows[arrow].label}")
    return Rect { x: tail.x, y: tail.y, width, height: 1 }
  }

  if app.node() is some(node) { return app.sheet.layout.boxes[node] }
  app.sheet.layout.slot(app.cursor)
}

fn draw(edit frame: Frame, app: App) {
  var marks = lighting(app)
  if app.mode is :moving(node) | :linking(node) | :asking(:new_arrow(node, _)) {
    marks.boxes[node] = cursor_style
  }

  if app.picked_arrow() is some(arrow) {
    marks.arrows[arrow] = Ink { style: Style { ..cursor_style, reverse: true }, is_heavy: true }
  } else if app.node() is some(node) {
    marks.boxes[node] = Style { ..(marks.boxes.get(node) else cursor_style), reverse: true }
  }

  picture.draw(edit frame, app.sheet.diagram, app.sheet.layout, app.viewport.origin, marks)
  if app.node() is none { draw_empty_cursor(edit frame, app) }
  draw_scroll_hints(edit frame, app)
}

fn lighting(app: App) -> Marks {
  lit = app.lit else return Marks {}
  lit.flight.marks(app.sheet.diagram, app.sheet.traces[lit.sample])
}

// Only the corners are drawn, since an arrow may pass through an empty place.
fn draw_empty_cursor(edit frame: Frame, app: App) {
  slot = app.sheet.layout.slot(app.cursor)
  (left, top) = (slot.x - app.viewport.origin.x, slot.y - app.viewport.origin.y)
  (right, bottom) = (left + slot.width - 1, top + slot.height - 1)
  frame.put(left, top, "▛", cursor_style)
  frame.put(right, top, "▜", cursor_style)
  frame.put(left, bottom, "▙", cursor_style)
  frame.put(right, bottom, "▟", cursor_style)
}

// Points to each side where the picture goes on.
fn draw_scroll_hints(edit frame: Frame, app: App) {
  (width, height) = app.sheet.layout.size()
  origin = app.viewport.origin
  var sides = ""
  if origin.x > 0 { sides += "←" }
  if origin.y > 0 { sides += "↑" }
  if origin.y + frame.rows < height { sides += "↓" }
  if origin.x + frame.columns < width { sides += "→" }
  if sides.is_empty() { return }

  hint = " more {sides}"
  frame.put(frame.columns - hint.char_count(), frame.rows - 1, hint, Style { dim: true })
}
