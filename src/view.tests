// A Session runs the view with no terminal.
import ./diagram { Diagram, Place }
import ./sketches { shop, sketch }

data Editor { app: App, session: ui.Session }

fn Editor.new(diagram: Diagram, size: (Int, Int) = (80, 24)) -> Editor {
  Editor { app: App.new("test.json", diagram), session: ui.Session.new(size) }
}

fn Editor.frame(edit self) -> tui.Frame {
  @session.render((edit provider) => with ui.View = edit provider { show(edit @app) })
}

// Returns the screen after these keys.
fn Editor.press(edit self, keys: Str) -> Text {
  @session.send_keys(keys, uses_alt: false)
  @frame().text()
}

fn Editor.highlighted(edit self) -> List<Text> {
  ui.highlighted_text(@frame()).lines().map(line => Text(line.trim()))
}

test "the cursor moves from box to box, and stops at the edge" {
  var editor = Editor(shop())
  expect editor.press("hk").contains("├─ order.*.paid ─") and editor.highlighted().has("shop")
  _ = editor.press("\x1b[C\x1b[B")
  expect editor.highlighted().has("retry")
  expect editor.press("h").contains("▛         ▜")
}

test "the picture scrolls to follow the cursor, and says where there's more" {
  var editor = Editor(sketch(["queue near 0 0", "queue far 9 9"]))
  expect editor.press("").contains("more ↓→")
  far = editor.press("llllllllljjjjjjjjj")
  expect far.contains("║ far") and not far.contains("near") and far.contains("more ←↑")
}

test "the picture can be scrolled without the cursor, until that moves" {
  var editor = Editor(shop())
  expect not editor.press("JL").contains("│ shop")
  expect editor.app.cursor == Place { column: 0, row: 0 }
  expect editor.press("h").contains("│ shop")
}

test "a screen of any size can be drawn" (columns: u8, rows: u8) {
  var editor = Editor(shop(), (Int(columns), Int(rows)))
  expect editor.press("ljj").lines().size <= rows
}
