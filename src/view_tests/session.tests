// Helpers for the tests that run the view with no terminal, in a ui.Session.
import extra/term_ui as ui
import extra/tui
import ../app { App }
import ../diagram { Diagram }
import ../view { hop_time }

pub const erase_line = "\x15"

pub const page_down = "\x1b[6~"

pub data Editor { app: App, session: ui.Session }

pub fn Editor.new(diagram: Diagram, size: (Int, Int) = (80, 24)) -> Editor {
  Editor { app: App.new("test.json", diagram), session: ui.Session.new(size) }
}

fn Editor.frame(edit self) -> tui.Frame {
  @session.render((edit provider) => with ui.View = edit provider { view.show(edit @app) })
}

// Returns the screen after these keys. An Esc among them is a key of its own, and
// main_tests/alt.tests has Alt.
pub fn Editor.press(edit self, keys: Str) -> Text {
  @session.send_keys(keys, uses_alt: false)
  @frame().text()
}

// Returns the screen once the sample that these keys send has landed.
pub fn Editor.send(edit self, keys: Str) -> Text {
  _ = @press(keys)
  while @app.is_in_flight() {
    @session.advance(hop_time)
    _ = @frame()
  }

  @frame().text()
}

// Returns each screen on the way to the end of a page, or of the picked sample's details.
pub fn Editor.read_down(edit self, key: Str) -> Text {
  var screens: List<Text> = [@press("")]
  loop {
    next = @press(key)
    if screens.has(next) { return screens.join("\n") }
    screens.push(next)
  }
}

pub fn Editor.highlighted(edit self) -> List<Text> {
  ui.highlighted_text(@frame()).lines().map(line => Text(line.trim()))
}

pub fn Editor.diagram(self) -> Diagram { @app.sheet.diagram }
