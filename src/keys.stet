// What each key does.
import extra/term_ui as ui
import extra/tui { Key }
import ./app { App }

table Direction | key: Key | letter: Char | capital: Char | x: Int | y: Int {
  left          | :left    | 'h'          | 'H'           | -1     | 0
  down          | :down    | 'j'          | 'J'           | 0      | 1
  up            | :up      | 'k'          | 'K'           | 0      | -1
  right         | :right   | 'l'          | 'L'           | 1      | 0
}

fn cursor_keys(edit app: App) {
  for way in Direction.all {
    if ui.is_pressed(way.key) or ui.is_pressed(:char(way.letter)) { app.move_cursor(way.x, way.y) }
    if ui.is_pressed(way.key, mods: :shift) or ui.is_pressed(:char(way.capital)) {
      app.viewport.scroll(way.x * 10, way.y * 4)
    }
  }
}

fn sample_keys(edit app: App) {
  if app.sheet.traces.is_empty() { return }
  if ui.is_pressed(:char(' '), help: "send") or ui.is_pressed(:char(']')) { app.send(1) }
  if ui.is_pressed(:char('[')) { app.send(-1) }
  if ui.is_pressed(:char('.')) { app.send(0) }
}

pub fn handle(edit app: App) {
  cursor_keys(edit app)
  sample_keys(edit app)
  if ui.is_pressed(:escape) { app.lit = none }
  if ui.is_pressed(:char('q'), help: "quit") { ui.quit() }
}
