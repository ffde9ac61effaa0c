// What each key does.
import extra/term_ui as ui
import extra/tui { Key }
import ./app { App }

table Direction | key: Key | letter: Char | capital: Char | x: Int | y: Int {
  left          | :left    | 'h'          | 'H'           | -1     | 0
  down          | :down    | 'j'          | 'J'           | 0      | 1
  up            | :up      | 'k'          | 'K'           | 0      | -1
  right         | :right   | 'l'          | 'L'           | 1      | 0
}

fn cursor_keys(edit app: App) {
  for way in Direction.all {
    if ui.is_pressed(way.key) or ui.is_pressed(:char(way.letter)) { app.move_cursor(way.x, way.y) }
    if ui.is_pressed(way.key, mods: :shift) or ui.is_pressed(:char(way.capital)) {
      app.viewport.scroll(way.x * 10, way.y * 4)
    }
  }
}

fn sample_keys(edit app: App) {
  if app.sheet.traces.is_empty() { return }
  if ui.is_pressed(:char(' '), help: "send") or ui.is_pressed(:char(']')) { app.send(1) }
  if ui.is_pressed(:char('[')) { app.send(-1) }
  if ui.is_pressed(:char('.')) { app.send(0) }
}

fn empty_place_keys(edit app: App) {
  if ui.is_pressed(:char('p'), help: "publisher") { app.ask(:new_box(:publisher)) }
  if ui.is_pressed(:char('r'), help: "router") { app.ask(:new_box(:router)) }
  if ui.is_pressed(:char('u'), help: "queue") { app.ask(:new_box(:queue)) }
}

fn box_keys(edit app: App, node: Size) {
  kind = app.sheet.diagram.nodes[node].kind
  if ui.is_pressed(:char('a'), help: if kind is :queue { "" } else { "arrow" }) {
    app.start_arrow(node)
  }

  if ui.is_pressed(:tab, help: if kind is :queue { "" } else { "pick" }) { app.pick_next_arrow() }
  if kind is :publisher and ui.is_pressed(:char('t'), help: "topics") { app.ask(:samples(node)) }
  if ui.is_pressed(:enter, help: "name") { app.ask(:name(node)) }
  if ui.is_pressed(:char('m'), help: "move") { app.mode = :moving(node) }
  if is_delete_pressed() { app.remove_box(node) }
  if "pru".chars.any(letter => ui.is_pressed(:char(letter))) {
    app.warn("move to an empty place to add a box")
  }
}

fn is_delete_pressed() -> Bool {
  ui.is_pressed(:char('x'), help: "delete") or ui.is_pressed(:delete)
}

fn browsing_keys(edit app: App) {
  cursor_keys(edit app)
  if app.node() is some(node) { box_keys(edit app, node) } else { empty_place_keys(edit app) }
  sample_keys(edit app)
  if ui.is_pressed(:escape) { app.lit = none }
  if ui.is_pressed(:char('z')) { app.undo() }
  if ui.is_pressed(:char('y')) { app.redo() }
  if ui.is_pressed(:char('e'), help: "export") { app.wants_export = true }
  if ui.is_pressed(:char('q'), help: "quit") { ui.quit() }
}

pub fn handle(edit app: App) {
  ui.intercept_keys(_ => {
    app.notice = none
    false
  })

  match app.mode {
    :browsing => return browsing_keys(edit app)
    :moving(node) => {
      cursor_keys(edit app)
      if ui.is_pressed(:enter, help: "put it here") { app.put_down(node) }
    }
    :linking(from) => {
      cursor_keys(edit app)
      if ui.is_pressed(:enter, help: "end it here") { app.end_arrow(from) }
    }
    :on_arrow(arrow) => {
      cursor_keys(edit app)
      if ui.is_pressed(:tab, help: "next arrow") { app.pick_next_arrow() }
      if ui.is_pressed(:enter, help: "label") { app.ask(:label(arrow)) }
      if is_delete_pressed() { app.remove_arrow(arrow) }
    }
    // The text input has its own keys.
    :asking(_) => {}
  }

  if ui.is_pressed(:escape, help: "cancel") { app.mode = :browsing }
}
