// What the screen shows.
import extra/term_ui as ui
import extra/tui { Style }
import ./app { App }
import ./canvas
import ./keys
import ./results

const hop_time = 250ms

// This runs again after every key or timer, so it changes the diagram only inside a handler.
pub fn show(edit app: App) {
  ui.label(" {app.title}", style: Style { reverse: true })
  canvas.show(edit app)
  results.sample_list(app)
  status_line(app)
  keys.handle(edit app)
  ui.key_help()
  if app.is_in_flight() and ui.every("hop", hop_time) { app.fly_one_hop() }
}

fn status_line(app: App) {
  ui.label(if app.node() is some(node) { results.box_summary(app.sheet.value, node) } else { "" })
}
