// What the screen shows.
import extra/term_ui as ui
import extra/tui { Style }
import ./app { App }
import ./canvas
import ./keys

// This runs again after every key or timer, so it changes the diagram only inside a handler.
pub fn show(edit app: App) {
  ui.label(" {app.title}", style: Style { reverse: true })
  canvas.show(edit app)
  keys.handle(edit app)
  ui.key_help()
}
