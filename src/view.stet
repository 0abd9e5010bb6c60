// What the screen shows, and what each key does.
import extra/term_ui as ui
import extra/tui { Run }
import ./app { App }
import ./layout

// This runs again after every key or timer, so the state changes only inside a handler.
pub fn show(edit app: App) {
  ui.panel("Now", height: :fill, () => {
    ui.styled_text(layout.pieces(app.term).map(piece => Run { text: piece.text }))
  })

  if ui.is_pressed(:char('q'), help: "quit") { ui.quit() }
  ui.key_help()
}
