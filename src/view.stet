// What the screen shows, and what each key does.
import extra/term_ui as ui
import ./app { App }
import ./paint

// This runs again after every key or timer, so the state changes only inside a handler.
pub fn show(edit app: App) {
  ui.panel("Now", height: :fill, () => {
    ui.styled_text(paint.runs(app.notation.pieces(app.term)))
  })

  if ui.is_pressed(:char('q'), help: "quit") { ui.quit() }
  ui.key_help()
}
