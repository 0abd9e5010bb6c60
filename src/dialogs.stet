// The boxes that open over the main screen. While one is open, it takes every key.
import extra/term_ui as ui
import ./app { App }

pub fn show(edit app: App) {
  if app.run is some(attempt) {
    progress = "{attempt.tally.substitutions.with_commas()} substitutions so far"
    ui.dialog("run", "Finishing {attempt.strategy.title}", () => {
      ui.label(progress)
      if ui.is_pressed(:escape, help: "stop here") { app.stop_run() }
      ui.key_help()
    })
  }
}
