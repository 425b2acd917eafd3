// What the screen shows, and what each key does.
import extra/term_ui as ui
import ./app { App }
import ./calendar

pub fn show(edit state: App) {
  ui.label("Floodplain, from {calendar.name(calendar.month(state.start))}")
  if ui.is_pressed(:char('q'), help: "quit") { ui.quit() }
  ui.key_help()
}
