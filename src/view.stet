// What the screen shows, and what each key does.
import extra/term_ui as ui
import extra/tui { Style }
import ./app { App }
import ./lanes_page

// This runs again after every key, so the state may change only inside a handler.
pub fn show(edit state: App) {
  ui.label(" Floodplain, {state.farm.period()}", style: Style { bold: true })
  lanes_page.show(edit state)
  if ui.is_pressed(:char('q'), help: "quit") { ui.quit() }
  ui.key_help()
}
