// What the screen shows, and what each key does.
import extra/term_ui as ui
import extra/tui { Style }
import ./app { App }
import ./form_dialog
import ./lanes_page
import ./picker

// This runs again after every key, so the state may change only inside a handler.
pub fn show(edit state: App) {
  ui.intercept_keys(_event => {
    state.notice = none
    false
  })

  ui.label(" Floodplain, {state.farm.period()}", style: Style { bold: true })
  lanes_page.show(edit state)
  if state.can_undo() and ui.is_pressed(:char('u'), help: "undo") { state.undo() }
  if ui.is_pressed(:char('q'), help: "quit") { ui.quit() }
  match state.notice {
    some(:done(message)) => ui.text(message, style: Style { color: :green })
    some(:problem(message)) => ui.text(message, style: Style { color: :red, bold: true })
    none => {}
  }

  ui.key_help()
  match copy state.dialog {
    some(:pick(pick)) => picker.show(edit state, pick)
    some(:form(form)) => form_dialog.show(edit state, form)
    none => {}
  }
}
