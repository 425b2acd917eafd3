// What the screen shows, and what each key does.
import extra/term_ui as ui
import extra/tui { Style }
import ./app { App }
import ./chart
import ./schedule

// This runs again after every key, so the state may change only inside a handler.
pub fn show(edit state: App) {
  ui.label(" Floodplain, {state.farm.period()}", style: Style { bold: true })
  ui.with_size((columns, rows) => {
    farm = copy state.farm
    chart.show(edit state, schedule.timelines(farm.value), columns, max(rows - chart.frame_rows, 1))
  })

  if ui.is_pressed(:up) { state.select(state.field - 1, state.slot) }
  if ui.is_pressed(:down) { state.select(state.field + 1, state.slot) }
  if ui.is_pressed(:left) { state.select(state.field, state.slot - 1) }
  if ui.is_pressed(:right) { state.select(state.field, state.slot + 1) }
  if ui.is_pressed(:char('q'), help: "quit") { ui.quit() }
  ui.key_help()
}
