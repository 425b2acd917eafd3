// The frame around every page, and the keys that work on all of them.
import extra/term_ui as ui
import extra/tui { Run, Style }
import ./app { App }
import ./flood_page
import ./form_dialog
import ./forms
import ./lanes_page
import ./layout
import ./list_pages
import ./picker
import ./risk_page
import ./selection { Page }
import ./settings_form
import ./styles

// This runs again after every key, so the state may change only inside a handler.
pub fn show(edit state: App) {
  ui.intercept_keys(_event => {
    state.notice = none
    false
  })

  page_titles(edit state)
  match state.page {
    :lanes => lanes_page.show(edit state)
    :fields => list_pages.fields(edit state)
    :crops => list_pages.crops(edit state)
    :families => list_pages.families(edit state)
    :flood => trial_flood(edit state)
    :risk => flood_risk(edit state)
  }

  if ui.is_pressed(:char('s'), help: "settings") {
    state.dialog = :form(settings_form.of(state.farm.value))
  }

  if state.can_undo() and ui.is_pressed(:char('u'), help: "undo") { state.undo() }

  // The row of keys has no room for this one at 80 columns, so each undo's message names it.
  if state.can_redo() and ui.is_pressed(:char('U')) { state.redo() }
  if ui.is_pressed(:char('q'), help: "quit") { ui.quit() }
  match state.notice {
    some(:done(message)) => ui.text(message, style: Style { color: :green })
    some(:problem(message)) => ui.text(message, style: styles.alert)
    none => {}
  }

  ui.key_help()
  match copy state.dialog {
    some(:pick(pick)) => picker.show(edit state, pick)
    some(:form(form)) => form_dialog.show(edit state, form)
    none => {}
  }
}

fn trial_flood(edit state: App) {
  claim state.farm == (old state).farm

  trial = flood_page.show(state.farm.value, state.current_trial())
  state.trial = trial
  if ui.is_pressed(:char('e'), help: "type") or ui.is_pressed(:enter) {
    state.dialog = :form(forms.trial(trial))
  }
}

fn flood_risk(edit state: App) {
  claim state.farm == (old state).farm

  (year, outlook) = risk_page.show(state.farm.value, state.cursor.year)
  state.select_year(year)
  if outlook.worst is some(worst) and ui.is_pressed(:enter, help: "try this flood") {
    (state.trial, state.page) = (worst, :flood)
  }
}

fn page_titles(edit state: App) {
  var runs: List<Run> = [Run { text: " Floodplain ", style: Style { color: :cyan, bold: true } }]
  for page in Page.all {
    runs.push(Run {
      text: " {page.key} {page.title} ",
      style: Style { reverse: page == state.page },
    })

    if ui.is_pressed(:char(page.key)) { state.page = page }
  }

  // The program's name goes if the pages and the dates need its room.
  dates = "{state.farm.period()}"
  ui.with_size(height: :fixed(1), (columns, _rows) => ui.row(() => {
    first = if layout.width_of(runs) + dates.size <= columns { 0 } else { 1 }
    ui.styled_text(runs[first..], wraps: false)
    ui.label(dates, style: styles.dim, align: :right, width: :fill)
  }))
}
