// Shows a form in a dialog.
import extra/term_ui as ui
import extra/tui { Style }
import ./app { App }
import ./form { Form }
import ./forms
import ./layout
import ./styles

// These hold the longest label, and leave the rest of the row for the longest hint.
const label_width = 14
const box_width = 22

pub fn show(edit state: App, take shown: Form) {
  title = copy shown.title
  ui.dialog("form {title}", title, width: :fixed(layout.dialog_width), () => {
    var is_entered = false
    for edit input in shown.inputs {
      ui.row(gap: 1, () => {
        style = Style { bold: ui.has_focus(input.label.text) }
        ui.label(input.label.text, style: style, align: :right, width: :fixed(label_width))
        if ui.text_input(input.label.text, edit input.value, width: :fixed(box_width)) {
          is_entered = true
        }

        ui.label(input.hint, style: styles.dim)
      })
    }

    ui.autofocus((shown.opens_at else shown.inputs[0].label).text)
    if not shown.problem.is_empty() { ui.text(shown.problem, style: styles.alert) }

    ui.label("Enter saves, Tab and ↑↓ move, Ctrl-U clears a box", style: styles.dim, align: :center)

    state.dialog = :form(shown)
    if is_entered { enter(edit state, shown) }
    if ui.is_pressed(:escape, help: "cancel") { state.dialog = none }
  })
}

// Enter goes to the first box that needs a value, so that a new form can be filled in from the top.
fn enter(edit state: App, filled: Form) {
  // As long as there's a form to cancel, there's nothing to take back.
  claim if state.dialog is not none { state.has_same_work(old state) }

  if filled.inputs.first_where(input => input.is_missing()) is some(empty) {
    return ui.focus(empty.label.text)
  }

  state.dialog = none
  forms.submit(edit state, filled) catch refusal {
    state.dialog = :form(Form { ..filled, problem: refusal.message })
  }
}
