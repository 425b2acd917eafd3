import ./edits { Action }
import ./screens

test "Escape, after any box of any edit, leaves the plan and its history as they were before it" {
  var screen = screens.open()

  // There's a change to undo and one to redo, and a past planting, a rest or a crop is selected.
  _ = screen.press("r3\rr4\ru{each(screens.left, "", screens.right)}")
  before = copy screen.state
  entries =
    Action.change(each(edits.Edit.all)).keys(0).split('\r').map(typed => "{typed}{screens.enter}")
  for entry in entries[..entries.size - 1] {
    _ = screen.press(entry)
    if screen.state.dialog is none { break }

    var canceled = screens.Screen { state: screen.state, session: ui.Session.new((80, 24)) }
    _ = canceled.press(screens.escape)
    App { dialog, farm, history, .. } = canceled.state
    expect dialog is none and farm == before.farm and history == before.history
  }
}
