import extra/term_ui as ui
import ./edits { Action, selected }
import ./sample
import ./screens { clear, down, enter, set, set_cover, up }

test "after u and U, x removes what was just added" {
  var screen = screens.open()
  _ = screen.press(each("2aNew\r1\r1\r", "ac\r"))
  expect screen.state.farm.value != sample.farm(2027)
  _ = screen.press("uUx")
  expect screen.state.farm.value == sample.farm(2027)
}

test "a crop that's put back is the one that x removes again" {
  var screen = screens.open()
  _ = screen.press("3aOats\rCereals\rMar\r6\r4\raPeas\rLegumes\rMar\r5\r3\rxux")
  expect screen.state.farm.crops[8..].map(crop => crop.name) == ["Oats"]
}

test "u and U select the crop that was edited, wherever the selection has gone since" {
  var screen = screens.open()
  _ = screen.press(set_cover(7, "yes"))
  for key in ["u", "U"] {
    _ = screen.press(up.repeat(7) + key)
    expect screen.highlighted().contains("Cover rye")
  }
}

test "u selects the family that was edited, and doesn't turn to its page" {
  var screen = screens.open()
  _ = screen.press("4{down.repeat(5)}e\t{clear}12{enter}{up.repeat(5)}1u")
  expect screen.state.page == :lanes
  _ = screen.press("4")
  expect screen.highlighted().contains("Grasses")
}

test "u selects the year that a shorter plan took from the Risk page" {
  var screen = screens.open()
  expect screen.press("6{down.repeat(3)}{set(:years, "2")}").contains("Lost from 2028")
  expect screen.press("u").contains("Lost from 2030")
  expect screen.press("{up.repeat(3)}U").contains("Lost from 2028")
}

test "u goes back to the field that was selected at a change of the settings" {
  var screen = screens.open()
  _ = screen.press("{set(:years, "5")}2{down.repeat(3)}")
  expect screen.highlighted().contains("River Ham")
  _ = screen.press("u")
  expect screen.state.farm.years == 4 and screen.state.page == :fields
  expect screen.highlighted().contains("Top Field")
}

data Made { page: Page, before: List<Size>, after: List<Size> }
type Turn = act(Action) | undo | redo

test "on a change's page, u selects what was selected before it, and U what was after it" (
  actions: [(Page, Action); 8],
  turns: [(Page, Turn); 16],
) {
  var screen = screens.open(), done = List<Made>(), undone = List<Made>()
  for number, (page, turn) in actions.map(((on, action)) => (on, Turn.act(action))) + turns[..] {
    _ = screen.press("{page.key}")
    before = copy screen.state
    match turn {
      :act(action) => {
        _ = screen.press(action.keys(number))
        if screen.state.farm == before.farm { continue }
        on = screen.state.page
        done.push(Made {
          page: on,
          before: selected(before, on),
          after: selected(screen.state, on),
        })

        undone.clear()
      }
      :undo => {
        made = done.pop() else continue
        _ = screen.press("u")
        expect screen.state.page == page and selected(screen.state, made.page) == made.before
        undone.push(made)
      }
      :redo => {
        made = undone.pop() else continue
        _ = screen.press("U")
        expect screen.state.page == page and selected(screen.state, made.page) == made.after
        done.push(made)
      }
    }
  }
}

test "u and U straight after a change leave every page's selection as the change did" (
  actions: [(Page, Action); 12],
) {
  var screen = screens.open()
  for number, (page, action) in actions {
    before = copy screen.state.farm
    _ = screen.press("{page.key}{action.keys(number)}")
    if screen.state.farm == before { continue }
    changed = copy screen.state
    _ = screen.press("uU")
    for any_page in Page.all {
      expect selected(screen.state, any_page) == selected(changed, any_page)
    }
  }
}

test "the selection goes with a step that's moved past its twin, though that's no change" {
  var screen = screens.open()
  _ = screen.press("r3\rr3\r<")
  expect screen.state.cursor.slot == 1
  _ = screen.press("uU")
  expect screen.state.cursor.slot == 2
}

test "undoing a change to a lane leaves the selected crop, family and year alone" {
  var screen = screens.open()
  page = each(Page.crops, :families, :risk)
  _ = screen.press("x{page.key}{down}{each("u", "uU")}")
  expect selected(screen.state, page) == [1]
}

test "Escape, after any box of any edit, leaves the plan and its history as they were before it" {
  var screen = screens.open()

  // There's a change to undo and one to redo, and a past planting, a rest or a crop is selected.
  _ = screen.press("r3\rr4\ru{each(screens.left, "", screens.right)}")
  before = copy screen.state
  entries = Action.change(each(edits.Edit.all)).keys(0).split('\r').map(typed => "{typed}{enter}")
  for entry in entries[..entries.size - 1] {
    _ = screen.press(entry)
    if screen.state.dialog is none { break }

    var canceled = screens.Screen { state: screen.state, session: ui.Session.new((80, 24)) }
    _ = canceled.press(screens.escape)
    App { dialog, farm, history, .. } = canceled.state
    expect dialog is none and farm == before.farm and history == before.history
  }
}
