import ./edits { Action, Edit, NonEdit, selected }
import ./farms { Sketch }
import ./sample
import ./screens { clear, down, enter, escape, left, right, set, set_cover, up }

test "a new change drops what could be redone" {
  var screen = screens.open()
  _ = screen.press("2xu" + down.repeat(3) + "xU")
  expect screen.state.farm.fields.map(field => field.name)
    == ["Top Field", "Church Piece", "Long Meadow"]
}

type Turn<T> = act(T) | undo | redo

// A removal is an Edit too, but each page has its own, so it's drawn more often.
type Attempt = change(Edit) | remove | leave(NonEdit)

test "u and U walk back and forth through the plans that there have been" (
  turns: [(Page, Turn<Attempt>); 16],
) {
  var screen = screens.open(), plans: List<Plan> = [sample.farm(2027)], at = 0
  for number, (page, turn) in turns {
    _ = screen.press("{page.key}")
    match turn {
      :act(attempt) => {
        _ = screen.press(match attempt {
          :change(made) => Action.change(made).keys(number)
          :remove => Edit.remove.keys
          :leave(tried) => tried.keys
        })

        if screen.state.farm.value != plans[at] {
          at += 1
          plans = plans[..at] + [screen.state.farm.value]
        }
      }
      :undo => {
        expect screen.press("u").contains("Undone. Press U to redo.") == (at > 0)
        if at > 0 { at -= 1 }
      }
      :redo => {
        expect screen.press("U").contains("Redone.") == (at + 1 < plans.size)
        if at + 1 < plans.size { at += 1 }
      }
    }

    expect screen.state.farm.value == plans[at]
    expect screen.state.can_redo() == (at + 1 < plans.size)
  }
}

test "after u and U, x removes what was just added" {
  var screen = screens.open()
  _ = screen.press(each("2aNew\r1\r1\r", "ac\r"))
  expect screen.state.farm.value != sample.farm(2027)
  _ = screen.press("uUx")
  expect screen.state.farm.value == sample.farm(2027)
}

test "a crop that's put back is the one that x removes again" {
  var screen = screens.open()
  _ = screen.press("3aOats\rCereals\rMar\r6\r4\raPeas\rLegumes\rMar\r5\r3\rxux")
  expect screen.state.farm.crops[8..].map(crop => crop.name) == ["Oats"]
}

test "u and U select the crop that was edited, wherever the selection has gone since" {
  var screen = screens.open()
  _ = screen.press(set_cover(7, "yes"))
  for key in ["u", "U"] {
    _ = screen.press(up.repeat(7) + key)
    expect screen.highlighted().contains("Cover rye")
  }
}

test "u selects the family that was edited, and doesn't turn to its page" {
  var screen = screens.open()
  _ = screen.press("4{down.repeat(5)}e\t{clear}12{enter}{up.repeat(5)}1u")
  expect screen.state.page == :lanes
  _ = screen.press("4")
  expect screen.highlighted().contains("Grasses")
}

test "u selects the year that a shorter plan took from the Risk page" {
  var screen = screens.open()
  expect screen.press("6{down.repeat(3)}{set(:years, "2")}").contains("Lost from 2028")
  expect screen.press("u").contains("Lost from 2030")
  expect screen.press("{up.repeat(3)}U").contains("Lost from 2028")
}

test "u goes back to the field that was selected at a change of the settings" {
  var screen = screens.open()
  _ = screen.press("{set(:years, "5")}2{down.repeat(3)}")
  expect screen.highlighted().contains("River Ham")
  _ = screen.press("u")
  expect screen.state.farm.years == 4 and screen.state.page == :fields
  expect screen.highlighted().contains("Top Field")
}

data Made { page: Page, before: List<Size>, after: List<Size> }

test "on a change's page, u selects what was selected before it, and U what was after it" (
  actions: [(Page, Action); 8],
  turns: [(Page, Turn<Action>); 16],
) {
  var screen = screens.open(), done = List<Made>(), undone = List<Made>()
  for number, (page, turn) in actions.map(((on, action)) => (on, Turn.act(action))) + turns[..] {
    _ = screen.press("{page.key}")
    before = copy screen.state
    match turn {
      :act(action) => {
        _ = screen.press(action.keys(number))
        if screen.state.farm == before.farm { continue }
        on = screen.state.page
        done.push(Made {
          page: on,
          before: selected(before, on),
          after: selected(screen.state, on),
        })

        undone.clear()
      }
      :undo => {
        made = done.pop() else continue
        _ = screen.press("u")
        expect screen.state.page == page and selected(screen.state, made.page) == made.before
        undone.push(made)
      }
      :redo => {
        made = undone.pop() else continue
        _ = screen.press("U")
        expect screen.state.page == page and selected(screen.state, made.page) == made.after
        done.push(made)
      }
    }
  }
}

test "u and U straight after a change leave every page's selection as the change did" (
  actions: [(Page, Action); 12],
) {
  var screen = screens.open()
  for number, (page, action) in actions {
    before = copy screen.state.farm
    _ = screen.press("{page.key}{action.keys(number)}")
    if screen.state.farm == before { continue }
    changed = copy screen.state
    _ = screen.press("uU")
    for any_page in Page.all {
      expect selected(screen.state, any_page) == selected(changed, any_page)
    }
  }
}

test "undoing a change to a lane leaves the selected crop, family and year alone" {
  var screen = screens.open()
  page = each(Page.crops, :families, :risk)
  _ = screen.press("x{page.key}{down}{each("u", "uU")}")
  expect selected(screen.state, page) == [1]
}

// Single keys, and whole answers to the forms, which random letters would never spell.
const moves: List<Text> = [
  "1",
  "1",
  "2",
  "3",
  "4",
  "5",
  "6",
  "a",
  "r",
  "h",
  "e",
  "x",
  "s",
  "u",
  "U",
  "t",
  "<",
  ">",
  "[",
  "]",
  "+",
  "-",
  up,
  down,
  left,
  right,
  enter,
  enter,
  escape,
  "\t",
  clear,
  "7\r",
  "1200\r",
  "Jan 2026\r",
  "Dec 9999\r",
  "Jan 0000\r",
  "Nov-Feb\r",
  "Crop 1\r",
  "Family 2\r",
  "稲田\r",
  "h\rMar 2020\rJun 2020\r",
  "2aHam\r100000\r-10000\r",
  "3aOats\rGrain\rMar\r1200\r1000\r0\r",
]

test "whatever is typed, the plan stays valid and undo leads back to the start" (
  sketch: Sketch,
  choices: [u8; 30],
  is_small: Bool,
) {
  var screen = screens.open(sketch.farm(), size: if is_small { (20, 6) } else { (80, 24) })
  for choice in choices {
    _ = screen.press(moves[choice % moves.size])
    farm = screen.state.farm.value
    expect farm.check() succeeds
    expect farm.fields.is_empty() or screen.state.cursor.field < farm.fields.size
  }

  while screen.state.can_undo() { screen.state.undo() }
  expect screen.state.farm.value == sketch.farm()
}
