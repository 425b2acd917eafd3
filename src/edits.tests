// Things that a farmer does, for the tests that draw whole sessions on the sample farm.
import ./app { App }
import ./screens { clear, down, escape, left, right, up }
import ./selection { Page }

// A # stands for a number that's new each time. An edit with no page's key is made on any page.
// Some are refused, or change nothing, depending on what's selected.
pub table Edit       | keys: Str {
  add_step           | "1a\r"
  add_rest           | "1r3\r"
  add_past           | "1h\rMar 19#\rJun 19#\r"
  edit_step          | "1e{down}\r"
  move_step_back     | "1<"
  move_step_on       | "1>"
  add_field          | "2aField #\r1\r1\r"
  rename_field       | "2e#\r"
  add_crop           | "3aCrop #\rGrasses\rMar\r6\r4\r"
  add_crop_in_family | "3aCrop #\rFamily #\rMar\r6\r4\r77\r"
  rename_crop        | "3e#\r"
  add_family         | "4aFamily #\r12\r"
  rename_family      | "4e#\r"
  remove             | "x"
  shorten_plan       | "s\t{clear}2\r"
  move_start         | "s{clear}Mar 2029\r"
}

// These leave the plan as it is, and no dialog open.
pub table NonEdit | keys: Str {
  refused_form    | "1r0\r{escape}"
  same_settings   | "s\r"
  try_flood       | "5+e\r"
}

pub type Presses = Int where 0 <= it <= 9
pub type Action = rise(Presses) | fall(Presses) | change(Edit)

// Returns the keys for this turn of a session, of 90 at most. They leave no dialog open.
pub fn Action.keys(self, turn: Size) -> Text {
  match self {
    :rise(presses) => up.repeat(presses) + left.repeat(presses)
    :fall(presses) => down.repeat(presses) + right.repeat(presses)
    :change(made) => made.keys.replace("#", "{10 + turn}") + escape
  }
}

// The positions that are selected on a page.
pub fn selected(state: App, page: Page) -> List<Size> {
  match page {
    :lanes => [state.cursor.field, state.cursor.slot]
    :fields => [state.cursor.field]
    :crops => [state.cursor.crop]
    :families => [state.cursor.family]
    :flood => []
    :risk => [state.cursor.year]
  }
}
