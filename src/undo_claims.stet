// What's proved of an undo and then a redo. Nothing calls these functions. They're here for their
// claims, since a claim can't make calls that edit. As a module that nothing imports, they wouldn't
// be proved.
part of app

pub fn redo_reverses_undo(state: App) -> Bool {
  require state.can_undo()

  claim result

  var after = copy state
  after.undo()
  after.redo()
  after.farm == state.farm and after.history == state.history
}

// This makes any change, with any selection after it.
pub fn redo_keeps_selection(state: App, changed: Plan, selected: Cursor) -> Bool {
  require state.cursor.crop == nearest(state.cursor.crop, state.farm.crops.size)
  require state.cursor.family == nearest(state.cursor.family, state.farm.families.size)
  require state.cursor.year < state.farm.years

  claim result

  var made = copy state
  made.change_and_select((farm, cursor) => (farm, cursor) = (changed, selected)) catch _ {
    return true
  }

  if made.farm == state.farm { return true }

  var redone = copy made
  redone.undo()
  redone.redo()
  redone.cursor == made.cursor and redone.page == state.page
}
