// The changes that can be undone and redone, and what's selected when one is.
import ./plan { Plan }
import ./selection { Cursor, Page }

// The plan on the other side of a change, with the page where that was made, and what was selected
// just before and just after it.
pub data Version { farm: Frozen<Plan>, page: Page, before: Cursor, after: Cursor }

pub type History {
  earlier: List<Version>,  // the plan before each change
  undone: List<Version>,   // the plan before each undo since the last change
}

pub fn History.new() -> History { History { earlier: [], undone: [] } }

pub fn History.can_undo(self) -> Bool { not @earlier.is_empty() }
pub fn History.can_redo(self) -> Bool { not @undone.is_empty() }

pub fn History.record(edit self, take version: Version) {
  @earlier.push(version)
  @undone.clear()
}

// Returns the version to go back to, and keeps the current plan for a redo.
pub fn History.undo(edit self, current: Frozen<Plan>) -> Version? {
  version = try @earlier.pop()
  @undone.push(Version { ..version, farm: current })
  version
}

pub fn History.redo(edit self, current: Frozen<Plan>) -> Version? {
  version = try @undone.pop()
  @earlier.push(Version { ..version, farm: current })
  version
}

// `wanted` is this version's `before` or its `after`. The field and its slot always go there. The
// Crops, Families and Risk pages follow only a change that was made there, or moved their row.
pub fn Version.cursor_to_restore(self, wanted: Cursor, current: Cursor) -> Cursor {
  var cursor = copy wanted
  if not @concerns(:crops, side => side.crop) { cursor.crop = current.crop }
  if not @concerns(:families, side => side.family) { cursor.family = current.family }
  if not @concerns(:risk, side => side.year) { cursor.year = current.year }
  cursor
}

fn Version.concerns(self, page: Page, row: fn(Cursor) -> Size) -> Bool {
  @page == page or row(@before) != row(@after)
}
