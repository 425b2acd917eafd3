// The state of the interface, and the way that its plan and selection change. It uses no ports.
part undo_claims

import ./calendar { Month }
import ./flood { Flood }
import ./form { Form }
import ./plan { Plan, Refusal }
import ./schedule
import ./selection { Cursor, Page, nearest }
import ./undo { History, Version }

pub type App {
  pub readonly farm: Frozen<Plan>,
  pub page: Page = :lanes,
  pub readonly cursor: Cursor = Cursor {},
  // The chart shows the years around this month.
  pub in_view: Month,
  // The flood that was last tried. It isn't part of the plan, and is never saved.
  pub trial: Flood? = none,
  pub dialog: Dialog? = none,
  pub notice: Notice? = none,
  pub readonly history: History = History.new(),
}

pub type Dialog = pick(Pick) | form(Form)

// A crop is being chosen, for a new step, in place of the step at some position, or for the past.
pub data Pick { purpose: Purpose, selected: Size = 0 }
pub type Purpose = add | replace(Size) | past

// A message that's shown until the next key.
pub type Notice = done(Text) | problem(Text)

pub fn App.new(farm: Plan) -> App { App { farm: Frozen.of(farm), in_view: farm.period().start } }

// Moves the selection, which stops at the first and last field, and at the ends of the lane.
pub fn App.select(edit self, field: Int, slot: Int) {
  @cursor.field = nearest(field, @farm.fields.size)
  slots = if @farm.fields.get(@cursor.field) is some(chosen) {
    schedule.fit(@farm.value, chosen)
  } else {
    []
  }

  @cursor.slot = nearest(slot, slots.size)
  if slots.get(@cursor.slot) is some(chosen) { @in_view = chosen.period.start }
}

pub fn App.select_crop(edit self, row: Size) { @cursor.crop = nearest(row, @farm.crops.size) }

pub fn App.select_family(edit self, row: Size) {
  @cursor.family = nearest(row, @farm.families.size)
}

pub fn App.select_year(edit self, row: Size) { @cursor.year = nearest(row, @farm.years) }

fn App.move_to(edit self, wanted: Cursor) {
  @select(wanted.field, wanted.slot)
  @select_crop(wanted.crop)
  @select_family(wanted.family)
  @select_year(wanted.year)
}

// Every edit goes through here. If it's refused, or leaves a plan whose parts don't agree, nothing
// changes. An edit that moves the selection has to do it here, or a redo won't.
pub fn App.change_and_select(edit self, edit_both: fn(edit Plan, edit Cursor) fails Refusal) {
  claim if fails { identical(self, old self) }

  before = copy @cursor
  var changed = copy @farm.value, cursor = copy before
  edit_both(edit changed, edit cursor)
  changed.check()
  if changed == @farm.value {
    // The selection still goes with a step that's moved past its twin.
    if cursor != before { @move_to(cursor) }
    return
  }

  farm = replace(edit @farm, Frozen.of(changed))
  @move_to(cursor)
  @history.record(Version { farm, page: @page, before, after: @cursor })
}

pub fn App.change(edit self, edit_plan: fn(edit Plan) fails Refusal) {
  claim if fails { identical(self, old self) }

  @change_and_select((farm, _cursor) => edit_plan(edit farm))
}

// A change that takes something away. It isn't confirmed first, since it can be undone.
pub fn App.remove(edit self, edit_plan: fn(edit Plan) fails Refusal) {
  @change(edit_plan)
  @notice = :done("Removed. Press u to undo.")
}

pub fn App.can_undo(self) -> Bool { @history.can_undo() }
pub fn App.can_redo(self) -> Bool { @history.can_redo() }

pub spec fn App.has_same_work(self, other: App) -> Bool {
  @farm == other.farm and @history == other.history
}

pub fn App.undo(edit self) {
  version = @history.undo(@farm) else return
  @restore(version, version.before)
  @notice = :done("Undone. Press U to redo.")
}

pub fn App.redo(edit self) {
  version = @history.redo(@farm) else return
  @restore(version, version.after)
  @notice = :done("Redone.")
}

fn App.restore(edit self, version: Version, wanted: Cursor) {
  @farm = version.farm
  @move_to(version.cursor_to_restore(wanted, @cursor))
}

// Goes on from a plan that wasn't made by a change here. Undoing would erase whatever did make it,
// and a dialog holds positions in the old plan, so the history and any dialog go.
pub fn App.start_over(edit self, farm: Plan, cursor: Cursor) {
  (@farm, @history, @dialog) = (Frozen.of(farm), History.new(), none)
  @move_to(cursor)
}

// Runs an action, and shows why if it's refused.
pub fn App.attempt(edit self, action: fn(edit App) fails Refusal) {
  action(edit self) catch refusal { @notice = :problem(refusal.message) }
}

// The flood to show, which is within the plan even if that has been shortened since it was tried.
pub fn App.current_trial(self) -> Flood {
  (@trial else Flood.first(@farm.value)).moved(@farm.value)
}
