// The state of the interface, and what the user can do to it. It uses no ports.
part undo_claims

import unicode
import ./calendar { Month }
import ./flood { Flood }
import ./form { Form }
import ./plan { Field, Name, Past, Plan, Refusal, Step }
import ./schedule
import ./selection { Cursor, Page, nearest }
import ./undo { History, Version }

pub type App {
  pub readonly farm: Frozen<Plan>,
  pub page: Page = :lanes,
  pub readonly cursor: Cursor = Cursor {},
  // The chart shows the years around this month.
  pub in_view: Month,
  // The flood that was last tried. It isn't part of the plan, and is never saved.
  pub trial: Flood? = none,
  pub dialog: Dialog? = none,
  pub notice: Notice? = none,
  pub readonly history: History = History.new(),
}

pub type Dialog = pick(Pick) | form(Form)

// A crop is being chosen, for a new step, in place of the step at some position, or for the past.
pub data Pick { purpose: Purpose, selected: Size = 0 }
pub type Purpose = add | replace(Size) | past

// A message that's shown until the next key.
pub type Notice = done(Text) | problem(Text)

pub fn App.new(farm: Plan) -> App { App { farm: Frozen.of(farm), in_view: farm.period().start } }

// Moves the selection, which stops at the first and last field, and at the ends of the lane.
pub fn App.select(edit self, field: Int, slot: Int) {
  @cursor.field = nearest(field, @farm.fields.size)
  slots = if @farm.fields.get(@cursor.field) is some(chosen) {
    schedule.fit(@farm.value, chosen)
  } else {
    []
  }

  @cursor.slot = nearest(slot, slots.size)
  if slots.get(@cursor.slot) is some(chosen) { @in_view = chosen.period.start }
}

pub fn App.select_crop(edit self, row: Size) { @cursor.crop = nearest(row, @farm.crops.size) }

pub fn App.select_family(edit self, row: Size) {
  @cursor.family = nearest(row, @farm.families.size)
}

pub fn App.select_year(edit self, row: Size) { @cursor.year = nearest(row, @farm.years) }

fn App.move_to(edit self, wanted: Cursor) {
  @select(wanted.field, wanted.slot)
  @select_crop(wanted.crop)
  @select_family(wanted.family)
  @select_year(wanted.year)
}

// Every edit goes through here. If it's refused, or leaves a plan whose parts don't agree, nothing
// changes. An edit that moves the selection has to do it here, or a redo won't.
pub fn App.change_and_select(edit self, edit_both: fn(edit Plan, edit Cursor) fails Refusal) {
  claim if fails { identical(self, old self) }

  before = copy @cursor
  var changed = copy @farm.value, cursor = copy before
  edit_both(edit changed, edit cursor)
  changed.check()
  if changed == @farm.value {
    // The selection still goes with a step that's moved past its twin.
    if cursor != before { @move_to(cursor) }
    return
  }

  farm = replace(edit @farm, Frozen.of(changed))
  @move_to(cursor)
  @history.record(Version { farm, page: @page, before, after: @cursor })
}

pub fn App.change(edit self, edit_plan: fn(edit Plan) fails Refusal) {
  claim if fails { identical(self, old self) }

  @change_and_select((farm, _cursor) => edit_plan(edit farm))
}

// A change that takes something away. It isn't confirmed first, since it can be undone.
pub fn App.remove(edit self, edit_plan: fn(edit Plan) fails Refusal) {
  @change(edit_plan)
  @notice = :done("Removed. Press u to undo.")
}

pub fn App.can_undo(self) -> Bool { @history.can_undo() }
pub fn App.can_redo(self) -> Bool { @history.can_redo() }

pub spec fn App.has_same_work(self, other: App) -> Bool {
  @farm == other.farm and @history == other.history
}

pub fn App.undo(edit self) {
  version = @history.undo(@farm) else return
  @restore(version, version.before)
  @notice = :done("Undone. Press U to redo.")
}

pub fn App.redo(edit self) {
  version = @history.redo(@farm) else return
  @restore(version, version.after)
  @notice = :done("Redone.")
}

fn App.restore(edit self, version: Version, wanted: Cursor) {
  @farm = version.farm
  @move_to(version.cursor_to_restore(wanted, @cursor))
}

// Goes on from a plan that another copy has saved, on the same page and with the same things
// selected. Returns true if what's selected on this page may not be what the farmer chose.
pub fn App.adopt(edit self, farm: Plan) -> Bool {
  claim @farm.value == farm and @page == old @page
  claim not @can_undo() and not @can_redo()

  was = replace(edit @farm, Frozen.of(farm))

  // Going back would erase the other copy's work, and a dialog holds positions in the old plan.
  (@history, @dialog) = (History.new(), none)

  field = find_again(was.fields, @cursor.field, farm.fields, each => each.name)
  crop = find_again(was.crops, @cursor.crop, farm.crops, each => each.name)
  family = find_again(was.families, @cursor.family, farm.families, each => each.name)
  years_in = was.start.year + @cursor.year - farm.start.year
  year = if years_in < farm.years { Size.of(years_in) } else { none }

  var slot = 0, has_lane_changed = false
  if was.fields.get(@cursor.field) is some(before) and field is some(found) {
    after = farm.fields[found]
    has_lane_changed = after.past != before.past or after.lane != before.lane
    if @cursor.slot < after.past.size + after.lane.size { slot = @cursor.slot }
  }

  @move_to(Cursor {
    field: field else 0,
    slot,
    crop: crop else 0,
    family: family else 0,
    year: year else 0,
  })

  match @page {
    :lanes => field is none or has_lane_changed
    :fields => field is none
    :crops => crop is none
    :families => family is none
    :flood => false
    :risk => year is none
  }
}

// Returns where the selected item is now, or none if it's gone. An empty list had none to lose.
fn find_again<T>(was: [T], selected: Size, now: [T], name: fn(T) -> Name) -> Size? {
  if was.is_empty() { return 0 }
  key = unicode.name_key(name(was[selected]))
  now.find_where(item => unicode.name_key(name(item)) == key)
}

// Runs an action, and shows why if it's refused.
pub fn App.attempt(edit self, action: fn(edit App) fails Refusal) {
  action(edit self) catch refusal { @notice = :problem(refusal.message) }
}

// The flood to show, which is within the plan even if that has been shortened since it was tried.
pub fn App.current_trial(self) -> Flood {
  (@trial else Flood.first(@farm.value)).moved(@farm.value)
}

pub type Selection = nothing | past(Size) | step(Size)

pub fn App.selection(self) -> Selection {
  field = @farm.fields.get(@cursor.field) else return :nothing
  if @cursor.slot < field.past.size { return :past(@cursor.slot) }
  if field.lane.is_empty() { :nothing } else { :step(@cursor.slot - field.past.size) }
}

// A new step goes after the selected one, or first in the lane if a past planting is selected.
pub fn App.insertion_point(self) -> Size {
  if @selection() is :step(selected) { selected + 1 } else { 0 }
}

pub fn App.add_step(edit self, step: Step) {
  field = @cursor.field
  position = @insertion_point()
  @change_and_select((farm, cursor) => {
    farm.fields[field].lane.insert(position, step)
    cursor.slot = farm.fields[field].past.size + position
  })
}

pub fn App.replace_step(edit self, position: Size, step: Step) {
  field = @cursor.field
  @change(farm => farm.fields[field].lane[position] = step)
}

// Records a past planting, in place of the one at `position` if that's given.
pub fn App.put_past(edit self, position: Size?, planting: Past) {
  field = @cursor.field
  @change_and_select((farm, cursor) => {
    if position is some(replaced) { farm.fields[field].remove_past(replaced) }
    cursor.slot = farm.fields[field].add_past(planting)
  })
}

// Swaps the selected step with the one that's this far from it, if there is one.
pub fn App.move_step(edit self, by: Int) {
  :step(position) = @selection() else return
  field = @cursor.field
  if not 0 <= position + by < @farm.fields[field].lane.size { return }
  @change_and_select((farm, cursor) => {
    farm.fields[field].lane.swap(position, position + by)
    cursor.slot += by
  })
}

pub fn App.remove_slot(edit self) {
  field = @cursor.field
  match @selection() {
    :nothing => {}
    :past(position) => @remove(farm => farm.fields[field].remove_past(position))
    :step(position) => @remove(farm => _ = farm.fields[field].lane.remove(position))
  }
}
