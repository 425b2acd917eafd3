// Changes to the selected field's steps and past plantings.
import ./app { App }
import ./plan { Past, Step }

// What the selected slot stands for, by its position among the field's past plantings or its steps.
pub type Target = nothing | past(Size) | step(Size)

pub fn target(state: App) -> Target {
  field = state.farm.fields.get(state.cursor.field) else return :nothing
  slot = state.cursor.slot
  if slot < field.past.size { return :past(slot) }
  if field.lane.is_empty() { :nothing } else { :step(slot - field.past.size) }
}

// A new step goes after the selected one, or first in the lane if a past planting is selected.
pub fn insertion_point(state: App) -> Size {
  if target(state) is :step(selected) { selected + 1 } else { 0 }
}

pub fn add_step(edit state: App, step: Step) {
  position = insertion_point(state)
  state.change_and_select((farm, cursor) => {
    edit field = farm.fields[cursor.field]
    field.lane.insert(position, step)
    cursor.slot = field.past.size + position
  })
}

pub fn replace_step(edit state: App, position: Size, step: Step) {
  field = state.cursor.field
  state.change(farm => farm.fields[field].lane[position] = step)
}

// Records a past planting, in place of the one at `position` if that's given.
pub fn put_past(edit state: App, position: Size?, planting: Past) {
  state.change_and_select((farm, cursor) => {
    edit field = farm.fields[cursor.field]
    if position is some(replaced) { field.remove_past(replaced) }
    cursor.slot = field.add_past(planting)
  })
}

// Swaps the selected step with the one that's this far from it, if there is one.
pub fn move_step(edit state: App, by: Int) {
  :step(position) = target(state) else return
  if not 0 <= position + by < state.farm.fields[state.cursor.field].lane.size { return }
  state.change_and_select((farm, cursor) => {
    farm.fields[cursor.field].lane.swap(position, position + by)
    cursor.slot += by
  })
}

pub fn remove_slot(edit state: App) {
  field = state.cursor.field
  match target(state) {
    :nothing => {}
    :past(position) => state.remove(farm => farm.fields[field].remove_past(position))
    :step(position) => state.remove(farm => _ = farm.fields[field].lane.remove(position))
  }
}
