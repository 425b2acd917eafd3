// The state of the interface, and what the user can do to it. It uses no ports.
import ./calendar { Month }
import ./plan { Field, Plan }
import ./schedule

pub type App {
  pub readonly farm: Frozen<Plan>,
  // The selected field, and the selected slot of its timeline. Each is 0 if there are none.
  pub readonly field: Size = 0,
  pub readonly slot: Size = 0,
  // The chart shows the years around this month.
  pub in_view: Month,
}

pub fn App.new(farm: Plan) -> App { App { farm: Frozen.of(farm), in_view: farm.period().start } }

// Moves the selection, which stops at the first and last field, and at the ends of the lane.
pub fn App.select(edit self, field: Int, slot: Int) {
  @field = nearest(field, @farm.fields.size)
  slots = if @farm.fields.get(@field) is some(chosen) {
    schedule.fit(@farm.value, chosen)
  } else {
    []
  }

  @slot = nearest(slot, slots.size)
  if slots.get(@slot) is some(chosen) { @in_view = chosen.period.start }
}

// Returns the nearest position in a list of this size, or 0 if it's empty.
pub fn nearest(position: Int, size: Size) -> Size { max(min(position, size - 1), 0) }
