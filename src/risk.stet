// Works out what's at stake in the floods that the farmer plans for, whichever month they come in.
import ./flood { Flood }
import ./plan { Field, Plan }
import ./schedule { Slot }

pub fn is_at_risk(farm: Plan, field: Field, slot: Slot) -> Bool {
  claim result == could_be_taken(farm, field, slot)

  height = farm.flood_height else return false

  // Any flood month in which the crop stands would do, so only the first is tried.
  month = farm.floods_in.first_from(max(slot.period.start, farm.period().start))
  farm.period().has(month) and Flood { month, height }.drowns(field, slot)
}

// Whether the trial is in a flood month within the plan, and no higher than the flood height.
pub spec fn is_planned_for(farm: Plan, trial: Flood) -> Bool {
  farm.flood_height is some(height)
    and trial.height <= height
    and farm.period().has(trial.month)
    and farm.floods_in.has(trial.month)
}

pub spec fn could_be_taken(farm: Plan, field: Field, slot: Slot) -> Bool {
  any trial: Flood {
    is_planned_for(farm, trial) and flood.is_taken(trial, field, slot)
  }
}
