// Works out what's at stake in the floods that the farmer plans for, whichever month they come in.
import ./flood { Flood }
import ./plan { Field, Plan }
import ./schedule { Slot }

pub fn is_at_risk(farm: Plan, field: Field, slot: Slot) -> Bool {
  height = farm.flood_height else return false

  // Any flood month in which the crop stands would do, so only the first is tried.
  month = farm.floods_in.first_from(max(slot.period.start, farm.period().start))
  farm.period().has(month) and Flood { month, height }.drowns(field, slot)
}
