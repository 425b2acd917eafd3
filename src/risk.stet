// Works out what's at stake in the floods that the farmer plans for, whichever month they come in.
import ./feed
import ./flood { Flood }
import ./plan { Crop, Field, Plan }
import ./schedule { Slot }

pub fn is_at_risk(farm: Plan, field: Field, slot: Slot) -> Bool {
  claim result == could_be_taken(farm, field, slot)

  height = farm.flood_height else return false

  // Any flood month in which the crop stands would do, so only the first is tried.
  month = farm.floods_in.first_from(max(slot.period.start, farm.period().start))
  farm.period().has(month) and Flood { month, height }.drowns(field, slot)
}

// Whether the trial is in a flood month within the plan, and no higher than the flood height.
pub spec fn is_planned_for(farm: Plan, trial: Flood) -> Bool {
  farm.flood_height is some(height)
    and trial.height <= height
    and farm.period().has(trial.month)
    and farm.floods_in.has(trial.month)
}

pub spec fn could_be_taken(farm: Plan, field: Field, slot: Slot) -> Bool {
  any trial: Flood {
    is_planned_for(farm, trial) and flood.is_taken(trial, field, slot)
  }
}

// The need, the flood months, the flood height and the depths that crops survive change no crop's
// dates or harvest.
pub proof fn risk_settings_change_no_crop(
  was: [Slot],
  now: [Slot],
  before: Plan,
  after: Plan,
  field: Field,
) {
  require differ_only_in_risk(before, after)
  require was == schedule.fit(before, field) and now == schedule.fit(after, field)

  claim are_alike(was, now, field)

  first_slots_are_alike(was, now, before, after, field, was.size)
}

proof fn first_slots_are_alike(
  was: [Slot],
  now: [Slot],
  before: Plan,
  after: Plan,
  field: Field,
  count: Int,
) {
  require differ_only_in_risk(before, after) and 0 <= count <= was.size
  require schedule.is_fit(was, before, field) and schedule.is_fit(now, after, field)

  claim are_alike(was[..count], now[..count], field)

  if count > 0 {
    first_slots_are_alike(was, now, before, after, field, count - 1)
  }
}

spec fn differ_only_in_risk(before: Plan, after: Plan) -> Bool {
  Plan { need, floods_in, flood_height, crops, .. } = after
  after == Plan { ..before, need, floods_in, flood_height, crops }
    and crops.size == before.crops.size
    and every i, crop in crops { crop == Crop { ..before.crops[i], survives: crop.survives } }
}

spec fn are_alike(was: [Slot], now: [Slot], field: Field) -> Bool {
  was.size == now.size and every i, slot in was {
    slot.period == now[i].period
      and feed.harvest_units(field, slot) == feed.harvest_units(field, now[i])
  }
}
