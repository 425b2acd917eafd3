// Gives dates to the steps of a field's lane, cover crops included.
import ./calendar { Month, Period }
import ./plan { Crop, Field, Plan, Step }

// A past planting or a step of the lane, with its dates. A rest has no crop.
pub data Slot { period: Period, crop: Crop? }

pub data Timeline { field: read Field, slots: List<Slot> }

// Returns a timeline for each of the farm's fields.
pub fn timelines(farm: Plan) -> List<Timeline> {
  claim result.size == farm.fields.size
  claim every i, field in farm.fields {
    result[i].field == field and result[i].slots == fit(farm, field)
  }

  farm.fields.map(field => Timeline { field, slots: fit(farm, field) })
}

// Returns a slot for each of the field's past plantings, and then one for each step of its lane.
pub fn fit(farm: Plan, field: Field) -> List<Slot> {
  claim result.size == field.past.size + field.lane.size
  claim every i in 0..field.past.size {
    result[i].period == field.past[i].period() and result[i].crop == farm.crop(field.past[i].crop)
  }

  // Each step takes the first dates that it can, once the plan has begun and the field is free.
  claim every i in field.past.size..result.size {
    position = i - field.past.size
    is_first_fit(
      result[i],
      farm,
      field.lane[position],
      step_after(field, position, none),
      free_from(farm, result, i),
    )
  }

  claim is_fit(result, farm, field)

  // A field never carries two things at once.
  claim every j in 0..result.size {
    every i in 0..j { result[i].period.end <= result[j].period.start }
  }

  // No bare month lies between a cover and a crop that's its next step.
  claim every i in field.past.size..result.size - 1 {
    if result[i].crop is some(crop) and crop.is_cover and result[i + 1].crop is not none {
      result[i].period.start < result[i].period.end == result[i + 1].period.start
    }
  }

  // Any other crop in the lane stays for its own months.
  claim every i in field.past.size..result.size {
    if result[i].crop is some(crop)
        and (not crop.is_cover or i + 1 == result.size or result[i + 1].crop is none) {
      result[i].period.end == result[i].period.start + crop.months
    }
  }

  var slots = field.past.map(past => Slot { period: past.period(), crop: farm.crop(past.crop) })
  var free = farm.period().start
  if slots.last() is some(latest) { free = max(free, latest.period.end) }

  for done, step in field.lane {
    invariant slots.size == field.past.size + done and free == free_from(farm, slots, slots.size)

    slot = place(farm, step, field.lane.get(done + 1), free)
    free = slot.period.end
    slots.push(slot)
  }

  slots
}

fn place(farm: Plan, step: Step, next: Step?, free: Month) -> Slot {
  claim is_first_fit(result, farm, step, next, free)

  match step {
    :rest(months) => Slot { period: Period { start: free, end: free + months }, crop: none }
    :sow(name) => {
      crop = farm.crop(name)
      start = crop.windows.first_from(free)
      Slot { period: Period { start, end: end_of(farm, crop, start, next) }, crop }
    }
  }
}

// A cover stays until the next crop's window. That's the one the crop would have had without it,
// unless the cover isn't sown by then: the two can't share the field, so the crop has to wait.
fn end_of(farm: Plan, crop: Crop, sown: Month, next: Step?) -> Month {
  if crop.is_cover and next is some(:sow(name)) {
    farm.crop(name).windows.first_from(sown + 1)
  } else {
    sown + crop.months
  }
}

// The first month of the plan in which the slot before this position is over.
pub spec fn free_from(farm: Plan, slots: [Slot], position: Int) -> Int {
  start = calendar.month(farm.start)
  if 0 < position <= slots.size { max(start, slots[position - 1].period.end) } else { start }
}

spec fn step_after(field: Field, position: Int, then: Step?) -> Step? {
  if 0 <= position + 1 < field.lane.size { field.lane[position + 1] } else { then }
}

spec fn is_first_fit(slot: Slot, farm: Plan, step: Step, next: Step?, free: Int) -> Bool {
  Period { start, end } = slot.period
  match step {
    :rest(months) => slot.crop is none and start == free and end == start + months
    :sow(name) => slot.crop is some(crop)
      and crop.name == name
      and farm.crops.has(crop)
      and is_named(slot, farm, name)
      and is_first_window(start, crop, free)
      and if crop.is_cover and next is some(:sow(next_name)) {
        farm.crops.first_where(other => other.name == next_name) is some(follower)
          and is_first_window(end, follower, start + 1)
      } else {
        end == start + crop.months
      }
  }
}

spec fn is_first_window(month: Month, crop: Crop, from: Int) -> Bool {
  from <= month < from + 12 and crop.windows.has(month) and every at: Month {
    if from <= at < month { not crop.windows.has(at) }
  }
}

spec fn is_named(slot: Slot, farm: Plan, name: Str) -> Bool {
  farm.crops.first_where(crop => crop.name == name) is some(named) and slot.crop == named
}

// Whether these slots are right for the field. Only one list is, as `fit_is_unique` shows.
pub spec fn is_fit(slots: [Slot], farm: Plan, field: Field) -> Bool {
  is_fit_before(slots, farm, field, none)
}

// The same, for a lane that's still to go on with the step `then`.
pub spec fn is_fit_before(slots: [Slot], farm: Plan, field: Field, then: Step?) -> Bool {
  slots.size == field.past.size + field.lane.size
    and (every i, past in field.past {
      slots[i].period == past.period() and is_named(slots[i], farm, past.crop)
    })
    and every i in field.past.size..slots.size {
      position = i - field.past.size
      next = step_after(field, position, then)
      is_first_fit(slots[i], farm, field.lane[position], next, free_from(farm, slots, i))
    }
}

pub proof fn fit_is_unique(a: [Slot], b: [Slot], farm: Plan, field: Field, count: Int) {
  require is_fit(a, farm, field) and is_fit(b, farm, field) and 0 <= count <= a.size

  claim every i in 0..count { a[i] == b[i] }

  if count > 0 { fit_is_unique(a, b, farm, field, count - 1) }
}

// The crop after a cover is sown when it would have been without it, if the cover is in by then.
// Otherwise it's sown within a year of the cover.
pub proof fn next_crop_keeps_its_date(
  covered: [Slot],
  plain: [Slot],
  farm: Plan,
  field: Field,
  without: Field,
  position: Size,
) {
  require position + 1 < field.lane.size and field.lane[position + 1] is :sow(_)
  require without.past == field.past
  require without.lane == field.lane[..position] + field.lane[position + 1..]
  require covered == fit(farm, field) and plain == fit(farm, without)
  require covered[field.past.size + position].crop is some(crop) and crop.is_cover

  spec at = field.past.size + position
  claim if covered[at].period.start < plain[at].period.start {
    covered[at + 1].period.start == plain[at].period.start
  }

  claim covered[at + 1].period.start <= covered[at].period.start + 12

  share_first_slots(covered, plain, farm, field, without, position, at - 1)
}

// If two lanes share their first steps, all but the last of those get the same dates.
pub proof fn share_first_slots(
  a: [Slot],
  b: [Slot],
  farm: Plan,
  field: Field,
  other: Field,
  steps: Size,
  count: Int,
) {
  require is_fit(a, farm, field) and is_fit(b, farm, other) and field.past == other.past
  require steps < field.lane.size
    and steps < other.lane.size
    and field.lane[..steps] == other.lane[..steps]
  require count < field.past.size + steps

  claim every i in 0..count { a[i] == b[i] }

  if count > 0 {
    share_first_slots(a, b, farm, field, other, steps, count - 1)
  }
}
