// Gives dates to the steps of a field's lane.
import ./calendar { Month, Period }
import ./plan { Crop, Field, Plan, Step }

// A past planting or a step of the lane, with its dates. A rest has no crop.
pub data Slot { period: Period, crop: Crop? }

pub data Timeline { field: read Field, slots: List<Slot> }

// Returns a timeline for each of the farm's fields.
pub fn timelines(farm: Plan) -> List<Timeline> {
  claim result.size == farm.fields.size
  claim every i, field in farm.fields {
    result[i].field == field and result[i].slots == fit(farm, field)
  }

  farm.fields.map(field => Timeline { field, slots: fit(farm, field) })
}

// Returns a slot for each of the field's past plantings, and then one for each step of its lane.
pub fn fit(farm: Plan, field: Field) -> List<Slot> {
  claim result.size == field.past.size + field.lane.size
  claim every i in 0..field.past.size {
    result[i].period == field.past[i].period() and result[i].crop == farm.crop(field.past[i].crop)
  }

  // Each step takes the first dates that it can, once the plan has begun and the field is free.
  claim every i in field.past.size..result.size {
    is_first_fit(result[i], farm, field.lane[i - field.past.size], free_from(farm, result, i))
  }

  claim is_fit(result, farm, field)

  // A field never carries two things at once.
  claim every j in 0..result.size {
    every i in 0..j { result[i].period.end <= result[j].period.start }
  }

  var slots = field.past.map(past => Slot { period: past.period(), crop: farm.crop(past.crop) })
  var free = farm.period().start
  if slots.last() is some(latest) { free = max(free, latest.period.end) }

  for done, step in field.lane {
    invariant slots.size == field.past.size + done and free == free_from(farm, slots, slots.size)

    slot = place(farm, step, field.lane.get(done + 1), free)
    free = slot.period.end
    slots.push(slot)
  }

  slots
}

fn place(farm: Plan, step: Step, next: Step?, free: Month) -> Slot {
  claim is_first_fit(result, farm, step, free)

  match step {
    :rest(months) => Slot { period: Period { start: free, end: free + months }, crop: none }
    :sow(name) => {
      crop = farm.crop(name)
      start = crop.windows.first_from(free)
      Slot { period: Period { start, end: end_of(farm, crop, start, next) }, crop }
    }
  }
}

// A cover stays until the next crop's window. That's the one the crop would have had without it,
// unless the cover isn't sown by then: the two can't share the field, so the crop has to wait.
fn end_of(farm: Plan, crop: Crop, sown: Month, next: Step?) -> Month {
  if crop.is_cover and next is some(:sow(name)) {
    farm.crop(name).windows.first_from(sown + 1)
  } else {
    sown + crop.months
  }
}

// The first month of the plan in which the slot before this position is over.
pub spec fn free_from(farm: Plan, slots: [Slot], position: Int) -> Int {
  start = calendar.month(farm.start)
  if 0 < position <= slots.size { max(start, slots[position - 1].period.end) } else { start }
}

spec fn is_first_fit(slot: Slot, farm: Plan, step: Step, free: Int) -> Bool {
  Period { start, end } = slot.period
  match step {
    :rest(months) => slot.crop is none and start == free and end == start + months
    :sow(name) => slot.crop is some(crop)
      and crop.name == name
      and farm.crops.has(crop)
      and is_named(slot, farm, name)
      and free <= start
      and crop.windows.has(start)
      and (every at: Month {
        if free <= at < start { not crop.windows.has(at) }
      })
      and end == start + crop.months
  }
}

spec fn is_named(slot: Slot, farm: Plan, name: Str) -> Bool {
  farm.crops.first_where(crop => crop.name == name) is some(named) and slot.crop == named
}

// Whether these slots are right for the field. Only one list is, as `fit_is_unique` shows.
pub spec fn is_fit(slots: [Slot], farm: Plan, field: Field) -> Bool {
  slots.size == field.past.size + field.lane.size
    and (every i, past in field.past {
      slots[i].period == past.period() and is_named(slots[i], farm, past.crop)
    })
    and every i in field.past.size..slots.size {
      is_first_fit(slots[i], farm, field.lane[i - field.past.size], free_from(farm, slots, i))
    }
}

pub proof fn fit_is_unique(a: [Slot], b: [Slot], farm: Plan, field: Field, count: Int) {
  require is_fit(a, farm, field) and is_fit(b, farm, field) and 0 <= count <= a.size

  claim every i in 0..count { a[i] == b[i] }

  if count > 0 { fit_is_unique(a, b, farm, field, count - 1) }
}
