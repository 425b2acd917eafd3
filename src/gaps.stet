// Finds crops that follow a related one sooner than the farmer wants.
import ./calendar
import ./plan { Crop, Gap, Plan }
import ./schedule { Slot }

// `months` is how many whole months lie between the earlier crop's harvest and this one's sowing.
pub data Repeat { earlier: Crop, harvested: calendar.Month, months: Int, wanted: Gap }

// Checks the slot at this position against all before it, past plantings included. If several are
// too close, it names the latest.
pub fn repeat_at(farm: Plan, slots: [Slot], position: Size) -> Repeat? {
  require position < slots.size

  claim (result is not none) == is_too_soon(farm, slots, position)
  claim if result is some(repeat) { explains(repeat, farm, slots, position) }

  crop = try slots[position].crop
  wanted = farm.family(crop.family).gap_months
  sown = slots[position].period.start
  for slot in reverse slots[..position] {
    earlier = slot.crop else continue
    months = sown - slot.period.end
    if earlier.family == crop.family and months < wanted {
      return Repeat { earlier, harvested: slot.period.last(), months, wanted }
    }
  }

  none
}

pub fn Repeat.warning(self) -> Text { @warning_with_names(@earlier.name, @earlier.family) }

// For a screen that has had to cut the names.
pub fn Repeat.warning_with_names(self, earlier: Str, family: Str) -> Text {
  "Too soon: {@months.with_noun("month", "months")} after {earlier} ({calendar.name(@harvested)}); "
    + "the gap for {family} is {@wanted}"
}

pub spec fn is_too_soon(farm: Plan, slots: [Slot], position: Int) -> Bool {
  require 0 <= position < slots.size

  any i in 0..position { are_too_close(farm, slots[i], slots[position]) }
}

// The warning has the crop, the harvest and the months of the latest slot that's too close.
pub spec fn explains(repeat: Repeat, farm: Plan, slots: [Slot], position: Int) -> Bool {
  require 0 <= position < slots.size

  slot = slots[position]
  any i in 0..position {
    are_too_close(farm, slots[i], slot)
      and (every j in i + 1..position { not are_too_close(farm, slots[j], slot) })
      and slots[i].crop == repeat.earlier
      and repeat.harvested == slots[i].period.end - 1
      and repeat.months == slot.period.start - repeat.harvested - 1
      and repeat.wanted == farm.family(repeat.earlier.family).gap_months
  }
}

spec fn are_too_close(farm: Plan, earlier: Slot, later: Slot) -> Bool {
  earlier.crop is some(other)
    and later.crop is some(crop)
    and other.family == crop.family
    and later.period.start < earlier.period.end + farm.family(crop.family).gap_months
}
