// Finds crops that follow a related one sooner than the farmer wants.
import ./calendar
import ./plan { Crop, Gap, Plan }
import ./schedule { Slot }

// `months` is how many whole months lie between the earlier crop's harvest and this one's sowing.
pub data Repeat { earlier: Crop, harvested: calendar.Month, months: Int, wanted: Gap }

// Checks the slot at this position against all before it, past plantings included. If several are
// too close, it names the latest.
pub fn repeat_at(farm: Plan, slots: [Slot], position: Size) -> Repeat? {
  require position < slots.size

  claim if slots[position].crop is some(crop) {
    (result is none) == every i in 0..position {
      if slots[i].crop is some(other) and other.family == crop.family {
        slots[i].period.end + farm.family(crop.family).gap_months <= slots[position].period.start
      }
    }
  } else {
    result is none
  }

  crop = try slots[position].crop
  wanted = farm.family(crop.family).gap_months
  sown = slots[position].period.start
  for slot in reverse slots[..position] {
    earlier = slot.crop else continue
    months = sown - slot.period.end
    if earlier.family == crop.family and months < wanted {
      return Repeat { earlier, harvested: slot.period.last(), months, wanted }
    }
  }

  none
}

pub Repeat is Shown {
  fn text(self) -> Text {
    "{@months.with_noun("month", "months")} after {@earlier.name} ({calendar.name(@harvested)}); "
      + "the gap for {@earlier.family} is {@wanted}"
  }
}
