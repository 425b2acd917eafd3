// Finds the months in which a field has no crop.
import ./calendar { Month, Period }
import ./plan { Plan }
import ./schedule { Slot }
import ./season { Season }

// A rest leaves the ground bare, and so does waiting for a sowing window.
pub fn is_bare(slots: [Slot], at: Month) -> Bool {
  claim result == every slot in slots {
    slot.crop is none or at < slot.period.start or slot.period.end <= at
  }

  not slots.any(slot => slot.crop is not none and slot.period.has(at))
}

// Returns each run of bare months in the plan.
pub fn spells(farm: Plan, slots: [Slot]) -> List<Period> {
  claim every at: Month {
    result.any(spell => spell.has(at)) == (farm.period().has(at) and is_bare(slots, at))
  }

  claim are_whole_runs(result)

  runs(slots, farm.period(), season.all_year)
}

// Returns each run of bare winter months in the plan.
pub fn winters(farm: Plan, slots: [Slot]) -> List<Period> {
  claim every at: Month {
    result.any(spell => spell.has(at))
      == (farm.period().has(at) and farm.winter.has(at) and is_bare(slots, at))
  }

  claim are_whole_runs(result)

  runs(slots, farm.period(), farm.winter)
}

fn runs(slots: [Slot], period: Period, during: Season) -> List<Period> {
  claim every at: Month {
    result.any(spell => spell.has(at)) == (period.has(at) and during.has(at) and is_bare(slots, at))
  }

  claim are_whole_runs(result)

  var found = List<Period>()
  for month in period.start..period.end {
    invariant every spell in found { spell.start < spell.end <= month }

    if not during.has(month) or not is_bare(slots, month) { continue }
    if found.last() is some(latest) and latest.end == month {
      found[found.size - 1].end += 1
    } else {
      found.push(Period { start: month, end: month + 1 })
    }
  }

  found
}

// None is empty, they're in order, and no two overlap or could be joined.
spec fn are_whole_runs(runs: [Period]) -> Bool {
  every j in 0..runs.size {
    runs[j].start < runs[j].end and every i in 0..j { runs[i].end < runs[j].start }
  }
}
