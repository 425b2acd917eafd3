// Moves a plan's start, and keeps what's been grown by then as past plantings.
import time { YearMonth }
import ./calendar { Month, Period }
import ./plan { Field, Name, Past, Plan, Refusal }
import ./schedule { Slot }

// A later start leaves every crop its dates. An earlier one changes no field, so the lanes are
// fitted from there.
pub fn move(edit farm: Plan, start: YearMonth) {
  // With a later start, no crop is lost, repeated or given other dates.
  claim farm.fields.size == (old farm).fields.size
  claim if succeeds and start >= (old farm).start {
    every i, field in (old farm).fields {
      if schedule.fit(old farm, field) returns was {
        if schedule.fit(farm, farm.fields[i]) returns now { crops(now) == crops(was) }
      }
    }
  }

  spec before = farm
  farm.fields = farm.fields.map(field => as_of(farm, field, start))
  farm.start = start

  // What remains of the old slots is right for the new plan, and no other slots are.
  prove every i, field in before.fields {
    if schedule.fit(before, field) returns was {
      if start >= before.start {
        schedule.is_fit(remaining(was, calendar.month(start)), farm, farm.fields[i])
      }
    }
  }

  prove every field in farm.fields {
    every a: [Slot] {
      every b: [Slot] {
        if schedule.is_fit(a, farm, field) and schedule.is_fit(b, farm, field) { identical(a, b) }
      }
    }
  } by {
    schedule.fit_is_unique(a, b, farm, field, a.size)
  }
}

pub fn planting_count(farm: Plan) -> Int { farm.fields.sum(field => field.past.size) }

// Returns the field as it is at the beginning of this month.
fn as_of(farm: Plan, field: Field, start: YearMonth) -> Field {
  claim if succeeds and start >= farm.start {
    schedule.is_fit(
      remaining(schedule.fit(farm, field), calendar.month(start)),
      Plan { ..farm, start },
      result,
    )
  }

  month = calendar.month(start)
  slots = schedule.fit(farm, field)
  var moved = copy field
  moved.lane.clear()
  for position, step in field.lane {
    // The next step finds the field free when it did before, or else at the new start.
    invariant if start >= farm.start {
      done = field.past.size + position
      (kept, later) = (remaining(slots[..done], month), Plan { ..farm, start })
      free = schedule.free_from(farm, slots, done)
      schedule.is_fit_before(kept, later, moved, field.lane.get(position))
        and schedule.free_from(later, kept, kept.size) == max(month, free)
        and (moved.lane.is_empty() or free >= month)
        and every past in moved.past { past.period().end <= free }
    }

    period = slots[field.past.size + position].period
    if period.start >= month {
      moved.lane.push(step)
    } else if step is :sow(crop) {
      _ = moved.add_past(planting(field, crop, period))
    } else if period.end > month {
      moved.lane.push(:rest(period.end - month))
    }
  }

  moved
}

// A lane can run past the year 9999, but the dates of a past planting can't.
fn planting(field: Field, crop: Name, period: Period) -> Past {
  claim if succeeds { result.crop == crop and result.period() == period }

  (some(sown), some(harvested)) = (calendar.date_of(period.start), calendar.date_of(period.last()))
    else fail Refusal {
      message: "{crop} on {field.name} is due after 9999, too late for a past planting.",
    }

  Past { crop, sown, harvested }
}

spec fn crops(slots: [Slot]) -> [Slot] { slots.filter(slot => slot.crop is not none) }

// The slots without any rest that comes before this month.
spec fn remaining(slots: [Slot], month: Month) -> [Slot] {
  claim crops(result) == crops(slots)
  claim if every slot in slots { slot.crop is not none } { result == slots }

  last = slots.last() else return []
  before = remaining(slots[..slots.size - 1], month)
  if last.crop is not none or last.period.start >= month { return before + [last] }
  if last.period.end <= month { return before }
  before + [Slot { ..last, period: Period { ..last.period, start: month } }]
}
