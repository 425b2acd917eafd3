// Moves a plan's start, and keeps what's been grown by then as past plantings.
import time { YearMonth }
import ./calendar { Month, Period }
import ./plan { Field, Name, Past, Plan, Refusal }
import ./schedule

// A later start leaves every crop its dates. An earlier one changes no field, so the lanes are
// fitted from there.
pub fn move_start(edit farm: Plan, start: YearMonth) {
  farm.fields = farm.fields.map(field => as_of(farm, field, calendar.month(start)))
  farm.start = start
}

pub fn planting_count(farm: Plan) -> Int { farm.fields.sum(field => field.past.size) }

// Returns the field as it is at the beginning of this month.
fn as_of(farm: Plan, field: Field, month: Month) -> Field {
  slots = schedule.fit(farm, field)
  var moved = copy field
  moved.lane.clear()
  for position, step in field.lane {
    period = slots[field.past.size + position].period
    if period.start >= month {
      moved.lane.push(step)
    } else if step is :sow(crop) {
      _ = moved.add_past(planting(field, crop, period))
    } else if period.end > month {
      moved.lane.push(:rest(period.end - month))
    }
  }

  moved
}

// A lane can run past the year 9999, but the dates of a past planting can't.
fn planting(field: Field, crop: Name, period: Period) -> Past {
  (some(sown), some(harvested)) = (calendar.date_of(period.start), calendar.date_of(period.last()))
    else fail Refusal {
      message: "{crop} on {field.name} is due after 9999, too late for a past planting.",
    }

  Past { crop, sown, harvested }
}
