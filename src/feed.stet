// Adds up the feed that a plan gives.
import ./calendar
import ./plan { Field, Plan }
import ./schedule { Slot, Timeline }

// An area and a yield have two places each, so four hold their product exactly.
pub type Tonnes = Decimal(4)

pub fn amount(tonnes: Tonnes) -> Text { "{tonnes.text().without_trailing_zeros()} t" }

// A column of the totals. A lane may run past the plan's end, and what it gives then is `later`.
pub type Year = year(Int) | later

pub Year is Shown {
  fn text(self) -> Text {
    match self {
      :year(number) => "{number}"
      :later => "Later"
    }
  }
}

pub fn harvest(field: Field, slot: Slot) -> Tonnes {
  claim result >= 0
  claim result.units == harvest_units(field, slot)

  crop = slot.crop else return 0
  Tonnes.units(field.area.units * crop.feed.units)
}

// A crop is harvested in its last month.
pub fn harvest_year(farm: Plan, slot: Slot) -> Year {
  claim every year: Year { (result == year) == ends_in(farm, slot, year) }

  last = slot.period.last()
  if last < farm.period().end { :year(calendar.year_of(last)) } else { :later }
}

// Returns the plan's years, and then `later` if any crop is harvested after them.
pub fn years(farm: Plan, timelines: [Timeline]) -> List<Year> {
  claim lists_years(farm, result)
  claim (result.size > farm.years) == any timeline in timelines { runs_later(farm, timeline) }

  var all = List.filled_by(farm.years, i => Year.year(farm.start.year + i))
  overruns = timelines.any(timeline => {
    timeline.slots.any(slot => slot.crop is not none and harvest_year(farm, slot) is :later)
  })

  if overruns { all.push(:later) }
  all
}

pub fn from_field(farm: Plan, timeline: Timeline, year: Year) -> Tonnes {
  claim result.units == field_units(farm, timeline, year)

  timeline.slots.sum(slot => {
    if harvest_year(farm, slot) == year { harvest(timeline.field, slot) } else { 0 }
  })
}

pub fn from_farm(farm: Plan, timelines: [Timeline], year: Year) -> Tonnes {
  claim result.units == farm_units(farm, timelines, year)

  timelines.sum(timeline => from_field(farm, timeline, year))
}

spec fn lists_years(farm: Plan, columns: [Year]) -> Bool {
  farm.years <= columns.size <= farm.years + 1 and every i, year in columns {
    if i < farm.years {
      year is :year(number) and number == farm.start.year + i
    } else {
      year is :later
    }
  }
}

spec fn runs_later(farm: Plan, timeline: Timeline) -> Bool {
  any slot in timeline.slots { slot.crop is not none and ends_in(farm, slot, :later) }
}

// The claims count in the units of Tonnes, which are ten-thousandths.
pub spec fn harvest_units(field: Field, slot: Slot) -> Int {
  claim result >= 0

  if slot.crop is some(crop) { field.area.units * crop.feed.units } else { 0 }
}

// Whether the slot's last month belongs under this column.
pub spec fn ends_in(farm: Plan, slot: Slot, year: Year) -> Bool {
  last = slot.period.end - 1
  year_after = farm.start.year + farm.years
  match year {
    :year(number) => number < year_after and 12 * number <= last < 12 * (number + 1)
    :later => 12 * year_after <= last
  }
}

pub spec fn slot_units(farm: Plan, field: Field, slot: Slot, year: Year) -> Int {
  if ends_in(farm, slot, year) { harvest_units(field, slot) } else { 0 }
}

pub spec fn field_units(farm: Plan, timeline: Timeline, year: Year) -> Int {
  timeline.slots.sum(slot => slot_units(farm, timeline.field, slot, year))
}

pub spec fn farm_units(farm: Plan, timelines: [Timeline], year: Year) -> Int {
  timelines.sum(timeline => field_units(farm, timeline, year))
}

// A harvest from before the plan's first year isn't counted.
spec fn counted_units(farm: Plan, field: Field, slot: Slot) -> Int {
  if slot.period.end > 12 * farm.start.year { harvest_units(field, slot) } else { 0 }
}

spec fn all_counted_units(farm: Plan, timeline: Timeline) -> Int {
  timeline.slots.sum(slot => counted_units(farm, timeline.field, slot))
}

// No feed is left out of the totals or counted in two of them: together they hold every harvest
// from the January of the plan's first year on.
pub proof fn totals_hold_every_harvest(farm: Plan, timelines: [Timeline], columns: [Year]) {
  require columns == years(farm, timelines)

  claim columns.sum(year => farm_units(farm, timelines, year))
    == timelines.sum(timeline => all_counted_units(farm, timeline))

  prove every timeline in timelines {
    columns.sum(year => field_units(farm, timeline, year)) == all_counted_units(farm, timeline)
  } by {
    field_totals_hold_every_harvest(farm, timeline, columns)
  }

  sum_by_rows_or_columns(
    timelines,
    columns,
    (timeline, year) => field_units(farm, timeline, year),
    timeline => all_counted_units(farm, timeline),
    year => farm_units(farm, timelines, year),
  )
}

proof fn field_totals_hold_every_harvest(farm: Plan, timeline: Timeline, columns: [Year]) {
  require lists_years(farm, columns)
  require if runs_later(farm, timeline) { columns.size > farm.years }

  claim columns.sum(year => field_units(farm, timeline, year)) == all_counted_units(farm, timeline)

  prove every slot in timeline.slots {
    columns.sum(year => slot_units(farm, timeline.field, slot, year))
      == counted_units(farm, timeline.field, slot)
  } by {
    harvest_has_one_column(farm, timeline.field, slot, columns)
  }

  sum_by_rows_or_columns(
    timeline.slots,
    columns,
    (slot, year) => slot_units(farm, timeline.field, slot, year),
    slot => counted_units(farm, timeline.field, slot),
    year => field_units(farm, timeline, year),
  )
}

proof fn harvest_has_one_column(farm: Plan, field: Field, slot: Slot, columns: [Year]) {
  require lists_years(farm, columns)
  require if slot.crop is not none and ends_in(farm, slot, :later) { columns.size > farm.years }

  claim columns.sum(year => slot_units(farm, field, slot, year)) == counted_units(farm, field, slot)

  column = min((slot.period.end - 1).floor_div(12) - farm.start.year, farm.years)
  if 0 <= column < columns.size {
    sum_differs_at(columns, column, year => slot_units(farm, field, slot, year), _year => 0)
  }
}
