// Adds up the feed that a plan gives.
import ./calendar
import ./plan { Field, Plan }
import ./schedule { Slot, Timeline }

// An area and a yield have two places each, so four hold their product exactly.
pub type Tonnes = Decimal(4)

pub fn amount(tonnes: Tonnes) -> Text { "{tonnes.text().without_trailing_zeros()} t" }

// A column of the totals. A lane may run past the plan's end, and what it gives then is `later`.
pub type Year = year(Int) | later

pub Year is Shown {
  fn text(self) -> Text {
    match self {
      :year(number) => "{number}"
      :later => "Later"
    }
  }
}

pub fn harvest(field: Field, slot: Slot) -> Tonnes {
  claim result >= 0

  crop = slot.crop else return 0
  Tonnes.units(field.area.units * crop.feed.units)
}

// A crop is harvested in its last month.
pub fn harvest_year(farm: Plan, slot: Slot) -> Year {
  last = slot.period.last()
  if last < farm.period().end { :year(calendar.year_of(last)) } else { :later }
}

// Returns the plan's years, and then `later` if any crop is harvested after them.
pub fn years(farm: Plan, timelines: [Timeline]) -> List<Year> {
  var all = List.filled_by(farm.years, i => Year.year(farm.start.year + i))
  overruns = timelines.any(timeline => {
    timeline.slots.any(slot => slot.crop is not none and harvest_year(farm, slot) is :later)
  })

  if overruns { all.push(:later) }
  all
}

pub fn from_field(farm: Plan, timeline: Timeline, year: Year) -> Tonnes {
  timeline.slots.sum(slot => {
    if harvest_year(farm, slot) == year { harvest(timeline.field, slot) } else { 0 }
  })
}

pub fn from_farm(farm: Plan, timelines: [Timeline], year: Year) -> Tonnes {
  timelines.sum(timeline => from_field(farm, timeline, year))
}
