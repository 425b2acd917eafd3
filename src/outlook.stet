// Works out whether the stock is fed in each year, whichever month the flood comes in.
import ./feed { Tonnes }
import ./flood { Flood }
import ./plan { Field, Plan, TonnesPerYear }
import ./schedule { Slot, Timeline }

// A year's feed, and the flood that takes most of it. There's none if no flood takes any.
pub data Outlook { year: Int, planned: Tonnes, worst: Flood?, lost: Tonnes }

pub type Margin = spare(Tonnes) | short(Tonnes)

pub Margin is Shown {
  fn text(self) -> Text {
    match self {
      :spare(tonnes) => "{feed.amount(tonnes)} spare"
      :short(tonnes) => "{feed.amount(tonnes)} short"
    }
  }
}

pub fn Outlook.left(self) -> Tonnes { @planned - @lost }

pub fn Outlook.margin(self, need: TonnesPerYear) -> Margin? {
  if need == 0 { return none }
  needed = Tonnes.units(need.units * 100)
  if @left() >= needed { :spare(@left() - needed) } else { :short(needed - @left()) }
}

pub data Loss { field: Text, crop: Text, tonnes: Tonnes }

// Returns the crops that make up the year's loss, so none that gives no feed.
pub fn Outlook.losses(self, farm: Plan, timelines: [Timeline]) -> List<Loss> {
  worst = @worst else return []
  timelines.filter_map(timeline => {
    tonnes = worst.field_loss(farm, timeline, :year(@year))
    if tonnes == 0 { return none }
    crop = timeline.slots.first_where(slot => slot.period.has(worst.month))?.crop
      else panic("a field that loses feed has a crop standing")
    Loss { field: timeline.field.name, crop: crop.name, tonnes }
  })
}

// Returns an outlook for each of the plan's years. This runs at every key on the Risk page, so it
// goes through the slots once, and doesn't try each flood on the whole farm.
pub fn by_year(farm: Plan, timelines: [Timeline]) -> List<Outlook> {
  empty = Tally { planned: 0, lost: List.filled(farm.period().length(), Tonnes.units(0)) }
  var tallies = List.filled(farm.years, empty)
  for timeline in timelines { add_field(edit tallies, farm, timeline) }
  List.filled_by(farm.years, i => tallies[i].outlook(farm, farm.start.year + i))
}

// A year's feed, and what water at the flood height would take of it in each of the plan's months.
data Tally { planned: Tonnes, lost: List<Tonnes> }

fn add_field(edit tallies: List<Tally>, farm: Plan, timeline: Timeline) {
  for slot in timeline.slots {
    if feed.harvest_year(farm, slot) is :year(year) and year >= farm.start.year {
      tallies[year - farm.start.year].add(farm, timeline.field, slot)
    }
  }
}

fn Tally.add(edit self, farm: Plan, field: Field, slot: Slot) {
  harvest = feed.harvest(field, slot)
  @planned += harvest

  height = farm.flood_height else return
  period = farm.period()
  for month in max(slot.period.start, period.start)..min(slot.period.end, period.end) {
    if Flood { month, height }.drowns(field, slot) { @lost[month - period.start] += harvest }
  }
}

fn Tally.outlook(self, farm: Plan, year: Int) -> Outlook {
  var found = Outlook { year, planned: @planned, worst: none, lost: 0 }
  height = farm.flood_height else return found
  for i, lost in @lost {
    month = farm.period().start + i
    if lost > found.lost and farm.floods_in.has(month) {
      found = Outlook { ..found, worst: Flood { month, height }, lost }
    }
  }

  found
}
