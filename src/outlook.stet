// Works out whether the stock is fed in each year, whichever month the flood comes in.
import ./feed { Tonnes }
import ./flood { Flood }
import ./plan { Field, Plan, TonnesPerYear }
import ./risk
import ./schedule { Slot, Timeline }

// A year's feed, and the flood that takes most of it. There's none if no flood takes any.
pub data Outlook { year: Int, planned: Tonnes, worst: Flood?, lost: Tonnes }

pub type Margin = spare(Tonnes) | short(Tonnes)

pub Margin is Shown {
  fn text(self) -> Text {
    match self {
      :spare(tonnes) => "{feed.amount(tonnes)} spare"
      :short(tonnes) => "{feed.amount(tonnes)} short"
    }
  }
}

pub fn Outlook.left(self) -> Tonnes { @planned - @lost }

pub fn Outlook.margin(self, need: TonnesPerYear) -> Margin? {
  claim match result {
    none => need == 0
    some(:spare(tonnes)) => need > 0 and tonnes >= 0 and tonnes.units == surplus_units(self, need)
    some(:short(tonnes)) => need > 0 and tonnes > 0 and -tonnes.units == surplus_units(self, need)
  }

  if need == 0 { return none }
  needed = Tonnes.units(need.units * 100)
  if @left() >= needed { :spare(@left() - needed) } else { :short(needed - @left()) }
}

pub data Loss { field: Text, crop: Text, tonnes: Tonnes }

// Returns the crops that make up the year's loss, so none that gives no feed.
pub fn Outlook.losses(self, farm: Plan, timelines: [Timeline]) -> List<Loss> {
  worst = @worst else return []
  timelines.filter_map(timeline => {
    tonnes = worst.field_loss(farm, timeline, :year(@year))
    if tonnes == 0 { return none }
    crop = timeline.slots.first_where(slot => slot.period.has(worst.month))?.crop
      else panic("a field that loses feed has a crop standing")
    Loss { field: timeline.field.name, crop: crop.name, tonnes }
  })
}

// Returns an outlook for each of the plan's years. This runs at every key on the Risk page, so it
// goes through the slots once, and doesn't try each flood on the whole farm.
pub fn by_year(farm: Plan, timelines: [Timeline]) -> List<Outlook> {
  claim result.size == farm.years
  claim every i, outlook in result {
    outlook.year == farm.start.year + i
      and outlook.planned.units == feed.farm_units(farm, timelines, :year(outlook.year))
      and is_never_exceeded(outlook, farm, timelines)
      and names_first_worst(outlook, farm, timelines)
  }

  empty = Tally { planned: 0, lost: List.filled(farm.period().length(), Tonnes.units(0)) }
  var tallies = List.filled(farm.years, empty)
  for done, timeline in timelines {
    invariant has_every_month(tallies, farm)
    invariant every i, tally in tallies {
      is_tally_of(tally, farm, timelines[..done], :year(farm.start.year + i))
    }

    add_field(edit tallies, farm, timeline)
  }

  outlooks = List.filled_by(farm.years, i => tallies[i].outlook(farm, farm.start.year + i))
  prove every i, outlook in outlooks {
    is_never_exceeded(outlook, farm, timelines) and names_first_worst(outlook, farm, timelines)
  } by {
    first_peak_is_worst(outlook, tallies[i], farm, timelines)
  }

  outlooks
}

// A year's feed, and what water at the flood height would take of it in each of the plan's months.
data Tally { planned: Tonnes, lost: List<Tonnes> }

fn add_field(edit tallies: List<Tally>, farm: Plan, timeline: Timeline) {
  proved require has_every_month(tallies, farm)

  claim has_every_month(tallies, farm)
  claim has_added(tallies, old tallies, farm, timeline.field, timeline.slots)

  for slot in timeline.slots {
    if feed.harvest_year(farm, slot) is :year(year) and year >= farm.start.year {
      tallies[year - farm.start.year].add(farm, timeline.field, slot)
    }
  }
}

fn Tally.add(edit self, farm: Plan, field: Field, slot: Slot) {
  proved require @lost.size == farm.period().length()

  claim @planned.units == (old @planned).units + feed.harvest_units(field, slot)
  claim @lost.size == (old @lost).size
  claim if farm.flood_height is some(height) {
    every at, lost in @lost {
      is_taken = flood.is_taken(Flood { month: farm.period().start + at, height }, field, slot)
      lost.units
        == (old @lost)[at].units + if is_taken { feed.harvest_units(field, slot) } else { 0 }
    }
  }

  harvest = feed.harvest(field, slot)
  @planned += harvest

  height = farm.flood_height else return
  period = farm.period()
  for month in max(slot.period.start, period.start)..min(slot.period.end, period.end) {
    if Flood { month, height }.drowns(field, slot) { @lost[month - period.start] += harvest }
  }
}

fn Tally.outlook(self, farm: Plan, year: Int) -> Outlook {
  proved require @lost.size == farm.period().length()

  claim result.year == year and result.planned == @planned
  claim is_first_peak(result, @lost, farm)

  var found = Outlook { year, planned: @planned, worst: none, lost: 0 }
  height = farm.flood_height else return found
  for i, lost in @lost {
    month = farm.period().start + i
    if lost > found.lost and farm.floods_in.has(month) {
      found = Outlook { ..found, worst: Flood { month, height }, lost }
    }
  }

  found
}

spec fn surplus_units(outlook: Outlook, need: TonnesPerYear) -> Int {
  outlook.planned.units - outlook.lost.units - 100 * need.units
}

// What a trial takes from the year, as `Flood.farm_loss` claims it.
spec fn taken_units(trial: Flood, farm: Plan, timelines: [Timeline], year: feed.Year) -> Int {
  timelines.sum(timeline => flood.lost_units(trial, farm, timeline, year))
}

// No flood that the farmer has planned for takes more than he's told.
spec fn is_never_exceeded(outlook: Outlook, farm: Plan, timelines: [Timeline]) -> Bool {
  every trial: Flood {
    if risk.is_planned_for(farm, trial) {
      taken_units(trial, farm, timelines, :year(outlook.year)) <= outlook.lost.units
    }
  }
}

// The flood that's named takes exactly what's lost, and every earlier one takes less.
spec fn names_first_worst(outlook: Outlook, farm: Plan, timelines: [Timeline]) -> Bool {
  worst = outlook.worst else return outlook.lost == 0
  outlook.lost > 0
    and risk.is_planned_for(farm, worst)
    and farm.flood_height == worst.height
    and taken_units(worst, farm, timelines, :year(outlook.year)) == outlook.lost.units
    and every trial: Flood {
      if risk.is_planned_for(farm, trial) and trial.month < worst.month {
        taken_units(trial, farm, timelines, :year(outlook.year)) < outlook.lost.units
      }
    }
}

// The tally has only floods of the full height, but a lower one never takes more.
proof fn first_peak_is_worst(outlook: Outlook, tally: Tally, farm: Plan, timelines: [Timeline]) {
  require tally.lost.size == farm.period().length()
  require is_tally_of(tally, farm, timelines, :year(outlook.year))
  require is_first_peak(outlook, tally.lost, farm)

  claim is_never_exceeded(outlook, farm, timelines) and names_first_worst(outlook, farm, timelines)

  year = feed.Year.year(outlook.year)
  prove every trial: Flood {
    if risk.is_planned_for(farm, trial) {
      taken_units(trial, farm, timelines, year)
        <= tally.lost[trial.month - farm.period().start].units
    }
  }
}

// Whether the outlook has the largest of the flood months' losses, and the first month with it.
spec fn is_first_peak(outlook: Outlook, losses: [Tonnes], farm: Plan) -> Bool {
  require losses.size <= farm.period().length()

  if farm.flood_height is none { return outlook.worst is none and outlook.lost == 0 }
  start = farm.period().start
  (every at, lost in losses {
    if farm.floods_in.has(start + at) { lost <= outlook.lost }
  })
    and match outlook.worst {
      none => outlook.lost == 0
      some(worst) => outlook.lost > 0
        and farm.flood_height == worst.height
        and farm.floods_in.has(worst.month)
        and start <= worst.month < start + losses.size
        and losses[worst.month - start] == outlook.lost
        and every at in 0..worst.month - start {
          if farm.floods_in.has(start + at) { losses[at] < outlook.lost }
        }
    }
}

spec fn is_tally_of(tally: Tally, farm: Plan, timelines: [Timeline], year: feed.Year) -> Bool {
  tally.planned.units == feed.farm_units(farm, timelines, year)
    and if farm.flood_height is some(height) {
      every at, lost in tally.lost {
        trial = Flood { month: farm.period().start + at, height }
        lost.units == taken_units(trial, farm, timelines, year)
      }
    }
}

spec fn has_every_month(tallies: [Tally], farm: Plan) -> Bool {
  tallies.size == farm.years
    and every tally in tallies { tally.lost.size == farm.period().length() }
}

// Whether each tally has grown by what these slots give in its year, and would lose from it.
spec fn has_added(
  tallies: [Tally],
  before: [Tally],
  farm: Plan,
  field: Field,
  slots: [Slot],
) -> Bool {
  require has_every_month(tallies, farm) and has_every_month(before, farm)

  every i, tally in tallies {
    year = feed.Year.year(farm.start.year + i)
    tally.planned.units
        == before[i].planned.units + slots.sum(slot => feed.slot_units(farm, field, slot, year))
      and if farm.flood_height is some(height) {
        every at, lost in tally.lost {
          trial = Flood { month: farm.period().start + at, height }
          lost.units
            == before[i].lost[at].units + slots.sum(slot => {
              if flood.is_taken(trial, field, slot) {
                feed.slot_units(farm, field, slot, year)
              } else {
                0
              }
            })
        }
      }
  }
}
