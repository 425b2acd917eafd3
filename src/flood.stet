// Works out what a trial flood would take. Nothing here can change a plan, which it only reads.
import ./calendar { Month }
import ./feed { Tonnes, Year }
import ./plan { Field, Hundredths, Metres, Plan, max_metres }
import ./schedule { Slot, Timeline }

pub data Flood { month: Month, height: Metres }

// A trial to start from: in the plan's first winter, a metre over the lowest field.
pub fn Flood.first(farm: Plan) -> Flood {
  lowest = farm.fields.min_by(field => field.height.units)?.height else 0
  Flood { month: farm.winter.first_from(farm.period().start), height: lowest }.moved(
    farm,
    metres: 1,
  )
}

// It stops at the ends of the plan, and at the limits of a height.
pub fn Flood.moved(self, farm: Plan, months: Int = 0, metres: Hundredths = 0) -> Flood {
  claim farm.period().has(result.month)

  Flood {
    month: (@month + months).clamp(farm.period().start, farm.period().last()),
    height: (@height + metres).clamp(-max_metres, max_metres),
  }
}

// A field that's level with the water stays dry.
pub fn Flood.reaches(self, field: Field) -> Bool { field.height < @height }

pub fn Flood.drowns(self, field: Field, slot: Slot) -> Bool {
  claim result == is_taken(self, field, slot)

  @reaches(field)
    and slot.period.has(@month)
    and slot.crop is some(crop)
    and @height - field.height > crop.survives
}

// Returns the feed that one field would lose from this year's total.
pub fn Flood.field_loss(self, farm: Plan, timeline: Timeline, year: Year) -> Tonnes {
  claim result.units == lost_units(self, farm, timeline, year)

  // A crop that drowns is lost in full, and no feed is lost unless one does.
  claim every slot in timeline.slots {
    if @drowns(timeline.field, slot) and feed.ends_in(farm, slot, year) {
      result.units >= feed.harvest_units(timeline.field, slot)
    }
  }

  claim if every slot in timeline.slots { not @drowns(timeline.field, slot) } { result == 0 }
  claim if timeline.field.height >= @height { result == 0 }
  claim 0 <= result <= feed.from_field(farm, timeline, year)

  timeline.slots.sum(slot => {
    is_lost = @drowns(timeline.field, slot) and feed.harvest_year(farm, slot) == year
    if is_lost { feed.harvest(timeline.field, slot) } else { 0 }
  })
}

pub fn Flood.farm_loss(self, farm: Plan, timelines: [Timeline], year: Year) -> Tonnes {
  claim result.units == timelines.sum(timeline => lost_units(self, farm, timeline, year))
  claim 0 <= result.units <= feed.farm_units(farm, timelines, year)

  timelines.sum(timeline => @field_loss(farm, timeline, year))
}

pub spec fn is_taken(flood: Flood, field: Field, slot: Slot) -> Bool {
  field.height < flood.height
    and slot.crop is some(crop)
    and field.height.units + crop.survives.units < flood.height.units
    and slot.period.start <= flood.month < slot.period.end
}

pub spec fn lost_units(flood: Flood, farm: Plan, timeline: Timeline, year: Year) -> Int {
  claim 0 <= result <= feed.field_units(farm, timeline, year)

  field = timeline.field
  timeline.slots.sum(slot => {
    if is_taken(flood, field, slot) { feed.slot_units(farm, field, slot, year) } else { 0 }
  })
}

pub proof fn higher_water_never_takes_less(
  low: Flood,
  high: Flood,
  farm: Plan,
  timelines: [Timeline],
  year: Year,
) {
  require low.month == high.month and low.height <= high.height

  claim low.farm_loss(farm, timelines, year) <= high.farm_loss(farm, timelines, year)

  prove every timeline in timelines {
    lost_units(low, farm, timeline, year) <= lost_units(high, farm, timeline, year)
  }
}
