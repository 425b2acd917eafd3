// Works out what a trial flood would take. Nothing here can change a plan, which it only reads.
import ./calendar { Month }
import ./feed { Tonnes, Year }
import ./plan { Field, Hundredths, Metres, Plan, max_metres }
import ./schedule { Slot, Timeline }

pub data Flood { month: Month, height: Metres }

// A trial to start from: in the plan's first winter, a metre over the lowest field.
pub fn Flood.first(farm: Plan) -> Flood {
  lowest = farm.fields.min_by(field => field.height.units)?.height else 0
  Flood { month: farm.winter.first_from(farm.period().start), height: lowest }.moved(
    farm,
    metres: 1,
  )
}

// It stops at the ends of the plan, and at the limits of a height.
pub fn Flood.moved(self, farm: Plan, months: Int = 0, metres: Hundredths = 0) -> Flood {
  claim farm.period().has(result.month)

  Flood {
    month: (@month + months).clamp(farm.period().start, farm.period().last()),
    height: (@height + metres).clamp(-max_metres, max_metres),
  }
}

// A field that's level with the water stays dry.
pub fn Flood.covers(self, field: Field) -> Bool { field.height < @height }

pub fn Flood.drowns(self, field: Field, slot: Slot) -> Bool {
  claim result
    == (field.height < @height
      and slot.crop is not none
      and slot.period.start <= @month < slot.period.end)

  @covers(field) and slot.crop is not none and slot.period.has(@month)
}

// Returns the feed that one field would lose from this year's total.
pub fn Flood.field_loss(self, farm: Plan, timeline: Timeline, year: Year) -> Tonnes {
  claim if timeline.field.height >= @height { result == 0 }
  claim 0 <= result <= feed.from_field(farm, timeline, year)

  timeline.slots.sum(slot => {
    is_lost = @drowns(timeline.field, slot) and feed.harvest_year(farm, slot) == year
    if is_lost { feed.harvest(timeline.field, slot) } else { 0 }
  })
}

pub fn Flood.farm_loss(self, farm: Plan, timelines: [Timeline], year: Year) -> Tonnes {
  timelines.sum(timeline => @field_loss(farm, timeline, year))
}
