import ./diary
import ./farms { Sketch, Small }

// Returns what the sample farm loses in each of its four years, and later, if no crop stands water.
fn losses(month: Str, height: Metres) -> List<Text> {
  farm = farms.tender_sample()
  timelines = schedule.timelines(farm)
  flood = Flood { month: farms.month(month), height }
  feed.years(farm, timelines).map(year => feed.amount(flood.farm_loss(farm, timelines, year)))
}

// In January 2028, River Ham (1.8 m) has 100 t of grass, and Long Meadow (3.2 m) 64 t of wheat.
test "only fields below the water lose their crops" {
  expect losses("Jan 2028", 1.8) == ["0 t", "0 t", "0 t", "0 t", "0 t"]
  expect losses("Jan 2028", 1.81) == ["0 t", "100 t", "0 t", "0 t", "0 t"]
  expect losses("Jan 2028", 3.21) == ["0 t", "164 t", "0 t", "0 t", "0 t"]
}

test "the loss falls in the year of the harvest, and not of the flood" {
  expect losses("Dec 2027", 2) == ["0 t", "100 t", "0 t", "0 t", "0 t"]
}

test "a past planting that's still in the ground can be lost" {
  expect losses("Jan 2027", 2) == ["100 t", "0 t", "0 t", "0 t", "0 t"]
}

test "a crop is at risk from the month it's sown through the month it's harvested" {
  expect losses(each("Apr 2028", "Sep 2028"), 2)[1] == "140 t"  // River Ham's maize
  expect losses("Oct 2028", 2)[1] == "0 t"
}

test "a flood takes the harvests of the crops in the water, and no others" (
  sketch: Sketch,
  months_in: u8,
  metres: Small,
) {
  farm = sketch.farm()
  timelines = schedule.timelines(farm)
  month = farm.period().start + Int(months_in) % farm.period().length()
  flood = Flood { month, height: plan.Hundredths.units(100 * metres) }

  var expected = 0
  for i, field in sketch.fields {
    standing = timelines[i].slots.first_where(slot => slot.period.start <= month < slot.period.end)
    if standing?.crop is some(crop) and 100 * (metres - field.height) > crop.survives.units {
      expected += farm.fields[i].area.units * crop.feed.units
    }
  }

  years = feed.years(farm, timelines)
  expect years.sum(year => flood.farm_loss(farm, timelines, year).units) == expected
}

test "a flood in any month takes from each year what the diary says" (
  sketch: Sketch,
  metres: Small,
) {
  farm = sketch.farm()
  (timelines, diaries) = (schedule.timelines(farm), diary.of_farm(farm))

  // Fields are 0, 1 or 2 m high, so each may be above the water, level with it or below it.
  height = plan.Hundredths.units(100 * (metres + 1))
  for month in diary.months(farm) {
    flood = Flood { month: calendar.month(month), height }
    for year in feed.years(farm, timelines) {
      expected = diaries.map(field => field.loss(month, height, "{year}"))
      expect timelines.map(timeline => flood.field_loss(farm, timeline, year)) == expected
      expect flood.farm_loss(farm, timelines, year) == expected.sum()
    }
  }
}

test "a crop that's due after the plan's end is lost from Later" {
  expect losses("Dec 2030", 15) == ["0 t", "0 t", "0 t", "0 t", "93 t"]
}
