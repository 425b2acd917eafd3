import ./diary
import ./farms { Sketch }
import ./sample

fn totals(farm: Plan) -> List<Text> {
  timelines = schedule.timelines(farm)
  years(farm, timelines).map(year => "{year}: {amount(from_farm(farm, timelines, year))}")
}

// Top Field is 6 ha, and has wheat in the ground until July 2027.
fn top_field(lane: List<plan.Step>) -> Plan {
  var farm = Plan { ..sample.farm(2027), years: 2 }
  farm.fields.truncate(1)
  farm.fields[0].lane = lane
  farm
}

test "a past planting counts if it's harvested in one of the plan's years" {
  expect totals(top_field([])) == ["2027: 48 t", "2028: 0 t"]
  expect totals(Plan { ..top_field([]), start: farms.date("Sep 2027") })[0] == "2027: 48 t"
  expect totals(Plan { ..top_field([]), start: farms.date("Jan 2028") })[0] == "2028: 0 t"
}

test "a harvest in December belongs to that year, and one in January to the next" {
  expect totals(top_field([:sow("Kale")])) == ["2027: 48 t", "2028: 54 t"]
  expect totals(top_field([:rest(10), :sow("Kale")])) == ["2027: 48 t", "2028: 0 t", "Later: 54 t"]
}

test "a rest that runs past the end adds no column" {
  expect totals(top_field([:rest(99)])) == ["2027: 48 t", "2028: 0 t"]
}

test "a small plot's feed isn't rounded away" {
  var farm = top_field([])
  farm.fields[0].area = 0.01
  farm.crops[0].feed = 0.25
  expect totals(farm)[0] == "2027: 0.0025 t"
}

test "the years add up to every harvest, counted once" (sketch: Sketch) {
  farm = sketch.farm()
  var expected = 0
  for field in farm.fields {
    for past in field.past {
      if past.harvested.year >= 2027 {
        expected += field.area.units * farm.crop(past.crop).feed.units
      }
    }

    for step in field.lane {
      if step is :sow(name) { expected += field.area.units * farm.crop(name).feed.units }
    }
  }

  timelines = schedule.timelines(farm)
  expect years(farm, timelines).sum(year => from_farm(farm, timelines, year).units) == expected
}

test "each year has the feed that the diary gives it, field by field" (sketch: Sketch) {
  farm = sketch.farm()
  (timelines, diaries) = (schedule.timelines(farm), diary.of_farm(farm))
  columns = years(farm, timelines)
  expect columns.map(year => "{year}") == diary.columns(farm)
  for year in columns {
    expected = diaries.map(field => field.feed("{year}"))
    expect timelines.map(timeline => from_field(farm, timeline, year)) == expected
    expect from_farm(farm, timelines, year) == expected.sum()
  }
}
