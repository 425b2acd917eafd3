import ./diary
import ./farms { Sketch }
import ./plan_start
import ./sample
import ./schedule
import ./season

// Returns each crop that's at risk, with its field.
fn crops_at_risk(farm: Plan) -> List<Text> {
  schedule.timelines(farm).flat_map(timeline => {
    timeline.slots
      .filter(slot => is_at_risk(farm, timeline.field, slot))
      .map(slot => { "{timeline.field.name}: {slot.crop?.name else "Rest"}" })
  })
}

test "six of the sample's crops are at risk, two of which give no feed" {
  expect crops_at_risk(sample.farm(2027)) == [
    "Long Meadow: Wheat",
    "Long Meadow: Fodder beet",
    "Long Meadow: Cover rye",
    "River Ham: Cover rye",
    "River Ham: Kale",
    "River Ham: Barley",
  ]
}

test "a crop that stands in no flood month isn't at risk" {
  expect crops_at_risk(Plan { ..sample.farm(2027), floods_in: season.of("Nov-Feb") })
    == ["Long Meadow: Wheat", "Long Meadow: Cover rye", "River Ham: Cover rye", "River Ham: Kale"]
}

test "a cover is at risk in the months that it stays on" {
  expect crops_at_risk(Plan { ..farms.covered_sample(), floods_in: season.of("Apr") }) == [
    "Long Meadow: Maize",
    "Long Meadow: Wheat",
    "Long Meadow: Fodder beet",
    "Long Meadow: Maize",
    "River Ham: Maize",
    "River Ham: Cover rye",
    "River Ham: Barley",
  ]
}

test "with no flood height, nothing is at risk, even below the mark" {
  var farm = Plan { ..sample.farm(2027), flood_height: none }
  farm.fields[3].height = -10
  expect crops_at_risk(farm).is_empty()
}

test "only flood months within the plan put a crop at risk, whenever it's sown or due" {
  expect crops_at_risk(Plan { ..sample.farm(2027), years: 1 }) == ["Long Meadow: Wheat"]

  var farm = sample.farm(2027)
  plan_start.move(edit farm, farms.date("Nov 2029"))
  expect crops_at_risk(farm) == ["Long Meadow: Cover rye", "River Ham: Kale", "River Ham: Barley"]
}

test "the crops at risk are the diary's" (sketch: Sketch) {
  farm = sketch.farm()
  for timeline in schedule.timelines(farm) {
    field = diary.of(farm, timeline.field)
    expect timeline.slots.map(slot => is_at_risk(farm, timeline.field, slot))
      == field.entries.map(entry => field.is_at_risk(entry))
  }
}
