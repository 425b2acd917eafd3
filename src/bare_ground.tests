import ./farms { Sketch }
import ./plan { Step }
import ./sample

// Returns the bare spells and the bare winters of this lane on Church Piece, over two years.
fn bare(lane: List<Step>, winter: Literal = "Nov-Feb") -> (Text, Text) {
  var farm = Plan { ..sample.farm(2027), years: 2, winter: season.of(winter) }
  farm.fields[1].lane = lane
  slots = schedule.fit(farm, farm.fields[1])
  (listed(spells(farm, slots)), listed(winters(farm, slots)))
}

fn listed(periods: [Period]) -> Text { periods.map(period => "{period}").join(", ") }

test "an empty lane is bare throughout" {
  expect bare([])
    == ("Jan 2027 - Dec 2028", "Jan 2027 - Feb 2027, Nov 2027 - Feb 2028, Nov 2028 - Dec 2028")
}

test "the ground isn't bare from a crop's sowing through its harvest" {
  expect bare([:sow("Beans"), :sow("Wheat"), :sow("Cover rye")]) == ("Jan 2027", "Jan 2027")
}

test "a rest is as bare as the wait that follows it" {
  expect bare([:sow("Barley"), :rest(3), :sow("Kale")], winter: "Dec-Jan")
    == ("Jan 2027 - Feb 2027, Sep 2027 - Apr 2028", "Jan 2027, Dec 2027 - Jan 2028")
}

test "every month of the plan is either bare or under one crop" (sketch: Sketch) {
  farm = sketch.farm()
  slots = schedule.fit(farm, farm.fields[0])
  found = spells(farm, slots)
  for at in farm.period().start..farm.period().end {
    crops = slots.count(slot => slot.crop is not none and slot.period.start <= at < slot.period.end)
    expect crops + found.count(spell => spell.start <= at < spell.end) == 1
  }
}
