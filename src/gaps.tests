import ./plan { Step }
import ./sample

// Checks the last step of this lane on Church Piece, where beans were harvested in September 2026.
fn last_repeat(lane: List<Step>, legume_gap: Gap = 36) -> Text {
  var farm = sample.farm(2027)
  farm.families[1].gap_months = legume_gap
  farm.fields[1].lane = lane
  slots = schedule.fit(farm, farm.fields[1])
  if repeat_at(farm, slots, slots.size - 1) is some(repeat) { repeat.warning() } else { "" }
}

test "a past planting counts, and a gap that's just long enough is fine" {
  expect last_repeat([:sow("Beans")], legume_gap: 5)
    == "Too soon: 4 months after Beans (Sep 2026); the gap for Legumes is 5"
  expect last_repeat([:sow("Beans")], legume_gap: 4) == ""
}

test "different crops of one family are related" {
  expect last_repeat([:sow("Barley"), :sow("Wheat")])
    == "Too soon: 0 months after Barley (Aug 2027); the gap for Cereals is 12"
}

test "another crop or a rest in between doesn't hide a repeat" {
  expect last_repeat([:sow("Maize"), :rest(1), :sow("Beans")])
    .starts_with("Too soon: 13 months after Beans")
}

test "the latest related crop is the one that's named" {
  expect last_repeat([:sow("Beans"), :sow("Beans")])
    .starts_with("Too soon: 0 months after Beans (Sep 2027)")
}

test "unrelated crops, rests and families with no gap are never marked" {
  expect last_repeat([:sow("Barley"), :sow("Kale")]) == ""
  expect last_repeat([:rest(1), :rest(1)]) == ""
  expect last_repeat([:sow("Grass ley"), :sow("Grass ley")]) == ""
}
