import ./farms
import ./sample

fn past(crop: Name, sown: Str, harvested: Str) -> Past {
  Past { crop, sown: farms.date(sown), harvested: farms.date(harvested) }
}

// Returns why the sample farm is refused after this change, or "" if it isn't.
fn refusal_after(change: fn(edit Plan)) -> Text {
  var farm = sample.farm(2027)
  change(edit farm)
  farm.check() catch refusal { return refusal.message }
  ""
}

test "a plan ends with a December" {
  farm = Plan { start: YearMonth { year: 2027, month: 9 }, years: 3 }
  expect "{farm.period()}" == "Sep 2027 - Dec 2029"
}

test "past plantings are kept in order, and can't share a month" {
  var field = Field.new("Ham", 1, 1)
  expect field.add_past(past("Kale", "Jun 2026", "Dec 2026")) == 0
  expect field.add_past(past("Rye", "Jan 2026", "May 2026")) == 0
  expect field.add_past(past("Oats", "Dec 2026", "Mar 2027")) fails Refusal {
    message: "Ham already had Kale in Jun 2026 - Dec 2026.",
  }

  expect field.past.map(planting => planting.crop) == ["Rye", "Kale"]
}

expect refusal_after(_farm => {}) == ""

test "names that differ only in case are the same name" {
  expect refusal_after(farm => farm.fields[1].name = "top field")
    == "Two fields can't both be called top field."
  expect refusal_after(farm => farm.crops[1].name = "WHEAT")
    == "Two crops can't both be called WHEAT."
  expect refusal_after(farm => farm.families[1].name = "Beets")
    == "Two families can't both be called Beets."
}

test "whatever is named has to exist" {
  expect refusal_after(farm => _ = farm.families.remove(1)) == "Beans needs the family Legumes."
  expect refusal_after(farm => _ = farm.crops.remove(3)) == "Top Field needs the crop Kale."
  expect refusal_after(farm => {
    farm.fields[0].lane.clear()
    _ = farm.crops.remove(0)
  }) == "Top Field needs the crop Wheat."
}

test "a plan starts after its past plantings were sown" {
  expect refusal_after(farm => farm.start = YearMonth { year: 2026, month: 10 }) == ""
  expect refusal_after(farm => farm.start = YearMonth { year: 2026, month: 9 })
    == "A past planting has to be sown before the plan starts, and Wheat on Top Field isn't."
}
