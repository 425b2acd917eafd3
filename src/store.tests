import ./farms { Sketch }
import ./sample

test "a plan reads back as it was written" (sketch: Sketch) {
  expect decode(encode(sketch.farm())) == sketch.farm()
}

test "a file from before the Risk page has no need, flood height or crop that survives water" {
  opened = decode(farms.file_before_risk)
  expect opened == Plan { ..farms.tender_sample(), need: 0, flood_height: none }
  expect "{opened.floods_in}" == "Oct-Mar"
}

test "a file in either older format opens with no covers" {
  expect not decode(each(farms.file_before_risk, farms.file_before_covers)).crops
    .any(crop => crop.is_cover)
}

test "a file that breaks a rule is refused" {
  (good, bad) = each(
    (`"sow": "Kale"`, `"sow": "Oats"`),
    (`"family": "Beets"`, `"family": "Roots"`),
    (`"Sep-Oct"`, `""`),
    (`"months": 11`, `"months": 0`),
    (`"survives": 2.50`, `"survives": -0.5`),
    (`"is_cover": false`, `"is_cover": true`),
    (`"need": 250.00`, `"need": -1`),
    (`"flood_height": 4.00`, `"flood_height": 10001`),
    (`"rest": 6`, `"rest": -6`),
    (`"area": 6.00`, `"area": 0`),
    (`"harvested": "2027-07"`, `"harvested": "2026-08"`),
    (`"past": [`, `"past": [{"crop": "Kale", "sown": "2026-02", "harvested": "2026-09"},`),
    (`"Top Field"`, `"Top\u001b[2JField"`),
    (`"years"`, `"yaers"`),
  )
  saved = encode(sample.farm(2027))
  expect saved.contains(good)
  expect decode(saved.replace(good, bad)) fails Refusal { .. }
}
