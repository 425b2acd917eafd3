import ./bare_ground
import ./diary
import ./farms { Sketch }
import ./sample

// Returns the dates of a lane on the sample's field at this position.
fn dates(position: Size, lane: List<Step>, farm: Plan = sample.farm(2027)) -> List<Text> {
  var field = copy farm.fields[position]
  field.lane = lane
  fit(farm, field)[field.past.size..].map(slot => "{slot.period}")
}

test "a lane begins when the plan does, and not when its last crop was harvested" {
  expect dates(1, [:sow("Beans")]) == ["Feb 2027 - Sep 2027"]
  expect dates(1, [:rest(1)]) == ["Jan 2027"]
}

test "a lane waits for a past planting that's still in the ground" {
  expect dates(0, [:sow("Kale")]) == ["May 2028 - Dec 2028"]
  expect dates(0, [:sow("Beans")]) == ["Oct 2027 - May 2028"]
}

test "a crop can follow in the month after a harvest, but not in the same month" {
  expect dates(1, [:sow("Barley"), :sow("Wheat")])[1] == "Sep 2027 - Jul 2028"
  expect dates(1, [:sow("Maize"), :sow("Wheat")])[1] == "Oct 2027 - Aug 2028"
  expect dates(1, [:sow("Fodder beet"), :sow("Wheat")])[1] == "Sep 2028 - Jul 2029"
}

test "a rest can push a crop later in its window, or into the next one" {
  expect dates(1, [:rest(3), :sow("Barley")])[1] == "Apr 2027 - Sep 2027"
  expect dates(1, [:rest(4), :sow("Barley")])[1] == "Mar 2028 - Aug 2028"
}

// Returns the dates of a lane on Church Piece, which is free from January 2027, with rye as a
// cover.
fn covered(lane: List<Step>) -> Text { dates(1, lane, farms.covered_sample()).join(", ") }

test "a cover stays until the next crop, whether that's longer or shorter than its months" {
  expect covered([:rest(8), :sow("Cover rye"), :sow("Kale")])
    == "Jan 2027 - Aug 2027, Sep 2027 - Apr 2028, May 2028 - Dec 2028"
  expect covered([:rest(8), :sow("Cover rye"), :sow("Beans")])
    == "Jan 2027 - Aug 2027, Sep 2027, Oct 2027 - May 2028"
}

test "a cover stays for its months before a rest, or at the end of its lane" {
  expect covered([:sow("Cover rye")]) == "Sep 2027 - Jan 2028"
  expect covered([:sow("Cover rye"), :rest(1), :sow("Kale")])
    == "Sep 2027 - Jan 2028, Feb 2028, May 2028 - Dec 2028"
}

test "a crop that would come before its cover, or with it, waits until the cover has been sown" {
  expect covered([:sow("Cover rye"), :sow("Barley")]) == "Sep 2027 - Feb 2028, Mar 2028 - Aug 2028"
  expect covered([:sow("Cover rye"), :sow("Wheat")]) == "Sep 2027, Oct 2027 - Aug 2028"
  expect covered([:sow("Maize"), :sow("Cover rye"), :sow("Wheat")])
    == "Apr 2027 - Sep 2027, Oct 2027 - Aug 2028, Sep 2028 - Jul 2029"
}

test "a cover gives way to another cover as to any crop" {
  expect covered([:sow("Cover rye"), :sow("Cover rye"), :sow("Kale")])
    == "Sep 2027, Oct 2027 - Apr 2028, May 2028 - Dec 2028"
}

test "with covers, the dates are the diary's" (sketch: Sketch) {
  farm = sketch.farm_with_covers(1)
  for field in farm.fields {
    expect fit(farm, field).map(slot => "{slot.period}")
      == diary.of(farm, field).entries.map(entry => diary.dates(entry.first, entry.last))
  }
}

test "a cover leaves no bare month before the next crop, and delays none that comes after its sowing" (
  sketch: Sketch,
) {
  farm = sketch.farm_with_covers(1)
  field = farm.fields[0]
  slots = fit(farm, field)
  for at in field.past.size..slots.size - 1 {
    if slots[at].crop?.is_cover != true or slots[at + 1].crop is none { continue }
    for month in slots[at].period.start..slots[at + 1].period.start {
      expect not bare_ground.is_bare(slots, month)
    }

    var without = copy field
    _ = without.lane.remove(at - field.past.size)
    plain = fit(farm, without)
    if plain[at].period.start > slots[at].period.start {
      expect slots[at + 1..] == plain[at..]
    } else {
      expect 1 <= slots[at].period.length() <= 12
    }
  }
}

test "with no covers, the dates agree with a farmer who walks through the calendar" (
  sketch: Sketch,
) {
  var farm = sketch.farm()
  for edit crop in farm.crops { crop.is_cover = false }
  farm.check()

  field = farm.fields[0]
  var today = farm.start, expected = List<Text>()
  while field.past.any(past => past.harvested >= today) { today = diary.after(today, 1) }
  for step in sketch.fields[0].lane {
    months = match step {
      :rest(length) => length
      :sow(number) => {
        crop = sketch.crops[number]
        while today.month != crop.window + 1 and today.month != crop.other + 1 {
          today = diary.after(today, 1)
        }

        crop.months
      }
    }

    expected.push(
      "{Period { start: calendar.month(today), end: calendar.month(diary.after(today, months)) }}"
    )
    today = diary.after(today, months)
  }

  expect fit(farm, field)[field.past.size..].map(slot => "{slot.period}") == expected
}
