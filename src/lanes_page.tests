import ./diary
import ./farms { Sketch }
import ./sample
import ./screens { down, left, right, up }
import ./season

test "the details give the selected field's dates and bare winters" {
  var screen = screens.open()
  shown = screen.press(down + down)
  expect shown.contains("Long Meadow: 8 ha, 3.2 m high (3 of 4)")
  expect shown.contains("   2  Wheat              Oct 2027 - Aug 2028       64 t")
  expect shown.contains("Bare in winter: Jan 2027 - Feb 2027, Nov 2028 - Feb 2029, Nov 2030")
}

test "a crop that comes too soon is marked, and explained when it's selected" {
  var screen = screens.open()
  shown = screen.press(down)
  expect shown.count("18 t  ! too soon") == 1 and not shown.contains("Too soon: ")
  expect screen.press(right.repeat(3))
    .contains("Too soon: 24 months after Beans (Sep 2026); the gap for Legumes is 36")
}

test "the details have the diary's repeats, crops at risk and bare winters" (sketch: Sketch) {
  farm = sketch.farm()
  field = diary.of(farm, farm.fields[1])

  // The bare winters get two rows, which at this width hold any that a drawn farm can have.
  var screen = screens.open(farm, size: (160, 24 + field.entries.size))
  shown = screen.press(down)

  marked = shown.lines().filter(row => row.contains(" t  ! too soon"))
  repeats = field.entries.filter(entry => entry.is_too_soon)
  expect marked.size == repeats.size
  for i, entry in repeats {
    expect marked[i].contains(diary.dates(entry.first, entry.last))
  }

  flagged = shown.lines().filter(row => row.contains("≈ at risk"))
  at_risk = field.entries.filter(entry => field.is_at_risk(entry))
  expect flagged.size == at_risk.size
  for i, entry in at_risk {
    expect flagged[i].contains(diary.dates(entry.first, entry.last))
  }

  winters = diary.runs(field.bare_winter_months())
  covered = "Covered in winter up to Dec {farm.start.year + farm.years - 1}"
  last_words = if winters == "" { covered } else { "Bare in winter: {winters}" }
  expect shown.replace("│", "").words().list().join(" ").contains("{last_words} ╰")
}

test "a field that's bare just after the plan's end is only said to be covered up to then" {
  var screen = screens.open(farms.river_meadows())
  expect screen.press(each("", down)).contains("│ Covered in winter up to Dec 2027 ")
}

test "cover is vouched for up to the last month that's checked, whatever the start and winter" (
  sketch: Sketch,
) {
  var farm = sketch.farm()
  (farm.crops[0].windows, farm.crops[0].months) = (season.all_year, 37)
  farm.fields[0].lane = [:sow("Crop 0")]
  last = diary.months(farm).last() else panic("a plan has a month")
  var screen = screens.open(farm)
  expect screen.press("").contains("│ Covered in winter up to {diary.dates(last, last)} ")
}

test "a list of bare winters that doesn't fit shows that there are more" {
  var screen = screens.open(Plan { ..sample.farm(2027), years: 12 })
  expect screen.press("").contains("Nov 2034 - Feb 2035, Nov   … │")
}

test "the selection stops at the edges" {
  var screen = screens.open()
  _ = screen.press(up + left)
  expect (screen.state.field, screen.state.slot) == (0, 0)
  _ = screen.press(down.repeat(9) + right.repeat(9))
  expect (screen.state.field, screen.state.slot) == (3, 5)
}

test "moving a step refits the dates, and the selection goes with it" {
  var screen = screens.open()
  expect screen.press(right + right + "<").contains("   1  Fodder beet        Apr 2028 - Oct 2028")
  expect screen.lane()[..2] == [:sow("Fodder beet"), :sow("Kale")] and screen.state.slot == 1
  _ = screen.press(">".repeat(9))
  expect screen.lane()[4] == :sow("Fodder beet") and screen.state.slot == 5
}

test "a step can't be moved into the past, nor a past planting out of it" {
  var screen = screens.open()
  _ = screen.press(">" + right + "<")
  expect screen.state.farm.value == sample.farm(2027) and not screen.state.can_undo()
}

test "whatever is removed can be put back" {
  var screen = screens.open()
  expect screen.press("x").contains("Removed.") and screen.state.farm.fields[0].past.is_empty()
  expect screen.press("x".repeat(9)).contains("Nothing is planned.")
  expect not screen.press(down).contains("Removed.")
  _ = screen.press("u".repeat(6))
  expect screen.state.farm.value == sample.farm(2027) and screen.state.field == 0
}

test "the keys are listed in two rows of a standard terminal" {
  var screen = screens.open()
  expect screen.press(right + ">").lines()[22..] == [
    "↑↓ field  ←→ step  < > reorder  [ ] other years",
    "a crop  r rest  h past  e edit  x remove  s settings  u undo  q quit",
  ]
}
