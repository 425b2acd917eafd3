import ./diary
import ./farms { Sketch }
import ./sample
import ./screens { down }

test "the fields are listed with their faults" {
  var screen = screens.open()
  rows = screen.press("2").lines().map(row => screens.words(row))
  expect rows.has("Church Piece 4.5 ha 9 m 1 crop 2 months")
  expect rows.has("Long Meadow 8 ha 3.2 m 8 months")
}

test "each field's faults are counted as in the diary" (sketch: Sketch) {
  farm = sketch.farm()
  for timeline in schedule.timelines(farm) {
    field = diary.of(farm, timeline.field)
    counts = [field.entries.count(entry => entry.is_too_soon), field.bare_winter_months().size]
    expect field_cells(farm, timeline)[3..].map(cell => "{cell.cut(' ').0}")
      == counts.map(count => if count == 0 { "" } else { "{count}" })
  }
}

test "every field can be removed" {
  var screen = screens.open()
  _ = screen.press("2" + down.repeat(3) + "xxxxxe1")
  expect screen.state.farm.fields.is_empty() and screen.state.dialog is none
}

test "the advice on leys says that the gap applies to each step" {
  var screen = screens.open()
  expect screens.words(screen.press("3"))
    .contains("several times. Each step is a new sowing, so its family's gap applies.")
}

test "a crop or a family that's in use can't be removed" {
  var screen = screens.open()
  expect screen.press("3x").contains("Top Field needs the crop Wheat.")
  expect screen.press("4x").contains("Wheat needs the family Cereals.")
  expect screen.state.farm.value == sample.farm(2027)
}
