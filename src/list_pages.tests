import ./diary
import ./farms { Sketch }
import ./sample
import ./screens { clear, down, enter }

test "the fields are listed with their faults" {
  var screen = screens.open()
  rows = screen.press("2").lines().map(row => screens.words(row))
  expect rows.has("Church Piece 4.5 ha 9 m 1 crop 2 months")
  expect rows.has("Long Meadow 8 ha 3.2 m 8 months")
}

test "each field's faults are counted as in the diary" (sketch: Sketch) {
  farm = sketch.farm()
  for timeline in schedule.timelines(farm) {
    field = diary.of(farm, timeline.field)
    counts = [field.entries.count(entry => entry.is_too_soon), field.bare_winter_months().size]
    expect field_cells(farm, timeline)[3..].map(cell => "{cell.cut(' ').0}")
      == counts.map(count => if count == 0 { "" } else { "{count}" })
  }
}

test "a field is added, and selected" {
  var screen = screens.open()
  _ = screen.press("2a Salt Marsh " + enter + "2.25" + enter + "-0.5" + enter)
  expect screen.press("1").contains("Salt Marsh: 2.25 ha, -0.5 m high (5 of 5)")
}

test "an edited field keeps its lane and its past" {
  var screen = screens.open(), expected = copy sample.farm(2027).fields[1]
  _ = screen.press("2" + down + "e" + clear + "Glebe\t" + clear + "5" + enter)
  (expected.name, expected.area) = ("Glebe", 5)
  expect screen.state.farm.fields[1] == expected
}

test "a field's name, area and height are checked" {
  (name, area, height, problem) = each(
    ("river ham", "1", "1", "Two fields can't both be called river ham."),
    ("Ham", "0", "1", "Area: type a number from 0.01 to 100000"),
    ("Ham", "1.234", "1", "Area: type a number"),
    ("Ham", "1", "low", "Height: type a number from -10000 to 10000"),
  )
  var screen = screens.open()
  expect screen.press("2a" + [name, area, height, ""].join(enter)).contains(problem)
  expect screen.state.farm.value == sample.farm(2027)
}

test "every field can be removed" {
  var screen = screens.open()
  _ = screen.press("2" + down.repeat(3) + "xxxxxe1")
  expect screen.state.farm.fields.is_empty() and screen.state.dialog is none
}

test "only an empty plan offers the sample farm" {
  var screen = screens.open(Plan { start: farms.date("Jun 2031") })
  expect screen.press("").contains("sample farm")
  _ = screen.press("t")
  expect screen.state.farm.value == sample.farm(2031)
  _ = screen.press("2xxxx1t")
  expect screen.state.farm.fields.is_empty()
}

test "a farm can be entered from nothing" {
  var screen = screens.open(Plan { start: farms.date("Jan 2027") })
  _ = screen.press(
    ["2aHam", "2", "1.5", "3aOats", "Cereals", "Mar-Apr", "6", "4.5", ""].join(enter)
  )
  _ = screen.press("24" + enter)  // The new family's form asks for its gap.
  shown = screen.press("1a" + enter + "a" + enter)
  expect shown.contains("   2  Oats               Mar 2028 - Aug 2028        9 t  ! too soon")
  expect shown.contains("6 months after Oats (Aug 2027); the gap for Cereals is 24")
}

test "the advice on leys says that the gap applies to each step" {
  var screen = screens.open()
  expect screens.words(screen.press("3"))
    .contains("several times. Each step is a new sowing, so its family's gap applies.")
}

test "a crop or a family that's in use can't be removed" {
  var screen = screens.open()
  expect screen.press("3x").contains("Top Field needs the crop Wheat.")
  expect screen.press("4x").contains("Wheat needs the family Cereals.")
  expect screen.state.farm.value == sample.farm(2027)
}

test "saving a form as it opened changes nothing" {
  var screen = screens.open()
  _ = screen.press(each("1e", "2e", "3e", "4e", "s") + enter)
  expect screen.state.dialog is none and not screen.state.can_undo()
}
