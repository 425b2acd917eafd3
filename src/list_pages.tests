import ./farms
import ./sample
import ./screens { clear, down, enter }

test "the fields are listed with their faults" {
  var screen = screens.open()
  rows = screen.press("2").lines().map(row => row.words().list().join(" "))
  expect rows.has("Church Piece 4.5 ha 9 m 1 crop 2 months")
  expect rows.has("Long Meadow 8 ha 3.2 m 8 months")
}

test "a field is added, and selected" {
  var screen = screens.open()
  _ = screen.press("2a Salt Marsh " + enter + "2.25" + enter + "-0.5" + enter)
  expect screen.press("1").contains("Salt Marsh: 2.25 ha, -0.5 m high (5 of 5)")
}

test "an edited field keeps its lane and its past" {
  var screen = screens.open(), expected = copy sample.farm(2027).fields[1]
  _ = screen.press("2" + down + "e" + clear + "Glebe\t" + clear + "5" + enter)
  (expected.name, expected.area) = ("Glebe", 5)
  expect screen.state.farm.fields[1] == expected
}

test "a field's name, area and height are checked" {
  (name, area, height, problem) = each(
    ("river ham", "1", "1", "Two fields can't both be called river ham."),
    ("Ham", "0", "1", "Area: type a number from 0.01 to 100000"),
    ("Ham", "1.234", "1", "Area: type a number"),
    ("Ham", "1", "low", "Height: type a number from -10000 to 10000"),
  )
  var screen = screens.open()
  expect screen.press("2a" + [name, area, height, ""].join(enter)).contains(problem)
  expect screen.state.farm.value == sample.farm(2027)
}

test "every field can be removed" {
  var screen = screens.open()
  _ = screen.press("2" + down.repeat(3) + "xxxxxe1")
  expect screen.state.farm.fields.is_empty() and screen.state.dialog is none
}

test "the settings move the plan's start, its end and the winter" {
  var screen = screens.open()
  shown = screen.press("s" + clear + "Sep 2027\t" + clear + "2\t" + clear + "Dec" + enter)
  expect shown.contains("Sep 2027 - Dec 2028") and shown.contains("Bare in winter: Dec 2027 ")
}

test "only an empty plan offers the sample farm" {
  var screen = screens.open(Plan { start: farms.date("Jun 2031") })
  expect screen.press("").contains("sample farm")
  _ = screen.press("t")
  expect screen.state.farm.value == sample.farm(2031)
  _ = screen.press("2xxxx1t")
  expect screen.state.farm.fields.is_empty()
}
