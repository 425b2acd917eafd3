import ./sample
import ./screens { clear, down, enter, escape, right }

test "a rest is added, and its length can be changed" {
  var screen = screens.open()
  expect screen.press(down + "r4" + enter).contains("   2  Barley             Mar 2028 - Aug 2028")
  expect screen.press("e" + clear + "3" + enter).contains("Barley             Apr 2027 - Sep 2027")
  expect screen.lane()[..2] == [:rest(3), :sow("Barley")]
}

test "a form that's refused stays open, and can be canceled" {
  var screen = screens.open()
  typed = each("0", "-1", "1201", "1.5", "two", "99999999999999999999")
  expect screen.press("r" + typed + enter).contains("Months: type a whole number from 1 to 1200.")
  _ = screen.press(escape)
  expect screen.state.dialog is none and screen.state.farm.value == sample.farm(2027)
}

test "a past planting is recorded, and the lane is checked against it" {
  var screen = screens.open()
  shown = screen.press("hk" + enter + "Jun 2025" + enter + "2025-12" + enter)
  expect shown.contains("past  Kale               Jun 2025 - Dec 2025")
    and screen.state.cursor.slot == 0
  expect screen.press(right + right).contains("Too soon: 28 months after Kale (Dec 2025)")
}

test "a past planting's dates can be corrected, and the lane follows" {
  var screen = screens.open()
  expect screen.press("e\t" + clear + "Apr 2027" + enter).contains("Kale               May 2027")
  expect screen.state.farm.fields[0].past.size == 1
}

test "a past planting with impossible dates is refused" {
  (sown, harvested, problem) = each(
    ("Mar 2026", "Sep 2026", "Top Field already had Wheat in Sep 2026 - Jul 2027."),
    ("Mar 2025", "Feb 2025", "It can't be harvested before it's sown."),
    ("Mar 2052", "Aug 2052", "has to be sown before the plan starts"),
    ("Mar 25", "Aug 25", "Sown: type a month and a year"),
  )
  var screen = screens.open()
  expect screen.press("h" + enter + sown + enter + harvested + enter).contains(problem)
  expect screen.state.farm.value == sample.farm(2027)
}

test "a field is added, and selected" {
  var screen = screens.open()
  _ = screen.press("2a Salt Marsh " + enter + "2.25" + enter + "-0.5" + enter)
  expect screen.press("1").contains("Salt Marsh: 2.25 ha, -0.5 m high (5 of 5)")
}

test "an edited field keeps its lane and its past" {
  var screen = screens.open(), expected = copy sample.farm(2027).fields[1]
  _ = screen.press("2" + down + "e" + clear + "Glebe\t" + clear + "5" + enter)
  (expected.name, expected.area) = ("Glebe", 5)
  expect screen.state.farm.fields[1] == expected
}

test "a field's name, area and height are checked" {
  (name, area, height, problem) = each(
    ("river ham", "1", "1", "Two fields can't both be called river ham."),
    ("Ham", "0", "1", "Area: type a number from 0.01 to 100000"),
    ("Ham", "1.234", "1", "Area: type a number"),
    ("Ham", "1", "low", "Height: type a number from -10000 to 10000"),
  )
  var screen = screens.open()
  expect screen.press("2a" + [name, area, height, ""].join(enter)).contains(problem)
  expect screen.state.farm.value == sample.farm(2027)
}

test "saving a form as it opened changes nothing" {
  var screen = screens.open()
  _ = screen.press(each("1e", "2e", "3e", "4e", "s") + enter)
  expect screen.state.dialog is none and not screen.state.can_undo()
}
