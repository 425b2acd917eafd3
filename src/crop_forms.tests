import ./farms
import ./forms
import ./sample
import ./screens { clear, down, enter, escape, set_cover }
import ./season

test "the depth that a crop survives is listed, starts at 0, and can be changed" {
  var screen = screens.open()
  shown = screens.words(screen.press(["3aPeas", "Legumes", "Mar", "5", "3", ""].join(enter)))
  expect shown.contains("Grass ley Grasses Mar-Apr, Aug-Sep 12 10 t/ha 2.5 m")
  expect shown.contains("Peas Legumes Mar 5 3 t/ha 0 m")

  depth = each("0.01", "9999.99", "10000")
  expect screens.words(screen.press("e\t\t\t\t\t{clear}{depth}{enter}"))
    .contains("Peas Legumes Mar 5 3 t/ha {depth} m")
}

test "a depth outside 0 to 10,000 m is refused" {
  var screen = screens.open()
  expect screen.press("3e\t\t\t\t\t{clear}{each("-0.5", "10000.01", "deep")}{enter}")
    .contains("Survives: type a number from 0 to 10000")
  expect screen.state.farm.value == sample.farm(2027)
}

test "a crop is made a cover, in capitals or not, and listed as one" {
  var screen = screens.open()
  before = screen.press("3")
  shown = screen.press(set_cover(7, each("yes", "YES", " Yes ")))
  expect screen.state.dialog is none and screen.state.farm.value == farms.covered_sample()
  expect screens.words(shown).contains("Cover rye Grasses Sep-Nov 5 cover 0 m")
  expect shown.lines()[..20] == before.replace(" 0 t/ha", "  cover").lines()[..20]

  _ = screen.press("e{enter}u")  // Saving the form again isn't another change.
  expect screen.state.farm.value == sample.farm(2027)
}

test "Cover is a crop's last box, and starts as no" {
  var screen = screens.open()
  rows = screen.press("3a").lines().map(row => screens.words(row))
  survives = rows.find_where(row => row.contains("Survives 0")) else panic("it has that box")
  expect rows[survives + 1].contains("Cover no yes to stay until the next crop")
  _ = screen.press(["Mustard", "Brassicas", "Aug", "3", "0", ""].join(enter))
  expect not screen.state.farm.crop("Mustard").is_cover
}

test "the Feed box says that 0 is for none, and that makes no cover" {
  var screen = screens.open()
  expect screens.words(screen.press("3a")).contains("Feed tonnes a hectare, or 0 for none │")
  _ = screen.press("Vetch\rGrasses\rSep-Nov\r5\r0\r")
  expect screen.state.dialog is none and not screen.state.farm.crop("Vetch").is_cover
}

test "a cover with feed is refused, and so is anything but yes or no" {
  (keys, problem) = each(
    (set_cover(7, "maybe"), "Cover: type yes or no."),
    (set_cover(7, "y"), "Cover: type yes or no."),
    (set_cover(7, ""), "Cover: type yes or no."),
    (set_cover(3, "yes"), "A cover gives no feed, so Kale can't be one with a Feed above 0."),
    ("3{down.repeat(7)}e\t\t\t\t{clear}2{enter}", "A cover gives no feed, so Cover rye can't"),
    ("3{down.repeat(7)}e\t\t\t\t{clear}0.01{enter}", "A cover gives no feed, so Cover rye can't"),
  )
  var screen = screens.open(farms.covered_sample())
  expect screen.press(keys).contains(problem)
  expect screen.state.farm.value == farms.covered_sample() and not screen.state.can_undo()
}

test "a cover is made an ordinary crop again" {
  var screen = screens.open(farms.covered_sample())
  _ = screen.press(set_cover(7, each("NO", "no")))
  expect screen.state.dialog is none and screen.state.farm.value == sample.farm(2027)
}

test "a new crop joins a family however its name is typed" {
  var screen = screens.open()
  _ = screen.press(["3aPeas", " legumes", "Mar", "5", "3", ""].join(enter))
  expect screen.state.dialog is none and screen.press("4").contains("Beans, Peas")
}

test "a crop that's refused doesn't leave its new family behind" {
  var screen = screens.open()
  expect screen.press(["3akale", "Greens", "Mar", "5", "3", ""].join(enter)).contains("Two crops")
  expect screen.state.farm.value == sample.farm(2027)
}

const asks_gap = "months from harvest to next sowing"
const add_flax = "3aFlax\rLinen\rApr\r5\r0\r"

test "Escape at a new family's gap drops the crop's edit too" {
  var screen = screens.open()
  expect screen.press(each("3e\t{clear}Cereal\r", add_flax)).contains(asks_gap)
  _ = screen.press(escape)
  expect screen.state.dialog is none and screen.state.farm.value == sample.farm(2027)
  expect not screen.state.can_undo() and screen.highlighted().contains("Wheat")
  expect screens.words(screen.press("1")).contains("5 Wheat Oct 2030 - Aug 2031 48 t ! too soon")
}

test "a crop and its new family are undone and redone together" {
  var screen = screens.open(), expected = sample.farm(2027)
  expected.families.push(Family { name: "Linen", gap_months: 60 })
  expected.crops.push(Crop {
    name: "Flax",
    family: "Linen",
    windows: season.of("Apr"),
    months: 5,
    feed: 0,
  })

  _ = screen.press("{add_flax}60{enter}")
  expect screen.state.farm.value == expected
  _ = screen.press("u")
  expect screen.state.farm.value == sample.farm(2027)
  _ = screen.press("U")
  expect screen.state.farm.value == expected and screen.highlighted().contains("Flax")
}

test "a crop follows its new family's corrected name, which can't be another family's" {
  var screen = screens.open()
  expect screen.press("{add_flax}60\t{clear}cereals{enter}").contains("Two families can't both")
  expect screen.state.farm.value == sample.farm(2027)
  _ = screen.press("{clear}Flaxes{enter}4")
  expect screens.words(screen.highlighted()).contains("Flaxes 60 months Flax")
}

test "a family is added with its gap" {
  var screen = screens.open()
  _ = screen.press("4aAlliums" + enter + "48" + enter)
  expect screen.state.farm.families
    == sample.farm(2027).families + [Family { name: "Alliums", gap_months: 48 }]
}

test "a new name reaches lanes, past plantings and crops" {
  var screen = screens.open()
  _ = screen.press("3" + down + down + "e" + clear + "Tares" + enter)
  _ = screen.press("4" + down + "e" + clear + "Pulses" + enter)
  expect screen.press("1" + down + screens.right.repeat(3))
    .contains("24 months after Tares (Sep 2026); the gap for Pulses is 36")
}

test "a crop that changes family has the new one's gap, and the old one can then be removed" {
  var screen = screens.open()
  expect screen.press("3{down.repeat(3)}e\t{clear}Beets{enter}1{screens.right.repeat(2)}")
    .contains("Too soon: 3 months after Kale (Dec 2028); the gap for Beets is 24")
  expect screens.words(screen.press("4")).contains("Brassicas 36 months Beets 24 months Kale,")
  expect not screen.press(down + down + "x").contains("Brassicas")
  _ = screen.press("uu")
  expect screen.state.farm.value == sample.farm(2027)
}

test "a box of the crop form speaks of a cover just if it can make one" {
  (plain, covered) = (crop(sample.farm(2027), 7), crop(farms.covered_sample(), 7))
  for box, input in covered.inputs {
    var state = App.new(sample.farm(2027)), filled = copy plain
    filled.inputs[box] = input
    forms.submit(edit state, filled)
    speaks_of_cover = "{input.label.text} {input.hint}".lower_ascii().contains("cover")
    expect speaks_of_cover == state.farm.crops[7].is_cover
  }
}
