import ./diary
import ./farms { Sketch }
import ./sample
import ./screens { clear, down, enter, escape, set_cover }
import ./season

test "the fields are listed with their faults" {
  var screen = screens.open()
  rows = screen.press("2").lines().map(row => screens.words(row))
  expect rows.has("Church Piece 4.5 ha 9 m 1 crop 2 months")
  expect rows.has("Long Meadow 8 ha 3.2 m 8 months")
}

test "each field's faults are counted as in the diary" (sketch: Sketch) {
  farm = sketch.farm()
  for timeline in schedule.timelines(farm) {
    field = diary.of(farm, timeline.field)
    counts = [field.entries.count(entry => entry.is_too_soon), field.bare_winter_months().size]
    expect field_cells(farm, timeline)[3..].map(cell => "{cell.cut(' ').0}")
      == counts.map(count => if count == 0 { "" } else { "{count}" })
  }
}

test "a field is added, and selected" {
  var screen = screens.open()
  _ = screen.press("2a Salt Marsh " + enter + "2.25" + enter + "-0.5" + enter)
  expect screen.press("1").contains("Salt Marsh: 2.25 ha, -0.5 m high (5 of 5)")
}

test "an edited field keeps its lane and its past" {
  var screen = screens.open(), expected = copy sample.farm(2027).fields[1]
  _ = screen.press("2" + down + "e" + clear + "Glebe\t" + clear + "5" + enter)
  (expected.name, expected.area) = ("Glebe", 5)
  expect screen.state.farm.fields[1] == expected
}

test "a field's name, area and height are checked" {
  (name, area, height, problem) = each(
    ("river ham", "1", "1", "Two fields can't both be called river ham."),
    ("Ham", "0", "1", "Area: type a number from 0.01 to 100000"),
    ("Ham", "1.234", "1", "Area: type a number"),
    ("Ham", "1", "low", "Height: type a number from -10000 to 10000"),
  )
  var screen = screens.open()
  expect screen.press("2a" + [name, area, height, ""].join(enter)).contains(problem)
  expect screen.state.farm.value == sample.farm(2027)
}

test "every field can be removed" {
  var screen = screens.open()
  _ = screen.press("2" + down.repeat(3) + "xxxxxe1")
  expect screen.state.farm.fields.is_empty() and screen.state.dialog is none
}

test "the settings move the plan's start, its end and the winter" {
  var screen = screens.open()
  shown = screen.press("s" + clear + "Sep 2027\t" + clear + "2\t" + clear + "Dec" + enter)
  expect shown.contains("Sep 2027 - Dec 2028") and shown.contains("Bare in winter: Dec 2027 ")
}

test "only an empty plan offers the sample farm" {
  var screen = screens.open(Plan { start: farms.date("Jun 2031") })
  expect screen.press("").contains("sample farm")
  _ = screen.press("t")
  expect screen.state.farm.value == sample.farm(2031)
  _ = screen.press("2xxxx1t")
  expect screen.state.farm.fields.is_empty()
}

test "a farm can be entered from nothing" {
  var screen = screens.open(Plan { start: farms.date("Jan 2027") })
  _ = screen.press(
    ["2aHam", "2", "1.5", "3aOats", "Cereals", "Mar-Apr", "6", "4.5", ""].join(enter)
  )
  _ = screen.press("24" + enter)  // The new family's form asks for its gap.
  shown = screen.press("1a" + enter + "a" + enter)
  expect shown.contains("   2  Oats               Mar 2028 - Aug 2028        9 t  ! too soon")
  expect shown.contains("6 months after Oats (Aug 2027); the gap for Cereals is 24")
}

test "the advice on leys says that the gap applies to each step" {
  var screen = screens.open()
  expect screens.words(screen.press("3"))
    .contains("several times. Each step is a new sowing, so its family's gap applies.")
}

test "the depth that a crop survives is listed, starts at 0, and can be changed" {
  var screen = screens.open()
  shown = screens.words(screen.press(["3aPeas", "Legumes", "Mar", "5", "3", ""].join(enter)))
  expect shown.contains("Grass ley Grasses Mar-Apr, Aug-Sep 12 10 t/ha 2.5 m")
  expect shown.contains("Peas Legumes Mar 5 3 t/ha 0 m")

  depth = each("0.01", "9999.99", "10000")
  expect screens.words(screen.press("e\t\t\t\t\t{clear}{depth}{enter}"))
    .contains("Peas Legumes Mar 5 3 t/ha {depth} m")
}

test "a depth outside 0 to 10,000 m is refused" {
  var screen = screens.open()
  expect screen.press("3e\t\t\t\t\t{clear}{each("-0.5", "10000.01", "deep")}{enter}")
    .contains("Survives: type a number from 0 to 10000")
  expect screen.state.farm.value == sample.farm(2027)
}

test "a crop is made a cover, in capitals or not, and listed as one" {
  var screen = screens.open()
  before = screen.press("3")
  shown = screen.press(set_cover(7, each("yes", "YES", " Yes ")))
  expect screen.state.dialog is none and screen.state.farm.value == farms.covered_sample()
  expect screens.words(shown).contains("Cover rye Grasses Sep-Nov 5 cover 0 m")
  expect shown.lines()[..20] == before.replace(" 0 t/ha", "  cover").lines()[..20]

  _ = screen.press("e{enter}u")  // Saving the form again isn't another change.
  expect screen.state.farm.value == sample.farm(2027)
}

test "Cover is a crop's last box, and starts as no" {
  var screen = screens.open()
  rows = screen.press("3a").lines().map(row => screens.words(row))
  survives = rows.find_where(row => row.contains("Survives 0")) else panic("it has that box")
  expect rows[survives + 1].contains("Cover no yes to stay until the next crop")
  _ = screen.press(["Mustard", "Brassicas", "Aug", "3", "0", ""].join(enter))
  expect not screen.state.farm.crop("Mustard").is_cover
}

test "the Feed box says that 0 is for none, and that makes no cover" {
  var screen = screens.open()
  expect screens.words(screen.press("3a")).contains("Feed tonnes a hectare, or 0 for none │")
  _ = screen.press("Vetch\rGrasses\rSep-Nov\r5\r0\r")
  expect screen.state.dialog is none and not screen.state.farm.crop("Vetch").is_cover
}

test "a cover with feed is refused, and so is anything but yes or no" {
  (keys, problem) = each(
    (set_cover(7, "maybe"), "Cover: type yes or no."),
    (set_cover(7, "y"), "Cover: type yes or no."),
    (set_cover(7, ""), "Cover: type yes or no."),
    (set_cover(3, "yes"), "A cover gives no feed, so Kale can't be one with a Feed above 0."),
    ("3{down.repeat(7)}e\t\t\t\t{clear}2{enter}", "A cover gives no feed, so Cover rye can't"),
    ("3{down.repeat(7)}e\t\t\t\t{clear}0.01{enter}", "A cover gives no feed, so Cover rye can't"),
  )
  var screen = screens.open(farms.covered_sample())
  expect screen.press(keys).contains(problem)
  expect screen.state.farm.value == farms.covered_sample() and not screen.state.can_undo()
}

test "a cover is made an ordinary crop again" {
  var screen = screens.open(farms.covered_sample())
  _ = screen.press(set_cover(7, each("NO", "no")))
  expect screen.state.dialog is none and screen.state.farm.value == sample.farm(2027)
}

test "a new crop joins a family however its name is typed" {
  var screen = screens.open()
  _ = screen.press(["3aPeas", " legumes", "Mar", "5", "3", ""].join(enter))
  expect screen.state.dialog is none and screen.press("4").contains("Beans, Peas")
}

test "a crop that's refused doesn't leave its new family behind" {
  var screen = screens.open()
  expect screen.press(["3akale", "Greens", "Mar", "5", "3", ""].join(enter)).contains("Two crops")
  expect screen.state.farm.value == sample.farm(2027)
}

const asks_gap = "months from harvest to next sowing"
const add_flax = "3aFlax\rLinen\rApr\r5\r0\r"

test "Escape at a new family's gap drops the crop's edit too" {
  var screen = screens.open()
  expect screen.press(each("3e\t{clear}Cereal\r", add_flax)).contains(asks_gap)
  _ = screen.press(escape)
  expect screen.state.dialog is none and screen.state.farm.value == sample.farm(2027)
  expect not screen.state.can_undo() and screen.highlighted().contains("Wheat")
  expect screens.words(screen.press("1")).contains("5 Wheat Oct 2030 - Aug 2031 48 t ! too soon")
}

test "a crop and its new family are undone and redone together" {
  var screen = screens.open(), expected = sample.farm(2027)
  expected.families.push(plan.Family { name: "Linen", gap_months: 60 })
  expected.crops.push(plan.Crop {
    name: "Flax",
    family: "Linen",
    windows: season.of("Apr"),
    months: 5,
    feed: 0,
  })

  _ = screen.press("{add_flax}60{enter}")
  expect screen.state.farm.value == expected
  _ = screen.press("u")
  expect screen.state.farm.value == sample.farm(2027)
  _ = screen.press("U")
  expect screen.state.farm.value == expected and screen.highlighted().contains("Flax")
}

test "a crop follows its new family's corrected name, which can't be another family's" {
  var screen = screens.open()
  expect screen.press("{add_flax}60\t{clear}cereals{enter}").contains("Two families can't both")
  expect screen.state.farm.value == sample.farm(2027)
  _ = screen.press("{clear}Flaxes{enter}4")
  expect screens.words(screen.highlighted()).contains("Flaxes 60 months Flax")
}

test "a family is added with its gap" {
  var screen = screens.open()
  _ = screen.press("4aAlliums" + enter + "48" + enter)
  expect screen.state.farm.families
    == sample.farm(2027).families + [plan.Family { name: "Alliums", gap_months: 48 }]
}

test "a new name reaches lanes, past plantings and crops" {
  var screen = screens.open()
  _ = screen.press("3" + down + down + "e" + clear + "Tares" + enter)
  _ = screen.press("4" + down + "e" + clear + "Pulses" + enter)
  expect screen.press("1" + down + screens.right.repeat(3))
    .contains("24 months after Tares (Sep 2026); the gap for Pulses is 36")
}

test "a crop or a family that's in use can't be removed" {
  var screen = screens.open()
  expect screen.press("3x").contains("Top Field needs the crop Wheat.")
  expect screen.press("4x").contains("Wheat needs the family Cereals.")
  expect screen.state.farm.value == sample.farm(2027)
}

test "a crop that changes family has the new one's gap, and the old one can then be removed" {
  var screen = screens.open()
  expect screen.press("3{down.repeat(3)}e\t{clear}Beets{enter}1{screens.right.repeat(2)}")
    .contains("Too soon: 3 months after Kale (Dec 2028); the gap for Beets is 24")
  expect screens.words(screen.press("4")).contains("Brassicas 36 months Beets 24 months Kale,")
  expect not screen.press(down + down + "x").contains("Brassicas")
  _ = screen.press("uu")
  expect screen.state.farm.value == sample.farm(2027)
}

test "saving a form as it opened changes nothing" {
  var screen = screens.open()
  _ = screen.press(each("1e", "2e", "3e", "4e", "s") + enter)
  expect screen.state.dialog is none and not screen.state.can_undo()
}
