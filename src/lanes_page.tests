import ./diary
import ./farms { Sketch }
import ./report
import ./sample
import ./screens { clear, down, enter, left, right, set, set_cover, up }
import ./season

test "only an empty plan offers the sample farm" {
  var screen = screens.open(Plan { start: farms.date("Jun 2031") })
  expect screen.press("").contains("sample farm")
  _ = screen.press("t")
  expect screen.state.farm.value == sample.farm(2031)
  _ = screen.press("2xxxx1t")
  expect screen.state.farm.fields.is_empty()
}

test "the details give the selected field's dates and bare winters" {
  var screen = screens.open()
  shown = screen.press(down + down)
  expect shown.contains("Long Meadow: 8 ha, 3.2 m high (3 of 4)")
  expect shown.contains("   2  Wheat              Oct 2027 - Aug 2028       64 t")
  expect shown.contains("Bare in winter: Jan 2027 - Feb 2027, Nov 2028 - Feb 2029, Nov 2030")
}

test "a crop that comes too soon is marked, and explained when it's selected" {
  var screen = screens.open()
  shown = screen.press(down)
  expect shown.count("18 t  ! too soon") == 1 and not shown.contains("Too soon: ")
  expect screen.press(right.repeat(3))
    .contains("Too soon: 24 months after Beans (Sep 2026); the gap for Legumes is 36")
}

test "the details have the diary's repeats, crops at risk and bare winters" (sketch: Sketch) {
  farm = sketch.farm()
  field = diary.of(farm, farm.fields[1])

  // The bare winters get two rows, which at this width hold any that a drawn farm can have.
  var screen = screens.open(farm, size: (160, 24 + field.entries.size))
  shown = screen.press(down)

  marked = shown.lines().filter(row => row.contains(" t  ! too soon"))
  repeats = field.entries.filter(entry => entry.is_too_soon)
  expect marked.size == repeats.size
  for i, entry in repeats {
    expect marked[i].contains(diary.dates(entry.first, entry.last))
  }

  flagged = shown.lines().filter(row => row.contains("≈ at risk"))
  at_risk = field.entries.filter(entry => field.is_at_risk(entry))
  expect flagged.size == at_risk.size
  for i, entry in at_risk {
    expect flagged[i].contains(diary.dates(entry.first, entry.last))
  }

  winters = diary.runs(field.bare_winter_months())
  never_bare = "Covered in winter up to Dec {farm.start.year + farm.years - 1}"
  last_words = if winters == "" { never_bare } else { "Bare in winter: {winters}" }
  expect screens.words(shown.replace("│", "")).contains("{last_words} ╰")
}

test "a field that's bare just after the plan's end is only said to be covered up to then" {
  var screen = screens.open(farms.river_meadows())
  expect screen.press(each("", down)).contains("│ Covered in winter up to Dec 2027 ")
}

test "a field that's never bare is vouched for up to the plan's end, whatever its start and winter" (
  sketch: Sketch,
) {
  var farm = sketch.farm()
  (farm.crops[0].windows, farm.crops[0].months) = (season.all_year, 37)
  farm.fields[0].lane = [:sow("Crop 0")]
  last = diary.months(farm).last() else panic("a plan has a month")
  var screen = screens.open(farm)
  expect screen.press("").contains("│ Covered in winter up to {diary.dates(last, last)} ")
}

test "a list of bare winters that doesn't fit shows that there are more" {
  var screen = screens.open(Plan { ..sample.farm(2027), years: 12 })
  expect screen.press("").contains("Nov 2034 - Feb 2035, Nov   … │")
}

test "the selection stops at the edges" {
  var screen = screens.open()
  _ = screen.press(up + left)
  expect (screen.state.cursor.field, screen.state.cursor.slot) == (0, 0)
  _ = screen.press(down.repeat(9) + right.repeat(9))
  expect (screen.state.cursor.field, screen.state.cursor.slot) == (3, 5)
}

test "moving a step refits the dates, and the selection goes with it" {
  var screen = screens.open()
  expect screen.press(right + right + "<").contains("   1  Fodder beet        Apr 2028 - Oct 2028")
  expect screen.lane()[..2] == [:sow("Fodder beet"), :sow("Kale")] and screen.state.cursor.slot == 1
  _ = screen.press(">".repeat(9))
  expect screen.lane()[4] == :sow("Fodder beet") and screen.state.cursor.slot == 5
}

test "the selection goes with a step that's moved past its twin, though that's no change" {
  var screen = screens.open()
  _ = screen.press("r3\rr3\r<")
  expect screen.state.cursor.slot == 1
  _ = screen.press("uU")
  expect screen.state.cursor.slot == 2
}

test "a step can't be moved into the past, nor a past planting out of it" {
  var screen = screens.open()
  _ = screen.press(">" + right + "<")
  expect screen.state.farm.value == sample.farm(2027) and not screen.state.can_undo()
}

test "whatever is removed can be put back" {
  var screen = screens.open()
  expect screen.press("x").contains("Removed.") and screen.state.farm.fields[0].past.is_empty()
  expect screen.press("x".repeat(9)).contains("Nothing is planned.")
  expect not screen.press(down).contains("Removed.")
  _ = screen.press("u".repeat(6))
  expect screen.state.farm.value == sample.farm(2027) and screen.state.cursor.field == 0
}

test "the keys are listed in two rows of a standard terminal" {
  var screen = screens.open()
  expect screen.press(right + ">").lines()[22..] == [
    "↑↓ field  ←→ step  < > reorder  [ ] other years",
    "a crop  r rest  h past  e edit  x remove  s settings  u undo  q quit",
  ]
}

const river_ham = down.repeat(3)

test "a cover fills the months up to the next crop, and doesn't hold it back" {
  var screen = screens.open()
  (long_meadow, risks) = (screen.press(down + down).lines()[9..20].join("\n"), screen.press("6"))
  _ = screen.press(set_cover(7, "yes"))
  expect screen.press("6").lines()[..22] == risks.lines()[..22]
  expect screen.press("1").contains(long_meadow)

  ham = screens.words(screen.press(down))
  expect ham.contains("3 Cover rye Oct 2028 - Apr 2029")
    and ham.contains("4 Kale May 2029 - Dec 2029")
  expect ham.contains("▏Maize▏Cover ▏Kale───**Barley··**")
  expect report.text(screen.state.farm.value)
    .contains("Bare:           Jan 2030 - Feb 2030, Sep 2030 - Dec 2030\n")

  top = screens.words(screen.press(up.repeat(3) + right.repeat(5)))
  expect top.contains("3 Cover rye Nov 2029 - Feb 2030")
    and top.contains("4 Barley Mar 2030 - Aug 2030")
  expect top.contains("5 Wheat Sep 2030 - Jul 2031 48 t ! too soon")
  expect top.contains("Too soon: 0 months after Barley (Aug 2030)")

  _ = screen.press("u")
  expect report.text(screen.state.farm.value).bytes == farms.printout_before_covers
}

test "a cover goes back to its own months once a rest follows it, or nothing does" {
  var screen = screens.open(farms.covered_sample())
  rested = screens.words(screen.press(river_ham + right.repeat(3) + "r1" + enter))
  expect rested.contains("3 Cover rye Oct 2028 - Feb 2029") and rested.contains("4 Rest Mar 2029 ")
  expect rested.contains("5 Kale May 2029 - Dec 2029")

  expect screens.words(screen.press("u" + right + right + "x")).contains("Oct 2028 - Apr 2029")
  expect screens.words(screen.press("x")).contains("3 Cover rye Oct 2028 - Feb 2029")
  expect screen.lane().size == 3
}

test "a gap is counted from a cover's last month" {
  var screen = screens.open(farms.covered_sample())
  _ = screen.press("4{down.repeat(5)}e\t{clear}12{enter}")
  shown = screens.words(screen.press("1{river_ham}{right.repeat(5)}eg{enter}"))
  expect shown.contains("5 Grass ley Mar 2030 - Feb 2031 100 t ! too soon")
  expect shown.contains("Too soon: 10 months after Cover rye (Apr 2029)")

  plain = screens.words(screen.press(set_cover(7, "no") + "1"))
  expect plain.contains("5 Grass ley Mar 2030 - Feb 2031 100 t │")
    and not plain.contains("Too soon: ")
}

test "a cover that has become a past planting keeps its dates, whatever follows it" {
  var screen = screens.open(farms.covered_sample())
  moved = screens.words(screen.press(set(:start, "Jan 2029") + river_ham + right.repeat(4)))
  expect moved.contains("past Cover rye Oct 2028 - Apr 2029")
  expect moved.contains("1 Kale May 2029 - Dec 2029")

  shown = screens.words(screen.press("x"))
  expect shown.contains("past Cover rye Oct 2028 - Apr 2029")
  expect shown.contains("1 Barley Mar 2030 - Aug 2030")
}

const add_rye = "ac{enter}"
const barley_held_back = "Held back: Barley from Mar 2027 to Mar 2028, by Cover rye"

fn held_back_rows(shown: Str) -> List<Text> {
  shown.lines()
    .filter(row => row.contains("Held back"))
    .map(row => screens.words(row.replace("│", "")))
}

test "a cover that puts a crop back a year is reported, whichever step is selected" {
  var screen = screens.open(farms.covered_sample())
  expect held_back_rows(report.text(screen.state.farm.value) + screen.press("")).is_empty()
  shown = screen.press(down + add_rye + left + right.repeat(each(0..7)))
  expect held_back_rows(shown) == [barley_held_back]
  expect screens.words(shown).contains("Feed ▏260 t")
}

test "of two crops that are held back, the details have the selected one or the first, and the printout both" {
  ley_held_back = "Held back: Grass ley from Sep 2028 to Mar 2029, by Cover rye"
  var screen = screens.open(farms.covered_sample())
  step = each(0..8)
  shown = screen.press(down + add_rye + right + add_rye + left.repeat(3) + right.repeat(step))
  expect held_back_rows(shown) == [if step == 4 { ley_held_back } else { barley_held_back }]
  expect held_back_rows(report.text(screen.state.farm.value))
    == ["! {barley_held_back}", "! {ley_held_back}"]
}

test "moving the start changes what's held back, and then clears it" {
  var screen = screens.open(farms.covered_sample())
  expect held_back_rows(screen.press(down + add_rye + set(:start, "Apr 2027")))
    == ["Held back: Barley from Apr 2027 to Mar 2028, by Cover rye"]

  // By October, the cover is a past planting.
  expect held_back_rows(screen.press(set(:start, each("May 2027", "Oct 2027")))).is_empty()
}

test "moving a cover along its lane holds back another crop, and then none" {
  var screen = screens.open(farms.covered_sample())
  expect held_back_rows(screen.press(down + add_rye + ">"))
    == ["Held back: Grass ley from Sep 2027 to Mar 2028, by Cover rye"]

  shown = screen.press(">")
  expect screens.words(shown).contains("3 Cover rye Sep 2028 0 t")
  expect screens.words(shown).contains("4 Beans Oct 2028 - May 2029")
  expect held_back_rows(shown).is_empty()
}

// Returns the screen once a cover holds back Church Piece's first crop, and both are renamed.
fn held_back_as(crop: Str, cover: Str) -> screens.Screen {
  var screen = screens.open(farms.covered_sample())
  _ = screen.press(down + add_rye)
  _ = screen.press("3{down}e{clear}{crop}{enter}{down.repeat(6)}e{clear}{cover}{enter}1")
  screen
}

test "a held-back crop and its cover share a row in the details, and are whole on paper" {
  (crop, cover) = ("Spring malting barley, early sown", "Forage rye with winter vetch and clover")
  var screen = held_back_as(crop, cover)
  expect held_back_rows(screen.press(""))
    == ["Held back: Spring malting b… from Mar 2027 to Mar 2028, by Forage rye with …"]
  expect held_back_rows(report.text(screen.state.farm.value))
    == ["! Held back: {crop} from Mar 2027 to Mar 2028, by {cover}"]
}

test "a cover's name gets the column that a crop's wide letters leave over" {
  var screen = held_back_as("A" + "稲".repeat(20), "R".repeat(40))
  expect held_back_rows(screen.press(""))
    == ["Held back: A{"稲".repeat(7)}… from Mar 2027 to Mar 2028, by {"R".repeat(17)}…"]
}

test "a crop that's both too soon and held back has both lines, on the screen and on paper" {
  too_soon = "Too soon: 1 month after Barley (Aug 2030); the gap for Cereals is 12"
  held_back = "Held back: Wheat from Sep 2030 to Oct 2030, by Cover rye"
  var screen = screens.open(farms.covered_sample())
  shown = screen.press(right.repeat(4) + add_rye + right)
  expect screens.words(shown.replace("│", ""))
    .contains("{too_soon} {held_back} Bare in winter: Nov 2027 - Feb 2028, Jan 2029 - Feb 2029 ╰")
  expect report.text(screen.state.farm.value)
    .contains("Oct 2030 - Aug 2031  48 t\n      ! {too_soon}\n      ! {held_back}\n")
}

test "the details report a crop just when the diary has it earlier without its cover" (
  sketch: Sketch,
) {
  farm = sketch.farm_with_covers(each(1, 2))
  field = diary.of(farm, farm.fields[0])
  warnings = List.filled_by(field.entries.size, position => field.held_back(position))
  first = warnings.filter_map(warning => warning).first()
  var screen = screens.open(farm)
  for own in warnings {
    rows = held_back_rows(screen.press(""))
    expect rows.size <= 1 and rows.first() == (own else first)
    _ = screen.press(right)
  }
}
