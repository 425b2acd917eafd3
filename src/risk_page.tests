import ./diary
import ./farms { Sketch }
import ./sample
import ./screens { down, enter, set, up, words }

const sample_table = words("""
  Year Planned Worst flood Lost Left Margin
  2027 284.75 t - - 284.75 t 34.75 t spare
  2028 403 t Oct 2027 64 t 339 t 89 t spare
  2029 332 t Oct 2029 218 t 114 t 136 t short
  2030 236 t Mar 2030 55 t 181 t 69 t short
  """)

test "the page has the settings, and each year's worst flood" {
  var screen = screens.open()
  shown = words(screen.press("6"))
  expect shown.contains("Need: 250 t a year Floods in: Oct-Mar Flood height: 4 m {sample_table}")
  expect not shown.contains("Later")
}

test "only the short years stand out" {
  var screen = screens.open()
  _ = screen.press("6" + down.repeat(each(0..4)))
  red = screen.render().runs().flat_map(row => row.filter(run => run.style.color == :red))
  expect red.map(run => "{run.text.first_bytes(4)}") == ["2029", "2030"]
}

test "Enter tries the year's worst flood, if it has one" {
  var screen = screens.open()
  before = screen.press("6")
  expect screen.press(enter) == before and screen.state.trial is none

  expect screen.press(down + down + enter)
    .contains("A flood to 4 m in Oct 2029 would take 218 t of feed.")
  expect screen.press("+").contains("A flood to 5 m")
  expect words(screen.press("6")).contains(sample_table) and not screen.state.can_undo()
}

test "a centimetre more takes the grass, and one u gives it back" {
  var screen = screens.open()
  shown = words(screen.press("6" + set(:flood_height, "4.31")))
  expect shown.contains("2027 284.75 t Jan 2027 100 t 184.75 t 65.25 t short")
  expect shown.contains("2028 403 t Oct 2027 164 t 239 t 11 t short")

  river_ham = words(screen.press("1" + down.repeat(3)))
  expect river_ham.contains("past Grass ley Apr 2026 - Mar 2027 100 t ≈ at risk")
  expect river_ham.contains("1 Grass ley Apr 2027 - Mar 2028 100 t ≈ at risk")
  expect words(screen.press("u6")).contains(sample_table)
}

test "only the flood months count, and exactly enough is spare" {
  var screen = screens.open()
  shown = words(screen.press("6" + set(:need, "242") + set(:floods_in, "Nov-Feb")))
  expect shown.contains("2028 403 t Nov 2027 64 t 339 t 97 t spare")
  expect shown.contains("2029 332 t Nov 2029 90 t 242 t 0 t spare")
  expect shown.contains("2030 236 t - - 236 t 6 t short")
}

test "a month before the start doesn't count" {
  var screen = screens.open()
  shown = words(screen.press("6" + set(:start, "Nov 2029")))
  expect shown.contains("2029 332 t Nov 2029 90 t 242 t 8 t short")
  expect shown.contains("2032 0 t - - 0 t 250 t short")
  expect words(screen.press("1" + down + down))
    .contains("past Fodder beet Apr 2029 - Oct 2029 128 t │")
  expect words(screen.press(down)).contains("past Kale May 2029 - Dec 2029 90 t ≈ at risk")
}

test "with no flood height, nothing is lost and the page asks for one" {
  var screen = screens.open()
  shown = words(screen.press("6" + set(:flood_height, "")))
  expect shown.contains("Flood height: none Press s to set a flood height.")
  expect shown.contains("2030 236 t - - 236 t 14 t short")
}

test "the table is the diary's" (sketch: Sketch) {
  var screen = screens.open(sketch.farm())
  expect words(screen.press("6")).contains(diary.risk_table(sketch.farm()))
}

test "the years scroll, and the choice stays within a plan that's shortened" {
  var screen = screens.open(Plan { ..sample.farm(2027), years: 100 })
  expect not words(screen.press("6" + up)).contains("2126 0 t")
  expect words(screen.press(down.repeat(120))).contains("2126 0 t - - 0 t 250 t short")
  expect screen.press(set(:years, "3") + enter).contains("A flood to 4 m in Oct 2029")
}

test "every figure is whole at 80 columns, however large" (
  area: plan.Hectares,
  feed_per_hectare: plan.TonnesPerHectare,
  need: plan.TonnesPerYear,
) {
  var farm = Plan { ..sample.farm(2027), need }
  for edit field in farm.fields { field.area = area }
  for edit crop in farm.crops { crop.feed = feed_per_hectare }
  var screen = screens.open(farm)
  expect words(screen.press("6")).contains(diary.risk_table(farm))
}
