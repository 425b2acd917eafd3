import ./diary
import ./farms { Sketch }
import ./sample
import ./screens { down, enter, page_down, page_up, set, up, words }

const sample_table = words("""
  Year Planned Worst flood Lost Left Margin
  2027 284.75 t - - 284.75 t 34.75 t spare
  2028 403 t Oct 2027 64 t 339 t 89 t spare
  2029 332 t Oct 2029 218 t 114 t 136 t short
  2030 236 t Mar 2030 55 t 181 t 69 t short
  """)

test "the page has the settings, and each year's worst flood" {
  var screen = screens.open()
  shown = words(screen.press("6"))
  expect shown.contains("Need: 250 t a year Floods in: Oct-Mar Flood height: 4 m {sample_table}")
  expect not shown.contains("Later")
}

test "only the short years stand out" {
  var screen = screens.open()
  _ = screen.press("6" + down.repeat(each(0..4)))
  red = screen.render().runs().flat_map(row => row.filter(run => run.style.color == :red))
  expect red.map(run => "{run.text.first_bytes(4)}") == ["2029", "2030"]
}

test "Enter tries the year's worst flood, if it has one" {
  var screen = screens.open()
  before = screen.press("6")
  expect screen.press(enter) == before and screen.state.trial is none

  expect screen.press(down + down + enter)
    .contains("A flood to 4 m in Oct 2029 would take 218 t of feed.")
  expect screen.press("+").contains("A flood to 5 m")
  expect words(screen.press("6")).contains(sample_table) and not screen.state.can_undo()
}

test "a centimetre more takes the grass, and one u gives it back" {
  var screen = screens.open()
  shown = words(screen.press("6" + set(:flood_height, "4.31")))
  expect shown.contains("2027 284.75 t Jan 2027 100 t 184.75 t 65.25 t short")
  expect shown.contains("2028 403 t Oct 2027 164 t 239 t 11 t short")

  river_ham = words(screen.press("1" + down.repeat(3)))
  expect river_ham.contains("past Grass ley Apr 2026 - Mar 2027 100 t ≈ at risk")
  expect river_ham.contains("1 Grass ley Apr 2027 - Mar 2028 100 t ≈ at risk")
  expect words(screen.press("u6")).contains(sample_table)
}

test "only the flood months count, and exactly enough is spare" {
  var screen = screens.open()
  shown = words(screen.press("6" + set(:need, "242") + set(:floods_in, "Nov-Feb")))
  expect shown.contains("2028 403 t Nov 2027 64 t 339 t 97 t spare")
  expect shown.contains("2029 332 t Nov 2029 90 t 242 t 0 t spare")
  expect shown.contains("2030 236 t - - 236 t 6 t short")
}

test "a month before the start doesn't count" {
  var screen = screens.open()
  shown = words(screen.press("6" + set(:start, "Nov 2029")))
  expect shown.contains("2029 332 t Nov 2029 90 t 242 t 8 t short")
  expect shown.contains("2032 0 t - - 0 t 250 t short")
  expect words(screen.press("1" + down + down))
    .contains("past Fodder beet Apr 2029 - Oct 2029 128 t │")
  expect words(screen.press(down)).contains("past Kale May 2029 - Dec 2029 90 t ≈ at risk")
}

test "with no flood height, nothing is lost and the page asks for one" {
  var screen = screens.open()
  shown = words(screen.press("6" + set(:flood_height, "")))
  expect shown.contains("Flood height: none Press s to set a flood height.")
  expect shown.contains("2030 236 t - - 236 t 14 t short")
}

test "the table is the diary's" (sketch: Sketch) {
  var screen = screens.open(sketch.farm())
  expect words(screen.press("6")).contains(diary.risk_table(sketch.farm()))
}

test "the years scroll, and the choice stays within a plan that's shortened" {
  var screen = screens.open(Plan { ..sample.farm(2027), years: 100 })
  expect not words(screen.press("6" + up)).contains("2126 0 t")
  expect words(screen.press(down.repeat(120))).contains("2126 0 t - - 0 t 250 t short")
  expect screen.press(set(:years, "3") + enter).contains("A flood to 4 m in Oct 2029")
}

test "every figure is whole at 80 columns, however large" (
  area: plan.Hectares,
  feed_per_hectare: plan.TonnesPerHectare,
  need: plan.TonnesPerYear,
) {
  var farm = Plan { ..sample.farm(2027), need }
  for edit field in farm.fields { field.area = area }
  for edit crop in farm.crops { crop.feed = feed_per_hectare }
  var screen = screens.open(farm)
  expect words(screen.press("6")).contains(diary.risk_table(farm))
}

// Returns the rows of the panel under the table.
fn listed(shown: Str) -> List<Text> {
  rows = shown.lines().filter(row => row.starts_with(" │"))
  rows.map(row => words(row.replace("│", "").replace("┃", ""))).filter(row => not row.is_empty())
}

test "the chosen year's loss is listed crop by crop, without those that give no feed" {
  var screen = screens.open()
  expect listed(screen.press("6")) == ["Nothing is lost."]
  expect listed(screen.press(down + down))
    == ["Long Meadow Fodder beet 128 t", "River Ham Kale 90 t"]
  expect listed(screen.press(down)) == ["River Ham Barley 55 t"]
}

test "each year's crops are those that the diary loses from it" (sketch: Sketch) {
  farm = sketch.farm()
  var screen = screens.open(farm)
  for year in 2027..2027 + farm.years {
    rows = listed(screen.press(if year == 2027 { "6" } else { down }))
    if (diary.worst_flood(farm, year), farm.flood_height) is (some((month, _)), some(height)) {
      expect rows == diary.of_farm(farm).filter_map(field => {
        lost = field.loss(month, height, "{year}")
        crop = try field.entry_in(month)?.crop
        if lost > 0 { "{field.field.name} {crop.name} {feed.amount(lost)}" } else { none }
      })
    } else {
      expect rows == ["Nothing is lost."]
    }
  }
}

test "a long list of crops scrolls, and long names leave room for the tonnes" {
  var farm = Plan { ..sample.farm(2027), years: each(4, 100) }
  farm.replace_crop(4, plan.Crop { ..farm.crops[4], name: "Beet".repeat(20) })
  meadow = copy farm.fields[2]
  farm.fields = List.filled(30, meadow)
  for i in 0..30 { farm.fields[i].name = "{i} {"Meadow".repeat(20)}" }

  var screen = screens.open(farm)
  first_page = listed(screen.press("6" + down + down))
  var seen = Set.of(first_page)
  for _ in 0..6 { seen.extend(listed(screen.press(page_down))) }
  expect seen.size == 30 and seen.all(row => row.contains("… Beet") and row.ends_with("… 128 t"))
  expect listed(screen.press(page_up.repeat(6))) == first_page
  expect listed(screen.press(page_down + up))[0].starts_with("0 Meadow")
}

test "a field and a crop with long names share their row, here and on the Flood page" {
  var screen = screens.open()
  _ = screen.press("2{down.repeat(2)}e, between the weir and the old mill{enter}")
  _ = screen.press("3{down.repeat(4)}e, lifted and clamped for the ewes{enter}")
  expect listed(screen.press("6" + down + down))[0]
    == "Long Meadow, between the weir a… Fodder beet, lifted and clamped… 128 t"
  expect words(screen.press(enter))
    .contains("Long Meadow, between… 3.2 m Fodder beet, li…, due Oct 2029 128 t lost")
}
