import ./farms { Sketch }
import ./feed
import ./plan { Crop, Family, Field, Hectares, Metres, Plan, TonnesPerHectare }
import ./report
import ./season
import ./screens { clear, down, enter, escape, left, right, up }

// Single keys, and whole answers to the forms, which random letters would never spell.
const moves: List<Text> = [
  "1",
  "1",
  "2",
  "3",
  "4",
  "5",
  "a",
  "r",
  "h",
  "e",
  "x",
  "s",
  "u",
  "t",
  "<",
  ">",
  "[",
  "]",
  "+",
  "-",
  up,
  down,
  left,
  right,
  enter,
  enter,
  escape,
  "\t",
  clear,
  "7\r",
  "1200\r",
  "Jan 2026\r",
  "Dec 9999\r",
  "Jan 0000\r",
  "Nov-Feb\r",
  "Crop 1\r",
  "Family 2\r",
  "稲田\r",
  "h\rMar 2020\rJun 2020\r",
  "2aHam\r100000\r-10000\r",
  "3aOats\rGrain\rMar\r1200\r1000\r0\r",
]

test "whatever is typed, the plan stays valid and undo leads back to the start" (
  sketch: Sketch,
  choices: [u8; 30],
  is_small: Bool,
) {
  var screen = screens.open(sketch.farm(), size: if is_small { (20, 6) } else { (80, 24) })
  for choice in choices {
    _ = screen.press(moves[choice % moves.size])
    farm = screen.state.farm.value
    expect farm.check() succeeds
    expect farm.fields.is_empty() or screen.state.field < farm.fields.size
  }

  while screen.state.can_undo() { screen.state.undo() }
  expect screen.state.farm.value == sketch.farm()
}

type NameLength = Int where 1 <= it <= 40

test "every page and the printout show each date and figure whole, and apart from the next" (
  letters: NameLength,
  area: Hectares,
  height: Metres,
  feed_per_hectare: TonnesPerHectare,
) {
  name = "n".repeat(letters)
  var field = Field.new(name, area, height)
  field.lane = [:sow(name)]
  farm = Plan {
    start: farms.date("Jan 2027"),
    families: [Family { name, gap_months: 0 }],
    crops: [
      Crop { name, family: name, windows: season.of("Jan"), months: 7, feed: feed_per_hectare },
    ],
    fields: [field],
  }

  harvest = feed.amount(feed.Tonnes.units(area.units * feed_per_hectare.units))
  metres = report.number(height)
  outcome = if height < plan.max_metres { "lost" } else { "safe" }

  // This is wide enough for the largest harvest that the limits allow.
  var screen = screens.open(farm, size: (90, 24))
  for (keys, figures) in [
    ("1", "Jan 2027 - Jul 2027 {harvest}"),
    ("1", "{metres}"),
    ("a", "Jan Jan 2028 - Jul 2028"),
    ("{escape}2", "{report.number(area)} ha {metres} m"),
    ("3", "Jan 7 {report.number(feed_per_hectare)} t/ha"),
    ("5", "{metres} m"),
    ("5", "due Jul 2027 {harvest} {outcome}"),
  ] {
    expect has_words(screen.press(keys), figures)
  }

  expect has_words(report.text(farm), "Jan 2027 - Jul 2027 {harvest}")
}

fn has_words(shown: Str, words: Str) -> Bool {
  " {shown.words().list().join(" ")} ".contains(" {words} ")
}

test "names that differ only at the end are whole where there's room" {
  (columns, keys, first, second) = each(
    (140, "", "▸River Meadow North 1 ▏", " River Meadow South 1 ▏"),
    (80, "", "▸River Meadow North 1 ▏", " River Meadow South 1 ▏"),
    (140, "", "▏Perennial ryegrass, year 1─", "▏Perennial ryegrass, year 2─"),
    (140, "", "River Meadow North: 10 ha", "Perennial ryegrass, year 1 Jan 2027 - Dec 2027"),
    (140, down, "River Meadow South: 10 ha", "Perennial ryegrass, year 2 Jan 2027 - Dec 2027"),
    (
      140,
      "a",
      "Perennial ryegrass, year 1 Jan Jan 2028",
      "Perennial ryegrass, year 2 Jan Jan 2028",
    ),
    (140, "h", "Perennial ryegrass, year 1 Jan │", "Perennial ryegrass, year 2 Jan │"),
    (
      140,
      "5",
      "River Meadow North 1 m Perennial ryegrass, year 1, due Dec 2027 100 t lost",
      "River Meadow South 1 m Perennial ryegrass, year 2, due Dec 2027 100 t lost",
    ),
  )
  var screen = screens.open(farms.river_meadows(), size: (columns, 24))
  shown = screens.words(screen.press(keys))
  expect shown.contains(first) and shown.contains(second)
}
