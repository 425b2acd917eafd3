import unicode
import ./farms { Sketch }
import ./feed
import ./plan { Crop, Family, Field, Hectares, Metres, Plan, TonnesPerHectare }
import ./report
import ./screens { down, enter, escape, right }
import ./season
import ./wording

test "a farm can be entered from nothing" {
  var screen = screens.open(Plan { start: farms.date("Jan 2027") })
  _ = screen.press(
    ["2aHam", "2", "1.5", "3aOats", "Cereals", "Mar-Apr", "6", "4.5", ""].join(enter)
  )
  _ = screen.press("24" + enter)  // The new family's form asks for its gap.
  shown = screen.press("1a" + enter + "a" + enter)
  expect shown.contains("   2  Oats               Mar 2028 - Aug 2028        9 t  ! too soon")
  expect shown.contains("6 months after Oats (Aug 2027); the gap for Cereals is 24")
}

test "the top row has every page and the dates, and the program's name if there's room" {
  columns = each(80..=90)
  var screen = screens.open(size: (columns, 24))
  pages = "1 Lanes 2 Fields 3 Crops 4 Families 5 Flood 6 Risk Jan 2027 - Dec 2030"
  expect screens.words(screen.press("").lines()[0])
    == if columns < 88 { pages } else { "Floodplain {pages}" }
}

type NameLength = Int where 1 <= it <= 40

test "every page and the printout show each date and figure whole, and apart from the next" (
  letters: NameLength,
  area: Hectares,
  height: Metres,
  feed_per_hectare: TonnesPerHectare,
) {
  name = "n".repeat(letters)
  var field = Field.new(name, area, height)
  field.lane = [:sow(name)]
  farm = Plan {
    start: farms.date("Jan 2027"),
    families: [Family { name, gap_months: 0 }],
    crops: [
      Crop { name, family: name, windows: season.of("Jan"), months: 7, feed: feed_per_hectare },
    ],
    fields: [field],
  }

  harvest = feed.amount(feed.Tonnes.units(area.units * feed_per_hectare.units))
  metres = wording.number(height)
  outcome = if height < plan.max_metres { "lost" } else { "safe" }

  // This is wide enough for the largest harvest that the limits allow.
  var screen = screens.open(farm, size: (90, 24))
  for (keys, figures) in [
    ("1", "Jan 2027 - Jul 2027 {harvest}"),
    ("1", "{metres}"),
    ("a", "Jan Jan 2028 - Jul 2028"),
    ("{escape}2", "{wording.number(area)} ha {metres} m"),
    ("3", "Jan 7 {wording.number(feed_per_hectare)} t/ha"),
    ("5", "{metres} m"),
    ("5", "due Jul 2027 {harvest} {outcome}"),
  ] {
    expect has_words(screen.press(keys), figures)
  }

  expect has_words(report.text(farm), "Jan 2027 - Jul 2027 {harvest}")
}

fn has_words(shown: Str, words: Str) -> Bool { " {screens.words(shown)} ".contains(" {words} ") }

test "names that differ only at the end are whole where there's room" {
  (columns, keys, first, second) = each(
    (140, "", "▸River Meadow North 1 ▏", " River Meadow South 1 ▏"),
    (80, "", "▸River Meadow North 1 ▏", " River Meadow South 1 ▏"),
    (140, "", "▏Perennial ryegrass, year 1─", "▏Perennial ryegrass, year 2─"),
    (140, "", "River Meadow North: 10 ha", "Perennial ryegrass, year 1 Jan 2027 - Dec 2027"),
    (140, down, "River Meadow South: 10 ha", "Perennial ryegrass, year 2 Jan 2027 - Dec 2027"),
    (
      140,
      "a",
      "Perennial ryegrass, year 1 Jan Jan 2028",
      "Perennial ryegrass, year 2 Jan Jan 2028",
    ),
    (80, "a", "ryegrass, year 1 Jan Jan 2028", "ryegrass, year 2 Jan Jan 2028"),
    (140, "h", "Perennial ryegrass, year 1 Jan │", "Perennial ryegrass, year 2 Jan │"),
    (
      140,
      "5",
      "River Meadow North 1 m Perennial ryegrass, year 1, due Dec 2027 100 t lost",
      "River Meadow South 1 m Perennial ryegrass, year 2, due Dec 2027 100 t lost",
    ),
  )
  var screen = screens.open(farms.river_meadows(), size: (columns, 24))
  shown = screens.words(screen.press(keys))
  expect shown.contains(first) and shown.contains(second)
}

type LongName = Int where 1 <= it <= 90
type Columns = Int where 80 <= it <= 200

// A farm whose first field is named with Qs, and its first crop with a letter two columns wide.
data Wordy {
  field_letters: LongName,
  crop_letters: NameLength,
  years: farms.Short,
  area: Hectares,
  height: Metres,
  feed: TonnesPerHectare,
  has_warnings: Bool,
  has_floods: Bool,
  has_scroll_bars: Bool,
}

fn Wordy.farm(self) -> Plan {
  crop = Crop {
    name: "稲".repeat(@crop_letters),
    family: "Rice",
    windows: season.of("Jan-Feb"),
    months: 7,
    feed: @feed,
  }

  var field = Field.new("Q".repeat(@field_letters), @area, @height)
  field.lane = [:sow(crop.name), :sow(crop.name)]
  others = if @has_scroll_bars { 14 } else { 0 }
  Plan {
    start: farms.date("Jan 2027"),
    years: @years,
    flood_height: if @has_floods { plan.max_metres } else { none },
    families: [Family { name: "Rice", gap_months: if @has_warnings { 12 } else { 0 } }],
    crops: [crop] + List.filled_by(others, i => Crop { ..crop, name: "Crop {i}" }),
    fields: [field] + List.filled_by(others, i => Field.new("Plot {i}", 1, @height)),
  }
}

test "a long name costs no year, date, figure or warning" (wordy: Wordy, columns: Columns) {
  var screen = screens.open(wordy.farm(), size: (columns, 24))
  var terse =
    screens.open(Wordy { ..wordy, field_letters: 1, crop_letters: 1 }.farm(), size: (columns, 24))
  for page in ["5", "1"] {
    expect figures(screen.press(page)) == figures(terse.press(page))
  }

  expect previews(screen.press("a")) == previews(terse.press("a"))
}

test "neither warning hides the other, whatever the name and the harvest" (wordy: Wordy) {
  farm = Wordy { ..wordy, years: 2, height: 0, has_warnings: true, has_floods: true }.farm()
  var screen = screens.open(farm)
  expect screen.press("").contains(" t  ! too soon ≈ at risk")
  expect previews(screen.press("a"))[0] == "Jan 2028 - Jul 2028 ! too soon ≈ at risk"
}

test "a crop that's held back keeps its dates and every other warning, whatever the names" (
  wordy: Wordy,
  cover_letters: LongName,
  family_letters: LongName,
  wider: Columns,
) {
  expect_every_warning(wordy, cover_letters, family_letters, each(80, wider))
}

test "a crop that's held back leaves the selected step a row, under a full chart and beside long names" {
  wordy = Wordy {
    field_letters: 1,
    crop_letters: 1,
    years: 1,
    area: 1,
    height: 0,
    feed: 0,
    has_warnings: true,
    has_floods: true,
    has_scroll_bars: true,
  }

  expect_every_warning(wordy, each(53, 300), each(73, 300), 80)
}

fn expect_every_warning(wordy: Wordy, cover_letters: Size, family_letters: Size, columns: Int) {
  var farm = Wordy { ..wordy, years: 14, height: 0, has_warnings: true, has_floods: true }.farm()
  (crop, cover) = (copy farm.crops[0].name, "R".repeat(cover_letters))
  farm.crops.push(Crop { ..farm.crops[0], name: cover, feed: 0, is_cover: true })
  farm.fields[0].lane.insert(1, :sow(cover))
  farm.replace_family(0, Family { name: "F".repeat(family_letters), gap_months: 12 })

  var screen = screens.open(farm, size: (columns, 24))
  shown = screen.press("{right}{right}xu").replace("│", "")  // The undo's message takes a row too.
  row = shown.lines().first_where(line => line.contains("Held back: ")) else ""
  expect row.contains(" from Jan 2028 to Feb 2028, by R") and row.contains(": 稲")
  expect (row.contains(crop) and row.contains(cover))
    or (row.contains("…") and text_width(row) >= columns - 4)

  expect screen.highlighted().contains("Feb 2028 - Aug 2028")
    and shown.contains("! too soon ≈ at risk")
  expect shown.contains("Too soon: 0 months")
    and screens.words(shown).contains(" is 12 Held back: ")
  expect shown.contains("Bare in winter: Nov 2027 - Dec 2027")
    and screens.words(shown).contains("Feb 2032")
}

// Returns the numbers on a screen, and the words that warn.
fn figures(shown: Str) -> List<Text> {
  spaced = shown.replace("!", " ! ").replace("▏", " ").replace("┃", " ")
  spaced.words().map(word => "{word}").filter(word => {
    word.bytes.any(byte => byte.is_digit())
      or word is "!" | "soon" | "lost" | "safe" | "risk" | "Later"
  })
}

// Returns what the crop list says after each crop's window.
fn previews(shown: Str) -> List<Text> {
  shown.lines().filter_map(row => {
    screens.words((try row.cut_text("Jan-Feb").1).replace("┃", "").cut_text("│").0)
  })
}

test "a name is whole unless its rows fill the screen, and then it ends in …" (
  wordy: Wordy,
  columns: Columns,
) {
  farm = wordy.farm()
  (field, crop) = (farm.fields[0].name, farm.crops[0].name)
  var screen = screens.open(farm, size: (columns, 24))

  // The Flood page opens at the water's level, which may be far below the first field.
  _ = screen.press("5")
  for (keys, marker, name) in [
    (screens.page_up, ", due ", field),
    ("", ", due ", crop),
    ("1", " ha, ", field),
    ("1", " - Jul ", crop),
    ("a", "Crop for ", field),
    ("", "Jan-Feb", crop),
  ] {
    shown = screen.press(keys)
    rows = shown.lines().filter(row => row.contains(marker))
    if rows[0].contains(name) { continue }

    // A border, its padding and a scroll bar take up to three columns.
    expect rows[0].contains("{name.char_list()[0]}…")
    expect rows.any(row => text_width(row) >= columns - 3)
  }
}

fn text_width(row: Str) -> Int {
  unicode.display_width(
    row.replace("│", " ").replace("┃", " ").replace("─", " ").replace("╮", " ").trim_end()
  )
}

test "the chart cuts a field's name only when its months can get no narrower" (
  wordy: Wordy,
  columns: Columns,
) {
  farm = wordy.farm()
  var screen = screens.open(farm, size: (columns, 24))
  shown = screen.press("")
  (months, lane) = (shown.lines()[2], shown.lines()[3])
  if lane.contains(farm.fields[0].name) { return }

  // A year of one column a month has room for a total of 11 characters.
  total = feed.amount(feed.Tonnes.units(wordy.area.units * wordy.feed.units)).trim_suffix(" t")
  expect lane.contains("Q…")
  expect (months.ends_with("OND") and months.size == columns)
    or (months.ends_with("O N D") and months.size == columns - 1 and total.size > 11)
}
