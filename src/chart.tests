import time { YearMonth }
import ./diary { Diary }
import ./farms { Sketch }
import ./sample
import ./screens { down, left, right }

test "the chart shows crops, rests, bare months, repeats and each year's feed" {
  var screen = screens.open()
  expect screen.press("").contains("""
                      ▏2027       ▏2028       ▏2029       ▏2030       ▏Later
     Field     Height JFMAMJJASONDJFMAMJJASONDJFMAMJJASONDJFMAMJJASONDJFMAMJJASOND
    ▸Top Field   14.5 ▏Wheat─···****··▏Kale───**·▏Fodder▏CoveBarley!Wheat─────
     Church Piece   9 **Barley▏Grass ley──·!Beans──···▏Wheat─────▏Grass ley──
     Long Meadow  3.2 **·▏Maize▏Wheat─────zz****·▏Fodder▏Cove▏Maize·**
     River Ham    1.8 ▏Gr▏Grass ley──▏Maize▏Cove··▏Kale───**Barley··**
     Feed             ▏284.75 t   ▏403 t      ▏332 t      ▏236 t      ▏93 t
    """)
}

test "a long plan turns its pages by key, and to follow the selection" {
  var screen = screens.open(Plan { ..sample.farm(2027), years: 12 }, size: (50, 24))
  expect screen.press("").contains("▏2027       ▏2028\n")
  expect screen.press("]]").contains("▏2031       ▏2032\n")
  expect screen.press("]]]]]").contains("▏2037       ▏2038\n")
  expect screen.press("[").contains("▏2035       ▏2036\n")
  expect screen.press(right + right).contains("▏2029       ▏2030\n")
}

test "the selected field is on a screen that hasn't room for them all" {
  var screen = screens.open(size: (80, 8))
  expect not screen.press("").contains("River Ham")
  expect screen.press(down.repeat(9)).contains("▸River Ham")
}

test "a screen of any size can be drawn" {
  var screen = screens.open(size: (each(1, 17, 29, 300), each(1, 5, 12, 90)))
  expect screen.press(down + right + "]") succeeds
}

test "a plan that starts in autumn is drawn at two columns a month" {
  var farm = Plan { ..sample.farm(2027), start: farms.date("Nov 2027"), years: 2 }
  farm.fields.truncate(2)
  farm.fields[0].lane = [:sow("Barley"), :rest(3)]
  farm.fields[1].lane = [:sow("Beans")]
  var screen = screens.open(farm)
  expect screen.press("").contains("""
                      ▏2027                   ▏2028
     Field     Height J F M A M J J A S O N D J F M A M J J A S O N D
    ▸Top Field   14.5 ▏Wheat────────      ********!Barley─────zzzz****
     Church Piece   9                     !Beans──────────········****
     Feed             ▏48 t                   ▏51 t
    """)
}

test "every month has the diary's mark, however wide the months are" (sketch: Sketch) {
  farm = sketch.farm()
  years = diary.columns(farm).size
  for month_width in 1..=4 {
    var screen = screens.open(farm, size: (min_label_width + 12 * month_width * years, 24))
    expect_chart(screen.render(), farm, 0, years, month_width)
  }
}

test "every month has the diary's mark, when the years are shown one at a time" (sketch: Sketch) {
  farm = sketch.farm()
  var screen = screens.open(farm, size: (min_label_width + 12, 24))
  for year in 0..diary.columns(farm).size {
    expect_chart(screen.render(), farm, year, year + 1, 1)
    _ = screen.press("]")
  }
}

test "selecting a step hides none of the marks" {
  var screen = screens.open()
  for keys in [right.repeat(5), down + left.repeat(2), down] {  // two repeats, and then a rest
    _ = screen.press(keys)
    expect_chart(screen.render(), sample.farm(2027), 0, 5, 1)
  }
}

test "a total that's short of room loses its unit before any digit" {
  (area, feed_per_hectare, shown) = each(
    (150_766, 66, "995.0556 t"),
    (150_766, 666, "10041.0156"),
    (1_507_666, 666, "100410.5556"),
    (1_507_666, 6666, "1005010.15…"),
  )

  // Top Field's wheat is the only harvest.
  var farm = Plan { ..sample.farm(2027), years: 1 }
  farm.fields.truncate(1)
  farm.fields[0].lane.clear()
  farm.fields[0].area = plan.Hundredths.units(area)
  farm.crops[0].feed = plan.Hundredths.units(feed_per_hectare)
  var screen = screens.open(farm, size: (min_label_width + 12, 24))
  expect screen.press("").contains(" Feed             ▏{shown}\n")
}

// Checks a chart of the columns of feed from `first` up to `end`.
fn expect_chart(frame: tui.Frame, farm: Plan, first: Size, end: Size, month_width: Size) {
  (diaries, columns) = (diary.of_farm(farm), diary.columns(farm))
  months = YearMonth { year: farm.start.year + first, month: 1 }.through(YearMonth {
    year: farm.start.year + end - 1,
    month: 12,
  })

  // Under the page's titles come the years, the months, the lanes and the feed.
  rows = frame.runs()[1..].map(runs => cells_after_label(runs, months.size * month_width))
  expect by_year(rows[0], month_width) == columns[first..end]
  for i, field in diaries {
    cells = rows[2 + i]
    expected = months.map(month => expected_marks(field, month, month == months[0], month_width))
    expect cells.map(cell => cell.mark()).join("") == expected.join("")
    for column, cell in cells {
      is_too_soon = field.entry_in(months[column / month_width])?.is_too_soon else false
      is_selected = cell.style.underline
      expect (cell.style.color == :red) == (is_too_soon and not is_selected)
      expect (cell.style.color == :yellow) == (cell.char == '*')
    }
  }

  for i, shown in by_year(rows[2 + diaries.size], month_width) {
    amount = feed.amount(diaries.sum(field => field.feed(columns[first + i])))
    expect (if amount.size < 12 * month_width { shown } else { "{shown} t" }) == amount
  }
}

// A crop's own letters are all written as #. One that began before the chart's left edge still has
// to show that it's too soon.
fn expected_marks(field: Diary, month: YearMonth, is_at_edge: Bool, width: Size) -> Text {
  entry = field.entry_in(month)
  if entry is some(found) and found.crop is not none {
    warns = found.is_too_soon and (found.first == month or is_at_edge)
    return (if warns { "!" } else { "#" }).pad_end(width, '#')
  }

  in_plan = diary.months(field.farm).has(month)
  bare_mark(in_plan, field.farm.winter.has(month.month - 1), entry is not none).repeat(width)
}

table bare_mark(in_plan: Bool, is_winter: Bool, is_rest: Bool) -> Str {
  true  | true | _     => "*"
  _     | _    | true  => "z"
  true  | _    | false => "·"
  false | _    | false => " "
}

data Cell { char: Char = ' ', style: Style = Style {} }

fn Cell.mark(self) -> Text {
  // A crop's name may have a z or a space too, so those are told apart by their style.
  is_mark = match @char {
    '*' | '·' | '!' => true
    'z' => @style.dim
    ' ' => not @style.reverse
    else => false
  }

  if is_mark { "{@char}" } else { "#" }
}

fn cells_after_label(runs: [Run], width: Size) -> List<Cell> {
  var cells =
    runs.flat_map(run => run.text.char_list().map(char => Cell { char, style: run.style }))
  cells.grow_to(min_label_width + width, Cell {})
  copy cells[min_label_width..min_label_width + width]
}

// Returns the text under each year, without the line that parts it from the year before.
fn by_year(cells: [Cell], month_width: Size) -> List<Text> {
  cells.chunks(12 * month_width)
    .map(year => "{year[1..].map(cell => "{cell.char}").join("").trim()}")
}

test "a long name doesn't narrow the months so far that a total loses a digit" {
  var farm = Plan { ..farms.river_meadows(), years: 2 }
  farm.fields[0].name = "River Meadow North, beyond the old mill"
  (farm.fields[0].area, farm.crops[0].feed) = (15_076.66, 66.66)
  var screen = screens.open(farm)
  shown = screen.press("")
  expect shown.contains("▸River Meadow North, beyon…   1 ▏") and shown.contains("▏1005110.1556 t")
}
