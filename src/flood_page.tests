import ./diary
import ./farms { Sketch, Small }
import ./sample
import ./screens { clear, down, enter, left, right, up }

fn rows(shown: Str) -> Text { shown.lines().map(row => screens.words(row)).join("\n") }

test "a flood shows each field's loss, and what's left of each year's feed" {
  var screen = screens.open(farms.tender_sample())
  shown = rows(screen.press("5" + right.repeat(12) + "+"))
  expect shown.contains("A flood to 3.8 m in Jan 2028 would take 164 t of feed.")
  expect shown.replace("≈", "").contains("""
    Top Field 14.5 m Bare
    Church Piece 9 m Grass ley, due Aug 2028 45 t safe
     3.8 m 
    Long Meadow 3.2 m Wheat, due Aug 2028 64 t lost
    River Ham 1.8 m Grass ley, due Mar 2028 100 t lost
    """)
  expect shown.contains("""
    Feed 2027 2028 2029 2030 Later
    Planned 284.75 t 403 t 332 t 236 t 93 t
    Lost - 164 t - - -
    Left 284.75 t 239 t 332 t 236 t 93 t
    """)
}

test "the page agrees with the diary, field by field and year by year" (
  sketch: Sketch,
  months_in: u8,
  metres: Small,
) {
  farm = sketch.farm()
  (diaries, columns, months) = (diary.of_farm(farm), diary.columns(farm), diary.months(farm))
  (month, height) = (months[months_in % months.size], plan.Hundredths.units(100 * (metres + 1)))
  var screen = screens.open(farm)
  shown = rows(screen.press("5e{clear}{month}\t{clear}{height}{enter}"))

  for field in diaries {
    row = shown.lines().first_where(line => line.starts_with(field.field.name)) else "missing"
    if field.entry_in(month) is some(entry) and entry.crop is some(crop) {
      due = calendar.name(calendar.month(entry.last))
      if_wet = if field.is_too_deep(entry, height) { "lost" } else { "survives" }
      outcome = if field.field.height < height { if_wet } else { "safe" }
      expect row.ends_with("{crop.name}, due {due} {feed.amount(field.harvest(entry))} {outcome}")
    } else {
      expect row.ends_with("Bare")
    }
  }

  var planned_row = "Planned", lost_row = "Lost", left_row = "Left", all_lost: Tonnes = 0
  for column in columns {
    planned = diaries.sum(field => field.feed(column))
    lost = diaries.sum(field => field.loss(month, height, column))
    planned_row.add(" {feed.amount(planned)}")
    lost_row.add(if lost == 0 { " -" } else { " {feed.amount(lost)}" })
    left_row.add(" {feed.amount(planned - lost)}")
    all_lost += lost
  }

  expect shown.contains("Feed {columns.join(" ")}\n{planned_row}\n{lost_row}\n{left_row}\n")
  expect shown.contains(
    if all_lost == 0 { "take no feed" } else { "take {feed.amount(all_lost)} of" }
  )
}

type Stretch = Int where 1 <= it <= 12
type Columns = Int where 80 <= it <= 140

test "on a farm of any size, the table has every loss, in full and under its own year" (
  sketch: Sketch,
  stretch: Stretch,
  area: plan.Hectares,
  feed_per_hectare: plan.TonnesPerHectare,
  months_in: u8,
  width: Columns,
) {
  var farm = sketch.farm()
  farm.years *= stretch
  for edit crop in farm.crops { crop.months *= stretch }
  (farm.fields[0].area, farm.crops[0].feed) = (area, feed_per_hectare)
  if feed_per_hectare > 0 { farm.crops[0].is_cover = false }
  (diaries, months) = (diary.of_farm(farm), diary.months(farm))
  month = months[months_in % months.size]
  var screen = screens.open(farm, size: (width, 24))
  shown = screen.press("5e{clear}{month}\t{clear}9{enter}")

  titles = table_row(shown, "Feed")
  for column in diary.columns(farm) {
    planned = diaries.sum(field => field.feed(column))
    lost = diaries.sum(field => field.loss(month, 9, column))
    if titles.find_bytes(column) is some(start) {
      for (title, cell) in [
        ("Planned", feed.amount(planned)),
        ("Lost", if lost == 0 { "-" } else { feed.amount(lost) }),
        ("Left", feed.amount(planned - lost)),
      ] {
        expect table_row(shown, title).first_bytes(start + column.size).ends_with(" {cell}")
      }
    } else {
      expect lost == 0
    }
  }
}

fn table_row(shown: Str, title: Str) -> Text {
  shown.lines().first_where(row => row.starts_with(" {title} ")) else "missing"
}

test "a long crop name doesn't push its date into the amount that's lost" {
  (name, shown) = each(
    ("Italian ryegrass", "Italian ryegrass"),
    ("Italian ryegrass with red clover", "Italian ryegrass with r…"),
  )
  var farm = farms.tender_sample()
  farm.replace_crop(6, plan.Crop { ..farm.crops[6], name, feed: 12.55 })
  farm.fields[3].area = 12.25
  var screen = screens.open(farm)
  expect rows(screen.press("5")).contains("{shown}, due Mar 2027 153.7375 t lost")
}

test "if there isn't room for every year, the losses stay under their own" {
  var screen = screens.open(Plan { ..farms.tender_sample(), years: 12 })
  expect rows(screen.press("5" + right.repeat(12) + "+")).contains("""
    Feed 2028 2029 2030 2031 2032
    Planned 403 t 332 t 236 t 93 t 0 t
    Lost 164 t - - - -
    Left 239 t 332 t 236 t 93 t 0 t
    """)
}

test "a loss that's due years after the flood is in the table" {
  var farm = Plan { ..farms.tender_sample(), years: 12 }
  farm.crops[6].months = 72
  farm.fields = [farm.fields[3]]
  var screen = screens.open(farm)
  shown = rows(screen.press("5" + right.repeat(12)))
  expect shown.contains("Grass ley, due Mar 2033 100 t lost")
  expect shown.contains("Feed 2028 2029 2030 2031 2033\n")
  expect shown.contains("Lost - - - - 100 t\n")
}

test "large totals aren't pushed off the screen" {
  var farm = farms.tender_sample()
  for edit field in farm.fields { field.area = 9999.99 }
  for edit crop in farm.crops { crop.feed = 12.37 }
  var screen = screens.open(farm)
  shown = rows(screen.press("5"))
  expect shown.contains("due Mar 2027 123699.8763 t lost")
  expect shown.contains("""
    Feed 2027 2028 2029 2030
    Planned 494799.5052 t 618499.3815 t 618499.3815 t 742199.2578 t
    """)
}

test "a field is dry until the water is above it" {
  var screen = screens.open(farms.tender_sample())
  expect screen.press("5-").contains("A flood to 1.8 m in Jan 2027 would take no feed.")
  expect screen.press(up).contains("A flood to 1.9 m in Jan 2027 would take 100 t of feed.")
  expect screen.press(down).contains("A flood to 1.8 m in Jan 2027 would take no feed.")
}

test "a crop survives until the water is deeper than it can stand" {
  var screen = screens.open()
  shown = rows(screen.press("5e\t{clear}4.3{enter}"))
  expect shown.contains("A flood to 4.3 m in Jan 2027 would take no feed.")
  expect shown.contains("River Ham 1.8 m Grass ley, due Mar 2027 100 t survives")
  expect shown.contains("Top Field 14.5 m Wheat, due Jul 2027 48 t safe")

  deeper = rows(screen.press("e\t{clear}4.31{enter}"))
  expect deeper.contains("A flood to 4.31 m in Jan 2027 would take 100 t of feed.")
  expect deeper.contains("River Ham 1.8 m Grass ley, due Mar 2027 100 t lost")
}

test "a flood takes a cover in the months that it stays on" {
  var screen = screens.open(farms.covered_sample())
  expect rows(screen.press("5e{clear}Apr 2029\t{clear}4{enter}"))
    .contains("River Ham 1.8 m Cover rye, due Apr 2029 0 t lost")
}

test "names give way so that the widest harvest is still seen to survive" {
  var farm = sample.farm(2027)
  (farm.fields[3].area, farm.fields[3].height) = (99_999.99, -9999.99)
  farm.crops[6].feed = 999.99
  var screen = screens.open(farm)
  expect rows(screen.press("5"))
    .contains("River Ham -9999.99 m Grass ley, due Mar 2027 99998990.0001 t survives")
}

test "a month and a height can be typed" {
  var screen = screens.open()
  expect screen.press("5e" + clear + "Jan 2031" + enter).contains("Choose a month in the plan")
  expect screen.press(clear + "Dec 2030\t" + clear + "14.55" + enter)
    .contains("A flood to 14.55 m in Dec 2030 would take 93 t of feed.")
}

test "the first trial is in the first winter, and Escape in its form leaves it as it was" {
  first_trial = "A flood to 2.8 m in Dec 2027 would take no feed."
  var screen = screens.open()
  expect screen.press(screens.set(:winter, "Dec") + "5").contains(first_trial)
  expect screen.press(enter).contains("Trial flood")
  expect screen.press("{clear}Oct 2029{screens.escape}").contains(first_trial)
  expect screen.press("+").contains("A flood to 3.8 m in Dec 2027 would take 64 t of feed.")
}

test "the flood stays within the plan, even if that's shortened" {
  var screen = screens.open()
  expect screen.press("5" + left).contains("in Jan 2027")
  expect screen.press(right.repeat(60)).contains("in Dec 2030")
  expect screen.press("s\t" + clear + "1" + enter).contains("in Dec 2027")
}

test "the water's level stays on a screen that hasn't room for every field" {
  var farm = sample.farm(2027)
  for i in 0..40 {
    farm.fields.push(plan.Field.new("Terrace {i}", 1, plan.Hundredths.units(400 + i)))
  }

  var screen = screens.open(farm)
  expect screen.press("5").contains("≈≈") and screen.press("").contains("River Ham")
  expect screen.press("+".repeat(20)).contains("≈≈")
}

type Key = earlier | later | higher | lower | far_higher | far_lower | typed | other

test "no trial changes the plan" (keys: List<Key>) {
  var screen = screens.open()
  _ = screen.press("5")
  for key in keys {
    _ = screen.press(match key {
      :earlier => left
      :later => right
      :higher => up
      :lower => down
      :far_higher => "+"
      :far_lower => "-"
      :typed => "e\t{clear}10000{enter}"
      :other => "arhx<>"
    })
  }

  expect screen.state.farm.value == sample.farm(2027) and not screen.state.can_undo()
}
