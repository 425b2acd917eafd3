// A slow model for the tests of other modules: what a farmer would write down as he walked through
// the calendar. It must not call the code that works out dates, gaps, bare months, feed or floods.
import time { YearMonth }
import ./calendar
import ./feed { Tonnes }
import ./plan { Crop, Field, Metres, Plan }

// A rest has no crop.
pub data Entry { crop: Crop?, first: YearMonth, last: YearMonth, is_too_soon: Bool = false }

pub data Diary { farm: read Plan, field: read Field, entries: List<Entry> }

pub fn of_farm(farm: Plan) -> List<Diary> { farm.fields.map(field => of(farm, field)) }

pub fn of(farm: Plan, field: Field) -> Diary {
  var entries = field.past.map(past => {
    Entry { crop: farm.crop(past.crop), first: past.sown, last: past.harvested }
  })

  var today = farm.start
  while entries.any(entry => entry.last >= today) { today = after(today, 1) }

  // If the last step was a cover, this is when the field would have been free without it.
  var without_cover: YearMonth? = none
  for step in field.lane {
    var free = today
    entry = match step {
      :rest(months) => Entry { crop: none, first: today, last: after(today, months - 1) }
      :sow(name) => {
        crop = farm.crop(name)
        if without_cover is some(earlier) {
          edit cover = entries[entries.size - 1]
          (free, today) = (earlier, earlier)
          while not crop.windows.has(today.month - 1) or today <= cover.first {
            today = after(today, 1)
          }

          cover.last = after(today, -1)
        } else {
          while not crop.windows.has(today.month - 1) { today = after(today, 1) }
        }

        gap_began = after(today, -farm.family(crop.family).gap_months)
        is_too_soon =
          entries.any(other => other.crop?.family == crop.family and other.last >= gap_began)
        Entry { crop, first: today, last: after(today, crop.months - 1), is_too_soon }
      }
    }

    without_cover = if entry.crop?.is_cover else false { free } else { none }
    today = after(entry.last, 1)
    entries.push(entry)
  }

  Diary { farm, field, entries }
}

pub fn after(date: YearMonth, months: Int) -> YearMonth {
  date.plus_months(months) else panic("a generated lane isn't that long")
}

// The plan's months.
pub fn months(farm: Plan) -> List<YearMonth> {
  farm.start.through(YearMonth { year: farm.start.year + farm.years - 1, month: 12 })
}

pub fn flood_months(farm: Plan) -> List<YearMonth> {
  months(farm).filter(month => farm.floods_in.has(month.month - 1))
}

// The titles of the columns of feed.
pub fn columns(farm: Plan) -> List<Text> {
  var titles = List.filled_by(farm.years, i => "{farm.start.year + i}")
  for diary in of_farm(farm) {
    for entry in diary.entries {
      if entry.crop is not none and diary.column(entry) == "Later" { titles.push_unique("Later") }
    }
  }

  titles
}

// Tries a flood in every flood month, and returns the first that takes most from the year.
pub fn worst_flood(farm: Plan, year: Int) -> (YearMonth, Tonnes)? {
  height = try farm.flood_height
  diaries = of_farm(farm)
  trials = flood_months(farm).map(month => {
    (month, diaries.sum(diary => diary.loss(month, height, "{year}")))
  })

  trials.first_where(trial => trial.1 > 0 and trials.all(other => other.1 <= trial.1))
}

// The table of flood risk, with one space between its words.
pub fn risk_table(farm: Plan) -> Text {
  var words: List<Text> = ["Year Planned Worst flood Lost Left Margin"]
  for year in farm.start.year..farm.start.year + farm.years {
    var left = of_farm(farm).sum(diary => diary.feed("{year}"))
    words.push("{year} {feed.amount(left)}")
    if worst_flood(farm, year) is some((month, lost)) {
      left -= lost
      words.push("{dates(month, month)} {feed.amount(lost)}")
    } else {
      words.push("- -")
    }

    spare = left.units - 100 * farm.need.units
    margin = feed.amount(Tonnes.units(spare.abs())) + if spare < 0 { " short" } else { " spare" }
    words.push("{feed.amount(left)} {if farm.need == 0 { "-" } else { margin }}")
  }

  words.join(" ")
}

fn Diary.column(self, entry: Entry) -> Text {
  if entry.last.year < @farm.start.year + @farm.years { "{entry.last.year}" } else { "Later" }
}

pub fn Diary.entry_in(self, month: YearMonth) -> Entry? {
  @entries.first_where(entry => entry.first <= month <= entry.last)
}

// What the diary holds once the plan has moved on to this month: every crop as it was, and only the
// months of rest that are still to come.
pub fn Diary.entries_from(self, start: YearMonth) -> List<Entry> {
  @entries.filter(entry => entry.crop is not none or entry.last >= start).map(entry => Entry {
    ..entry,
    first: if entry.crop is none and entry.first < start { start } else { entry.first },
    is_too_soon: entry.is_too_soon and entry.first >= start,
  })
}

pub fn Diary.harvest(self, entry: Entry) -> Tonnes {
  Tonnes.units(@field.area.units * (entry.crop?.feed.units else 0))
}

pub fn Diary.feed(self, column: Str) -> Tonnes {
  @entries.filter(entry => @column(entry) == column).sum(entry => @harvest(entry))
}

// Whether a flood to this height would take the entry's crop, if it came while that was standing.
pub fn Diary.is_too_deep(self, entry: Entry, height: Metres) -> Bool {
  entry.crop is some(crop) and height - @field.height > crop.survives
}

pub fn Diary.loss(self, month: YearMonth, height: Metres, column: Str) -> Tonnes {
  standing = @entry_in(month) else return 0
  is_lost = @is_too_deep(standing, height) and @column(standing) == column
  if is_lost { @harvest(standing) } else { 0 }
}

pub fn Diary.is_at_risk(self, entry: Entry) -> Bool {
  height = @farm.flood_height else return false
  @is_too_deep(entry, height) and flood_months(@farm).any(month => @entry_in(month) == entry)
}

// If a cover is the step before this entry, writes the diary again without it, and compares the
// two.
pub fn Diary.held_back(self, position: Size) -> Text? {
  if position <= @field.past.size { return none }
  entry = @entries[position]
  (crop, cover) = (try entry.crop, try @entries[position - 1].crop)
  if not cover.is_cover { return none }

  var without = copy @field
  _ = without.lane.remove(position - 1 - @field.past.size)
  due = of(@farm, without).entries[position - 1].first
  if due >= entry.first { return none }
  "Held back: {crop.name} from {dates(due, due)} to {dates(entry.first, entry.first)}, by {cover.name}"
}

pub fn Diary.bare_months(self) -> List<YearMonth> {
  months(@farm).filter(month => @entry_in(month)?.crop is none)
}

pub fn Diary.bare_winter_months(self) -> List<YearMonth> {
  @bare_months().filter(month => @farm.winter.has(month.month - 1))
}

// Joins the months into runs, as in "Jan 2027, Nov 2027 - Feb 2028".
pub fn runs(all: [YearMonth]) -> Text {
  firsts = all.filter(month => not all.has(after(month, -1)))
  lasts = all.filter(month => not all.has(after(month, 1)))
  List.filled_by(firsts.size, i => dates(firsts[i], lasts[i])).join(", ")
}

pub fn dates(first: YearMonth, last: YearMonth) -> Text {
  (from, to) = (calendar.name(calendar.month(first)), calendar.name(calendar.month(last)))
  if first == last { from } else { "{from} - {to}" }
}
