// Farms for the tests of other modules.
import time { YearMonth }
import ./calendar { Month, MonthOfYear }
import ./plan { Crop, Family, Field, Past, Plan, Step }
import ./sample
import ./season

pub fn date(text: Str) -> YearMonth { calendar.parse_date(text) else panic("that isn't a date") }
pub fn month(text: Str) -> Month { calendar.month(date(text)) }

// A generated farm is described by small numbers, so that its crops, dates and heights often meet.
pub type Small = Int where 0 <= it < 3
pub type Short = Int where 1 <= it <= 14

pub data CropSketch {
  family: Small,
  window: MonthOfYear,
  other: MonthOfYear,
  months: Short,
  feed: Small,
  survives: Small,
  is_cover: Bool,  // only if it gives no feed
}

pub type StepSketch = sow(Small) | rest(Short)
pub data PastSketch { crop: Small, months_ago: Short, months: Short }
pub data FieldSketch { area: Short, height: Small, past: List<PastSketch>, lane: List<StepSketch> }

pub data Sketch {
  start: MonthOfYear,
  more_years: Small,
  winter: (MonthOfYear, MonthOfYear),
  need: u8,
  floods_in: (MonthOfYear, MonthOfYear),
  flood_height: Small?,
  gaps: [Short; 3],
  crops: [CropSketch; 3],
  fields: [FieldSketch; 2],
}

pub fn Sketch.farm(self) -> Plan {
  start = YearMonth { year: 2027, month: @start + 1 }
  Plan {
    start,
    years: 1 + @more_years,
    winter: months_between(@winter.0, @winter.1),
    need: plan.Hundredths.units(Int(@need) * 33),
    floods_in: months_between(@floods_in.0, @floods_in.1),
    flood_height: @flood_height.map(metres => plan.Hundredths.units((metres + 1) * 100)),
    families: List.filled_by(3, i => Family { name: "Family {i}", gap_months: 2 * (@gaps[i] - 1) }),
    crops: List.filled_by(3, i => @crops[i].crop("Crop {i}")),
    fields: List.filled_by(2, i => @fields[i].field("Field {i}", start)),
  }
}

// The same farm with its first crops as covers, so that lanes often have them, and runs of them.
pub fn Sketch.farm_with_covers(self, count: Small) -> Plan {
  var farm = @farm()
  for edit crop in farm.crops[..count] { (crop.feed, crop.is_cover) = (0, true) }
  farm
}

fn months_between(first: MonthOfYear, last: MonthOfYear) -> season.Season {
  season.Season.read("{first + 1}-{last + 1}") else panic("those are months")
}

fn CropSketch.crop(self, name: Text) -> Crop {
  Crop {
    name,
    family: "Family {@family}",
    windows: season.Season.read("{@window + 1}, {@other + 1}") else panic("those are months"),
    months: @months,
    feed: plan.Hundredths.units(@feed * 333),
    survives: plan.Hundredths.units(@survives * 100),
    is_cover: @is_cover and @feed == 0,
  }
}

fn FieldSketch.field(self, name: Text, start: YearMonth) -> Field {
  var field =
    Field.new(name, plan.Hundredths.units(@area * 77), plan.Hundredths.units(@height * 100))
  for sketch in @past {
    sown = start.plus_months(-2 * sketch.months_ago) else panic("it's a recent date")
    harvested = sown.plus_months(sketch.months - 1) else panic("it's a recent date")

    // One that overlaps another is refused, as it would be for the farmer.
    _ = field.add_past(Past { crop: "Crop {sketch.crop}", sown, harvested }) catch _ { continue }
  }

  field.lane = @lane.map(sketch => sketch.step())
  field
}

fn StepSketch.step(self) -> Step {
  match self {
    :sow(crop) => :sow("Crop {crop}")
    :rest(months) => :rest(months)
  }
}

// Two fields and two crops whose names differ only at the end. Each crop stands for all of 2027.
pub fn river_meadows() -> Plan {
  var farm = Plan {
    start: date("Jan 2027"),
    years: 1,
    families: [Family { name: "Grasses", gap_months: 0 }],
  }

  for (side, year) in [("North", 1), ("South", 2)] {
    name = "Perennial ryegrass, year {year}"
    farm.crops.push(Crop {
      name,
      family: "Grasses",
      windows: season.of("Jan"),
      months: 12,
      feed: 10,
    })

    var field = Field.new("River Meadow {side}", 10, 1)
    field.lane = [:sow(name)]
    farm.fields.push(field)
  }

  farm
}

// The sample farm, but with no crop that survives any water.
pub fn tender_sample() -> Plan {
  var farm = sample.farm(2027)
  for edit crop in farm.crops { crop.survives = 0 }
  farm
}

// The sample farm, but with its Cover rye as a cover.
pub fn covered_sample() -> Plan {
  var farm = sample.farm(2027)
  farm.crops[7].is_cover = true
  farm
}

// The sample as it was saved and printed before the Risk page, when plans had no need, flood height
// or depths.
pub const file_before_risk: [u8] = embed "../test/sample_before_risk.json"
pub const printout_before_risk: [u8] = embed "../test/sample_before_risk.txt"

// The sample as it was saved and printed before any crop could be a cover.
pub const file_before_covers: [u8] = embed "../test/sample_before_covers.json"
pub const printout_before_covers: [u8] = embed "../test/sample_before_covers.txt"
