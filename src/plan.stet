// What the farmer enters: his crops, his fields and the order of things on each. It has no planned
// dates, since the schedule works those out.
import json { Json }
import time { YearMonth }
import unicode
import ./calendar { Month, Period }
import ./season { Season }

pub type Name = Text where not it.is_blank() and not it.chars.any(char => char.is_unsafe_to_print())

// These ranges are far beyond any farm's. They catch slips and keep the arithmetic exact.
pub const max_months = 1200
pub const max_years = 100
pub const max_hectares: Hundredths = 100_000
pub const max_yield: Hundredths = 1000
pub const max_metres: Hundredths = 10_000
pub const max_need: Hundredths = 10_000_000
pub type Hundredths = Decimal(2)
pub type Hectares = Hundredths where 0.01 <= it <= max_hectares
pub type Metres = Hundredths where -max_metres <= it <= max_metres
pub type Depth = Hundredths where 0 <= it <= max_metres
pub type TonnesPerHectare = Hundredths where 0 <= it <= max_yield
pub type TonnesPerYear = Hundredths where 0 <= it <= max_need
pub type Length = Int where 1 <= it <= max_months
pub type Gap = Int where 0 <= it <= max_months
pub type Years = Int where 1 <= it <= max_years

// Related crops. The gap is the whole months wanted between one's harvest and the next's sowing.
pub data Family { name: Name, gap_months: Gap }

// `months` counts both the month of sowing and the month of harvest.
pub data Crop {
  name: Name,
  family: Name,
  windows: Season,
  months: Length,
  feed: TonnesPerHectare,
  survives: Depth = 0,     // the deepest water that it can stand in
  is_cover: Bool = false,  // if a crop follows it, it stays until then, whatever its `months`
}

pub type Step = sow(Name) | rest(Length)

// A crop that was sown before the plan starts. It may still be in the ground then.
pub data Past { crop: Name, sown: YearMonth, harvested: YearMonth }
  where calendar.month(sown) <= calendar.month(harvested), "it's harvested before it's sown"

pub fn Past.period(self) -> Period {
  claim every at: Month {
    result.has(at) == (calendar.month(@sown) <= at <= calendar.month(@harvested))
  }

  Period { start: calendar.month(@sown), end: calendar.month(@harvested) + 1 }
}

pub type Field {
  pub name: Name,
  pub area: Hectares,
  pub height: Metres,
  pub readonly past: List<Past> = [],
  pub lane: List<Step> = [],
}
  // Past plantings are in order, and no two share a month.
  // allow(slow-guard): a field has a planting or two for each year that the farmer remembers.
  claim every j in 0..@past.size {
    every i in 0..j { @past[i].period().end <= @past[j].period().start }
  }

pub data Plan {
  start: YearMonth,
  years: Years = 4,
  winter: Season = season.of("Nov-Feb"),
  need: TonnesPerYear = 0,  // the feed that the stock eats
  floods_in: Season = season.of("Oct-Mar"),
  flood_height: Metres? = none,  // the height to plan for
  families: List<Family> = [],
  crops: List<Crop> = [],
  fields: List<Field> = [],
}

pub Field is Json
pub Plan is Json { is_saved = true }

// Why something that the farmer entered can't be accepted, in words for him.
pub data Refusal { message: Text }

pub fn Field.new(name: Name, area: Hectares, height: Metres) -> Field {
  Field { name, area, height }
}

// Records a past planting in its place by date, and returns its position.
pub fn Field.add_past(edit self, planting: Past) -> Size {
  claim fails == any other in old @past { overlaps(other.period(), planting.period()) }
  claim if succeeds {
    @past == (old @past)[..result] + [planting] + (old @past)[result..]
  }

  period = planting.period()
  if @past.first_where(other => overlaps(other.period(), period)) is some(other) {
    fail Refusal { message: "{@name} already had {other.crop} in {other.period()}." }
  }

  position = @past.find_where(other => other.period().start > period.start) else @past.size
  @past.insert(position, planting)
  position
}

fn overlaps(a: Period, b: Period) -> Bool { a.start < b.end and b.start < a.end }

pub fn Field.remove_past(edit self, position: Size) { @past.remove(position) }

// The plan's months. It ends with a December, so that its last year is a whole one.
pub fn Plan.period(self) -> Period {
  claim every at: Month {
    result.has(at) == (calendar.month(@start) <= at and calendar.year_of(at) < @start.year + @years)
  }

  Period { start: calendar.month(@start), end: calendar.january(@start.year + @years) }
}

pub fn Plan.crop(self, name: Str) -> read Crop {
  claim result.name == name and @crops.has(result)

  @crops.first_where(crop => crop.name == name) else panic("a checked plan has every crop it names")
}

pub fn Plan.family(self, name: Str) -> read Family {
  claim result.name == name and @families.has(result)

  @families.first_where(family => family.name == name)
    else panic("a checked plan has every family it names")
}

// If the crop's name changes, so does every use of it.
pub fn Plan.replace_crop(edit self, position: Size, crop: Crop) {
  old_name = copy @crops[position].name
  @crops[position] = crop
  for edit field in @fields { field.rename_crop(old_name, crop.name) }
}

fn Field.rename_crop(edit self, from: Str, to: Name) {
  @past = @past.map(past => Past { ..past, crop: if past.crop == from { to } else { past.crop } })
  for edit step in @lane {
    if step is :sow(name) and name == from { step = :sow(to) }
  }
}

// If the family's name changes, its crops stay in it.
pub fn Plan.replace_family(edit self, position: Size, family: Family) {
  old_name = copy @families[position].name
  @families[position] = family
  for edit crop in @crops {
    if crop.family == old_name { crop.family = family.name }
  }
}

// Fails unless the parts of the plan agree. Every plan that's read or changed has to pass this.
pub fn Plan.check(self) {
  check_distinct("families", @families.map(family => family.name))
  check_distinct("crops", @crops.map(crop => crop.name))
  check_distinct("fields", @fields.map(field => field.name))

  for crop in @crops {
    if not @families.any(family => family.name == crop.family) {
      fail Refusal { message: "{crop.name} needs the family {crop.family}." }
    }

    if crop.is_cover and crop.feed > 0 {
      fail Refusal {
        message: "A cover gives no feed, so {crop.name} can't be one with a Feed above 0.",
      }
    }
  }

  for field in @fields { @check_field(field) }
}

fn Plan.check_field(self, field: Field) {
  for planting in field.past {
    @check_crop_exists(planting.crop, field)
    if planting.sown >= @start {
      fail Refusal {
        message: "A past planting has to be sown before the plan starts, and {planting.crop} on "
          + "{field.name} isn't.",
      }
    }
  }

  for step in field.lane {
    if step is :sow(name) { @check_crop_exists(name, field) }
  }
}

fn Plan.check_crop_exists(self, name: Str, field: Field) {
  if not @crops.any(crop => crop.name == name) {
    fail Refusal { message: "{field.name} needs the crop {name}." }
  }
}

fn check_distinct(kind: Str, names: [Name]) {
  var seen = Set<Text>()
  for name in names {
    if not seen.add(unicode.name_key(name)) {
      fail Refusal { message: "Two {kind} can't both be called {name}." }
    }
  }
}
