// Months that come round every year, such as a crop's sowing windows or the winter.
import ./calendar { Month, MonthOfYear, month_of_year, parse_month_of_year, short_name }

// There's a flag for each month, from January on.
pub type Season { months: [Bool; 12] } where any i in 0..12 { months[i] }

pub const all_year = Season { months: [true; 12] }

pub fn Season.has(self, at: Month) -> Bool {
  claim result == @months[at.floor_mod(12)]

  @months[month_of_year(at)]
}

// Returns the first month of the season that isn't before `from`.
pub fn Season.first_from(self, from: Month) -> Month {
  claim from <= result < from + 12 and @has(result)
  claim every earlier in from..result { not @has(earlier) }

  // The search can't pass this month, which is in the season and less than a year away.
  spec limit = from + ((@months.find(true) else 0) - from).floor_mod(12)
  var at = from
  while not @has(at) {
    invariant from <= at <= limit

    at += 1
  }

  at
}

pub Season is Shown {
  fn text(self) -> Text {
    if @months.all(is_in => is_in) { return "Jan-Dec" }

    var ranges = List<Text>()
    for first in 0..12 {
      if @has(first) and not @has(first - 1) { ranges.push(@range_from(first)) }
    }

    ranges.join(", ")
  }
}

pub Season is FromText {
  misfit = "must be months, such as Mar-Apr, Sep"

  // Reads months and ranges with commas between them, as in "Mar-Apr, Sep". A range may run over
  // the new year, as "Nov-Feb" does.
  fn read(text: Str) -> Season? {
    var months = [false; 12]
    for range in text.split(',') {
      (first_name, last_name) = range.cut('-')
      first = try parse_month_of_year(first_name)
      last = try parse_month_of_year(last_name else first_name)
      for offset in 0..=month_of_year(last - first) { months[month_of_year(first + offset)] = true }
    }

    Season { months }
  }
}

fn Season.range_from(self, first: MonthOfYear) -> Text {
  var last: Month = first
  while @has(last + 1) { last += 1 }
  if last == first { return short_name(first) }
  "{short_name(first)}-{short_name(month_of_year(last))}"
}

// For a season that's written in the program.
pub fn of(text: Literal) -> Season { Season.read(text) else panic("that isn't a season") }
