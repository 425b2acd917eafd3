// Months, which are the smallest unit of time in a plan.
import time { YearMonth }

// A month, counted from January of the year 0, so that dates can be added and compared.
pub type Month = Int

// January is 0.
pub type MonthOfYear = Int where 0 <= it < 12

const full_names: List<Text> = [
  "January", "February", "March", "April", "May", "June",
  "July", "August", "September", "October", "November", "December",
]

pub fn month(date: YearMonth) -> Month {
  claim year_of(result) == date.year and month_of_year(result) == date.month - 1

  date.year * 12 + date.month - 1
}

// Returns none outside the years 0 to 9999.
pub fn date_of(at: Month) -> YearMonth? {
  YearMonth { year: try time.Year.of(year_of(at)), month: month_of_year(at) + 1 }
}

pub fn january(year: Int) -> Month { year * 12 }
pub fn year_of(at: Month) -> Int { at.floor_div(12) }
pub fn month_of_year(at: Month) -> MonthOfYear { at.floor_mod(12) }

pub fn short_name(of_year: MonthOfYear) -> Str { full_names[of_year].first_bytes(3) }

// As in "Mar 2027".
pub fn name(at: Month) -> Text { "{short_name(month_of_year(at))} {year_of(at).zero_pad(4)}" }

// The months from `start` up to `end`, which isn't one of them.
pub data Period { start: Month, end: Month }

pub fn Period.has(self, at: Month) -> Bool { @start <= at < @end }
pub fn Period.last(self) -> Month { @end - 1 }
pub fn Period.length(self) -> Int { @end - @start }

Period is Shown {
  fn text(self) -> Text {
    if @length() == 1 { name(@start) } else { "{name(@start)} - {name(@last())}" }
  }
}

// Reads a month's number, or three or more letters of its name.
pub fn parse_month_of_year(text: Str) -> MonthOfYear? {
  word = text.trim().lower_ascii()
  if word.parse_digits(10) is some(number) {
    return if 1 <= number <= 12 { Int(number) - 1 } else { none }
  }

  if word.size < 3 { return none }
  MonthOfYear.of(try full_names.find_where(full => full.lower_ascii().starts_with(word)))
}

// Reads "Mar 2027" or "2027-03". The year has four digits, so that "Mar 27" isn't taken for AD 27.
pub fn parse_date(text: Str) -> YearMonth? {
  date = match text.words().list() {
    [month_word, year] => "{year}-{((try parse_month_of_year(month_word)) + 1).zero_pad(2)}"
    else => "{text.trim()}"
  }

  YearMonth.parse(date)
}
