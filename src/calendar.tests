expect name(month(YearMonth { year: 2027, month: 1 })) == "Jan 2027"
expect name(january(2027) - 1) == "Dec 2026"
expect "{Period { start: january(2027), end: january(2028) }}" == "Jan 2027 - Dec 2027"
expect "{Period { start: january(2027), end: january(2027) + 1 }}" == "Jan 2027"

test "a date can be typed in several ways" {
  typed = each("Mar 2027", " march  2027 ", "3 2027", "2027-03")
  expect parse_date(typed) == YearMonth { year: 2027, month: 3 }
}

test "a date that could be misread is refused" {
  expect parse_date(each("", "Mar", "2027", "Mar 27", "Ma 2027", "0 2027", "13 2027", "Mars 2027"))
    is none
}

test "a date reads back from its name" (year: time.Year, of_year: MonthOfYear) {
  date = YearMonth { year, month: of_year + 1 }
  expect parse_date(name(month(date))) == date
}
