import ./calendar { january }

expect "{of("march - april,9")}" == "Mar-Apr, Sep"
expect "{of("Jan, Feb, Nov-Dec")}" == "Nov-Feb"
expect "{of("Jun-May")}" == "Jan-Dec"
expect Season.read(each("", "Mar,", "Mar-", "Mar-Apr-May", "Mar Apr", "spring")) is none

test "a range may run over the new year" {
  winter = of("Nov-Feb")
  expect winter.months.count(is_in => is_in) == 4
  expect winter.has(january(2027) - 2) and winter.has(january(2027) + 1)
}

test "the next month of a season may be this one, a later window or next year's" {
  (windows, year) = (of("Mar-Apr, Sep"), january(2027))
  expect windows.first_from(year) == year + 2
  expect windows.first_from(year + 3) == year + 3
  expect windows.first_from(year + 4) == year + 8
  expect windows.first_from(year + 9) == year + 14
}

test "every season reads back from its text" {
  for bits in 1..4096 {
    var months = [false; 12]
    for i in 0..12 { months[i] = ((bits >> i) & 1) == 1 }
    expect Season.read("{Season { months }}") == Season { months }
  }
}
