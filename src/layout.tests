test "two long names go halves, and a short one leaves the rest to the other" {
  (long, short) = (Names { longest: 50 }, Names { longest: 4 })
  expect share(31, long, long) == (15, 16)
  expect share(31, long, short) == (27, 4)
  expect share(31, short, long) == (4, 27)
  expect share(31, short, short) == (4, 4)
}

test "columns with usual widths grow and shrink from those" {
  (field, crop) = (Names { longest: 50, usual: 19 }, Names { longest: 50, usual: 14 })
  expect share(43, field, crop) == (24, 19)
  expect share(25, field, crop) == (15, 10)
  expect share(43, Names { ..field, longest: 4 }, Names { ..crop, longest: 4 }) == (19, 14)
}
