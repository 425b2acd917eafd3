import ./screens { down, left, right, up }

test "the details give the selected field's dates and bare winters" {
  var screen = screens.open()
  shown = screen.press(down + down)
  expect shown.contains("Long Meadow: 8 ha, 3.2 m high (3 of 4)")
  expect shown.contains("   2  Wheat              Oct 2027 - Aug 2028       64 t")
  expect shown.contains("Bare in winter: Jan 2027 - Feb 2027, Nov 2028 - Feb 2029, Nov 2030")
}

test "a crop that comes too soon is marked, and explained when it's selected" {
  var screen = screens.open()
  shown = screen.press(down)
  expect shown.count("18 t  ! too soon") == 1 and not shown.contains("Too soon: ")
  expect screen.press(right.repeat(3))
    .contains("Too soon: 24 months after Beans (Sep 2026); the gap for Legumes is 36")
}

test "the selection stops at the edges" {
  var screen = screens.open()
  _ = screen.press(up + left)
  expect (screen.state.field, screen.state.slot) == (0, 0)
  _ = screen.press(down.repeat(9) + right.repeat(9))
  expect (screen.state.field, screen.state.slot) == (3, 5)
}
