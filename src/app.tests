import ./sample
import ./screens { clear, down, enter, set, set_cover, up }

test "after u and U, x removes what was just added" {
  var screen = screens.open()
  _ = screen.press(each("2aNew\r1\r1\r", "ac\r"))
  expect screen.state.farm.value != sample.farm(2027)
  _ = screen.press("uUx")
  expect screen.state.farm.value == sample.farm(2027)
}

test "a crop that's put back is the one that x removes again" {
  var screen = screens.open()
  _ = screen.press("3aOats\rCereals\rMar\r6\r4\raPeas\rLegumes\rMar\r5\r3\rxux")
  expect screen.state.farm.crops[8..].map(crop => crop.name) == ["Oats"]
}

test "u and U select the crop that was edited, wherever the selection has gone since" {
  var screen = screens.open()
  _ = screen.press(set_cover(7, "yes"))
  for key in ["u", "U"] {
    _ = screen.press(up.repeat(7) + key)
    expect screen.highlighted().contains("Cover rye")
  }
}

test "u selects the family that was edited, and doesn't turn to its page" {
  var screen = screens.open()
  _ = screen.press("4{down.repeat(5)}e\t{clear}12{enter}{up.repeat(5)}1u")
  expect screen.state.page == :lanes
  _ = screen.press("4")
  expect screen.highlighted().contains("Grasses")
}

test "u selects the year that a shorter plan took from the Risk page" {
  var screen = screens.open()
  expect screen.press("6{down.repeat(3)}{set(:years, "2")}").contains("Lost from 2028")
  expect screen.press("u").contains("Lost from 2030")
  expect screen.press("{up.repeat(3)}U").contains("Lost from 2028")
}
