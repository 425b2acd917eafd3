import ./farms { Sketch }
import ./screens { clear, down, enter, escape, left, right, up }

// Single keys, and whole answers to the forms, which random letters would never spell.
const moves: List<Text> = [
  "1",
  "1",
  "2",
  "3",
  "4",
  "5",
  "a",
  "r",
  "h",
  "e",
  "x",
  "s",
  "u",
  "t",
  "<",
  ">",
  "[",
  "]",
  "+",
  "-",
  up,
  down,
  left,
  right,
  enter,
  enter,
  escape,
  "\t",
  clear,
  "7\r",
  "1200\r",
  "Jan 2026\r",
  "Dec 9999\r",
  "Jan 0000\r",
  "Nov-Feb\r",
  "Crop 1\r",
  "Family 2\r",
  "稲田\r",
  "h\rMar 2020\rJun 2020\r",
  "2aHam\r100000\r-10000\r",
  "3aOats\rGrain\rMar\r1200\r1000\r0\r",
]

test "whatever is typed, the plan stays valid and undo leads back to the start" (
  sketch: Sketch,
  choices: [u8; 30],
  is_small: Bool,
) {
  var screen = screens.open(sketch.farm(), size: if is_small { (20, 6) } else { (80, 24) })
  for choice in choices {
    _ = screen.press(moves[choice % moves.size])
    farm = screen.state.farm.value
    expect farm.check() succeeds
    expect farm.fields.is_empty() or screen.state.field < farm.fields.size
  }

  while screen.state.can_undo() { screen.state.undo() }
  expect screen.state.farm.value == sketch.farm()
}
