import ./diary
import ./farms { Sketch }
import ./sample
import ./screens { down, enter, escape, right }

test "each crop is listed with the dates that it would get" {
  var screen = screens.open()
  shown = screen.press(down + "a")
  expect shown.contains("Beans              Feb-Mar, Oct-Nov  Feb 2027 - Sep 2027 ! too soon")
  expect shown.contains("Kale               May-Jul           May 2027 - Dec 2027    ")
  _ = screen.press(escape)
  expect screen.state.dialog is none and screen.state.farm.value == sample.farm(2027)
}

test "a crop's preview has the dates and the mark that it gets in the lane" (sketch: Sketch) {
  farm = sketch.farm()
  steps = diary.of(farm, farm.fields[1]).entries[farm.fields[1].past.size..]
  for position, entry in steps {
    runs = preview(farm, 1, position, entry.crop else continue)
    expect runs[0].text.trim() == diary.dates(entry.first, entry.last)
    expect runs[1].text == if entry.is_too_soon { " ! too soon" } else { "" }
  }
}

test "a crop goes after the selected step, or first if a past planting is selected" {
  var screen = screens.open()
  _ = screen.press("a" + down + enter + right + "am" + enter)
  expect screen.lane()[..4] == [:sow("Barley"), :sow("Kale"), :sow("Maize"), :sow("Fodder beet")]
  expect screen.state.selection() == :step(2)
}

test "a letter goes to the next crop with that initial, and isn't a shortcut" {
  var screen = screens.open()
  _ = screen.press(right + "ebBxq" + enter)
  expect screen.lane().size == 5 and screen.lane()[0] == :sow("Beans")
  expect not screen.session.has_quit()
}

test "it says so if there are no crops to choose from" {
  var screen =
    screens.open(Plan { start: sample.farm(2027).start, fields: [plan.Field.new("Ham", 1, 1)] })
  expect screen.press("a").contains("There are no crops yet.")
}

test "editing a step opens at its crop, so Enter twice changes nothing" {
  var screen = screens.open()
  _ = screen.press(right + enter + enter)
  expect screen.state.dialog is none and not screen.state.can_undo()
}
