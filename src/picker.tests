import ./diary
import ./farms { Sketch }
import ./report
import ./sample
import ./screens { down, enter, escape, right }

test "each crop is listed with the dates that it would get" {
  var screen = screens.open()
  shown = screen.press(down + "a")
  expect shown.contains("Beans              Feb-Mar, Oct-Nov  Feb 2027 - Sep 2027 ! too soon")
  expect shown.contains("Kale               May-Jul           May 2027 - Dec 2027    ")
  _ = screen.press(escape)
  expect screen.state.dialog is none and screen.state.farm.value == sample.farm(2027)
}

test "a crop's preview has the dates and the marks that it gets in the lane" (sketch: Sketch) {
  farm = sketch.farm()
  field = diary.of(farm, farm.fields[1])
  steps = field.entries[farm.fields[1].past.size..]
  for position, entry in steps {
    runs =
      preview(farm, 1, position, entry.crop else continue, farm.fields[1].lane.get(position + 1))
    expect runs[0].text.trim() == diary.dates(entry.first, entry.last)
    expect runs[1].text == if entry.is_too_soon { " ! too soon" } else { "" }
    expect runs[2].text == if field.is_at_risk(entry) { " ≈ at risk" } else { "" }
  }
}

test "a cover is listed with the dates that it would get before the next step" {
  var screen = screens.open(farms.covered_sample())
  expect screens.words(screen.press("a")).contains("Cover rye Sep-Nov Sep 2027 - Apr 2028")
  shown = screens.words(screen.press("c" + enter))
  expect shown.contains("1 Cover rye Sep 2027 - Apr 2028")
  expect shown.contains("2 Kale May 2028 - Dec 2028")
  expect shown.contains("Bare in winter: Jan 2029 - Feb 2029 │")

  // In place of the kale, it would come before the fodder beet.
  expect screens.words(screen.press("u" + right + "e"))
    .contains("Cover rye Sep-Nov Sep 2027 - Mar 2028")
}

test "whichever crop is added or swapped in, it gets the dates and marks that were listed" (
  sketch: Sketch,
  slot: farms.Short,
  chosen: farms.Small,
  is_added: Bool,
) {
  var state = App.new(sketch.farm())
  state.select(0, slot - 1)
  purpose: Purpose = if not is_added and lane_edits.target(state) is :step(position) {
    :replace(position)
  } else {
    :add
  }

  crop = copy state.farm.crops[chosen]
  runs = crop_notes(state, purpose, crop, max_windows_width)

  choose(edit state, purpose, crop)
  field = diary.of(state.farm.value, state.farm.fields[0])
  entry = field.entries[state.cursor.slot]
  expect runs[1].text.trim() == diary.dates(entry.first, entry.last)
  expect runs[2].text == if entry.is_too_soon { " ! too soon" } else { "" }
  expect runs[3].text == if field.is_at_risk(entry) { " ≈ at risk" } else { "" }
}

test "a crop can be both too soon and at risk, in the list, the details and the printout" {
  var screen = screens.open()
  listed = screens.words(screen.press(down + down + right + right + "a"))
  expect listed.contains("Wheat Sep-Oct Sep 2028 - Jul 2029 ! too soon ≈ at risk │")
  expect listed.contains("Maize Apr-May Apr 2029 - Sep 2029 │")
  expect listed.contains("Grass ley Mar-Apr, Aug-Sep Sep 2028 - Aug 2029 │")

  expect screens.words(screen.press(enter))
    .contains("3 Wheat Sep 2028 - Jul 2029 64 t ! too soon ≈ at risk │")
  expect screens.words(report.text(screen.state.farm.value))
    .contains("3 Wheat Sep 2028 - Jul 2029 64 t ≈ at risk ! Too soon: 0 months after Wheat")
}

test "the room for both marks comes from the windows' padding before a name" {
  var farm = Plan { ..farms.river_meadows(), years: 2, flood_height: 2 }
  farm.families[0].gap_months = 1
  name = "n".repeat(each(14..=20))
  for i, renamed in [name, "Rye"] {
    farm.replace_crop(i, Crop { ..farm.crops[i], name: renamed })
  }

  var screen = screens.open(farm)
  expect screens.words(screen.press("a"))
    .contains("{name} Jan Jan 2028 - Dec 2028 ! too soon ≈ at risk │")
}

test "a crop goes after the selected step, or first if a past planting is selected" {
  var screen = screens.open()
  _ = screen.press("a" + down + enter + right + "am" + enter)
  expect screen.lane()[..4] == [:sow("Barley"), :sow("Kale"), :sow("Maize"), :sow("Fodder beet")]
  expect lane_edits.target(screen.state) == :step(2)
}

test "a letter goes to the next crop with that initial, and isn't a shortcut" {
  var screen = screens.open()
  _ = screen.press(right + "ebBxq" + enter)
  expect screen.lane().size == 5 and screen.lane()[0] == :sow("Beans")
  expect not screen.session.has_quit()
}

test "it says so if there are no crops to choose from" {
  var screen =
    screens.open(Plan { start: sample.farm(2027).start, fields: [plan.Field.new("Ham", 1, 1)] })
  expect screen.press("a").contains("There are no crops yet.")
}

test "editing a step opens at its crop, so Enter twice changes nothing" {
  var screen = screens.open()
  _ = screen.press(right + enter + enter)
  expect screen.state.dialog is none and not screen.state.can_undo()
}
