import ./crop_forms
import ./diary
import ./farms { Sketch }
import ./forms
import ./gaps
import ./report
import ./sample
import ./schedule
import ./screens { clear, down, enter, right, set }
import ./season
import ./slot_lines

test "the settings move the plan's start, its end and the winter" {
  var screen = screens.open()
  shown = screen.press("s" + clear + "Sep 2027\t" + clear + "2\t" + clear + "Dec" + enter)
  expect shown.contains("Sep 2027 - Dec 2028") and shown.contains("Bare in winter: Dec 2027 ")
}

test "the need, the flood months and the flood height are each changed, and undone" {
  farm = sample.farm(2027)
  (keys, expected) = each(
    (set(:need, "0"), Plan { ..farm, need: 0 }),
    (set(:need, "10000000"), Plan { ..farm, need: 10_000_000 }),
    (set(:floods_in, "Nov-Feb, Jun"), Plan { ..farm, floods_in: season.of("Jun, Nov-Feb") }),
    (set(:flood_height, "0"), Plan { ..farm, flood_height: 0 }),
    (set(:flood_height, "-1.25"), Plan { ..farm, flood_height: -1.25 }),
    (set(:flood_height, ""), Plan { ..farm, flood_height: none }),
    (set(:flood_height, "  "), Plan { ..farm, flood_height: none }),
  )
  var screen = screens.open()
  _ = screen.press(keys)
  expect screen.state.dialog is none and screen.state.farm.value == expected
  _ = screen.press("s{enter}u")  // Saving the form again isn't another change.
  expect screen.state.farm.value == farm
}

test "a bad need, flood month or flood height is refused, with the reason" {
  (keys, problem) = each(
    (set(:need, "-1"), "Need: type a number from 0 to 10000000"),
    (set(:need, "10000000.01"), "Need: type a number from 0 to 10000000"),
    (set(:need, "1.234"), "to two places at most"),
    (set(:floods_in, "soon"), "Floods in: type months or ranges of them"),
    (set(:flood_height, "10001"), "Flood height: type a number from -10000 to 10000"),
  )
  var screen = screens.open()
  expect screen.press(keys).contains(problem)
  expect screen.state.farm.value == sample.farm(2027) and not screen.state.can_undo()
}

test "the need, the floods and a crop's depth change no dates or planned feed" (
  sketch: Sketch,
  other: Sketch,
  survives: plan.Depth,
) {
  farm = sketch.farm()
  Plan { need, floods_in, flood_height, .. } = other.farm()
  var wanted = Plan { ..farm, need, floods_in, flood_height }
  wanted.crops[0].survives = survives

  var state = App.new(farm)
  forms.submit(edit state, of(wanted))
  forms.submit(edit state, crop_forms.crop(wanted, 0))
  expect state.farm.value == wanted

  // The printout has every date and total.
  expect without_risk(report.text(wanted)) == without_risk(report.text(farm))
}

fn without_risk(printout: Str) -> Text {
  printout.cut_text("\nFlood risk").0.replace("  ≈ at risk", "")
}

// Returns the past plantings after the one that each of the sample's fields begins with.
fn newly_past(farm: Plan) -> List<Text> {
  farm.fields.flat_map(field => {
    field.past[1..].map(planting => "{field.name}: {planting.crop}, {planting.period()}")
  })
}

test "moving the start on a year keeps what's been grown, and one u takes it all back" {
  var screen = screens.open()
  shown = screens.words(screen.press(set(:start, "Jan 2028")))
  expect shown.contains("▏2028 ▏2029 ▏2030 ▏2031 Field")
  expect shown.contains("Feed ▏403 t ▏332 t ▏236 t ▏93 t ·")
  expect shown.contains("5 crops became past plantings.")
  expect newly_past(screen.state.farm.value) == [
    "Church Piece: Barley, Mar 2027 - Aug 2027",
    "Church Piece: Grass ley, Sep 2027 - Aug 2028",
    "Long Meadow: Maize, Apr 2027 - Sep 2027",
    "Long Meadow: Wheat, Oct 2027 - Aug 2028",
    "River Ham: Grass ley, Apr 2027 - Mar 2028",
  ]

  beans = screens.words(screen.press(down + right.repeat(3)))
  expect beans.contains(" 1 Beans Oct 2028 - May 2029 18 t ! too soon")
  expect beans.contains("Too soon: 24 months after Beans")
  _ = screen.press("u")
  expect screen.state.farm.value == sample.farm(2027)
}

test "a crop that's sown in the month of the new start stays in its lane" {
  var screen = screens.open()
  shown = screens.words(screen.press(set(:start, "Apr 2027")))
  expect shown.contains("1 crop became a past planting.") and shown.contains("Feed ▏284.75 t")
  expect newly_past(screen.state.farm.value) == ["Church Piece: Barley, Mar 2027 - Aug 2027"]
  expect screens.words(screen.press(down + down)).contains(" 1 Maize Apr 2027 - Sep 2027")
}

test "a rest that's under way keeps its remaining months, and the start can't then go back" {
  var screen = screens.open()
  expect screen.press(set(:start, "Nov 2028")).contains("9 crops became past plantings.")
  church_piece = screens.words(screen.press(down + right.repeat(3)))
  expect church_piece.contains("past Beans Oct 2028 - May 2029 18 t │")
  expect not church_piece.contains("Too soon: ")
  long_meadow = screens.words(screen.press(down))
  expect screen.lane()[0] == :rest(4) and long_meadow.contains(" 1 Rest Nov 2028 - Feb 2029")
  expect long_meadow.contains(" 2 Fodder beet Apr 2029 - Oct 2029")

  moved = copy screen.state.farm
  expect screen.press(set(:start, "Jan 2028")).contains("has to be sown before the plan starts")
  expect screen.state.farm == moved and newly_past(moved.value).size == 9
}

test "a move is refused if a crop's dates couldn't be kept" {
  var screen = screens.open(sample.farm(9999))
  expect screen.press(set(:start, "May 9999")).contains("Grass ley on River Ham is due after 9999")
  expect screen.state.farm.value == sample.farm(9999)
  expect screen.press(clear + "Apr 9999" + enter).contains("1 crop became a past planting.")
}

test "a later start waits until the rest of the form is right" {
  var screen = screens.open()
  expect screen.press("s{clear}Jan 2028\t{clear}0{enter}")
    .contains("Years: type a whole number from 1 to 100.")
  expect screen.state.farm.value == sample.farm(2027)

  shown = screens.words(screen.press("{clear}3{enter}"))
  expect shown.contains("5 crops became past plantings.") and shown.contains("Jan 2028 - Dec 2030")
  expect shown.contains("▏2028 ▏2029 ▏2030 ▏Later Field")
  expect shown.contains("Feed ▏403 t ▏332 t ▏236 t ▏93 t ·")
}

type MonthsOn = Int where 0 <= it <= 48

test "however far and often the start moves on, crops keep their dates and their warnings" (
  sketch: Sketch,
  moves: [MonthsOn; 3],
) {
  var state = App.new(sketch.farm())
  for months in moves {
    before = copy state.farm.value
    start = diary.after(before.start, months)
    wanted = Plan { ..before, start, years: 7, winter: before.crops[0].windows }
    state.notice = none
    forms.submit(edit state, of(wanted))

    moved = state.farm.value
    expect Plan { ..moved, fields: before.fields } == wanted
    var grown = 0
    for i, field in before.fields {
      expected = diary.of(before, field).entries_from(start)
      expect diary.of(moved, moved.fields[i]).entries == expected
      expect moved.fields[i].past.size == expected.count(entry => entry.first < start)
      expect report.heading(moved.fields[i]) == report.heading(field)

      steps = moved.fields[i].lane.size
      expect warnings(moved, i).last_items(steps) == warnings(before, i).last_items(steps)
      grown += moved.fields[i].past.size - field.past.size
    }

    if grown == 0 {
      expect state.notice is none
    } else {
      expect state.notice is some(:done(message)) and message.starts_with("{grown} crop")
    }

    var undone = copy state
    undone.undo()
    expect moved == before or undone.farm.value == before
  }
}

fn warnings(farm: Plan, field: Size) -> List<gaps.Repeat?> {
  slot_lines.all(farm, schedule.timelines(farm)[field]).map(line => line.repeat)
}

test "moving the start earlier changes nothing else, unless a past planting forbids it" (
  sketch: Sketch,
  months: MonthsOn,
) {
  farm = sketch.farm()
  wanted = Plan { ..farm, start: diary.after(farm.start, -months) }
  var state = App.new(farm)
  if farm.fields.any(field => field.past.any(planting => planting.sown >= wanted.start)) {
    expect forms.submit(edit state, of(wanted)) fails plan.Refusal { .. }
  } else {
    forms.submit(edit state, of(wanted))
    expect state.farm.value == wanted and state.notice is none
  }
}
