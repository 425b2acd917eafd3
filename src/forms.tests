import ./diary
import ./farms { Sketch }
import ./gaps
import ./report
import ./sample
import ./schedule
import ./screens { clear, down, enter, escape, right, set }
import ./season
import ./slot_lines

test "a rest is added, and its length can be changed" {
  var screen = screens.open()
  expect screen.press(down + "r4" + enter).contains("   2  Barley             Mar 2028 - Aug 2028")
  expect screen.press("e" + clear + "3" + enter).contains("Barley             Apr 2027 - Sep 2027")
  expect screen.lane()[..2] == [:rest(3), :sow("Barley")]
}

test "a form that's refused stays open, and can be canceled" {
  var screen = screens.open()
  typed = each("0", "-1", "1201", "1.5", "two", "99999999999999999999")
  expect screen.press("r" + typed + enter).contains("Months: type a whole number from 1 to 1200.")
  _ = screen.press(escape)
  expect screen.state.dialog is none and screen.state.farm.value == sample.farm(2027)
}

test "a past planting is recorded, and the lane is checked against it" {
  var screen = screens.open()
  shown = screen.press("hk" + enter + "Jun 2025" + enter + "2025-12" + enter)
  expect shown.contains("past  Kale               Jun 2025 - Dec 2025")
    and screen.state.cursor.slot == 0
  expect screen.press(right + right).contains("Too soon: 28 months after Kale (Dec 2025)")
}

test "a past planting's dates can be corrected, and the lane follows" {
  var screen = screens.open()
  expect screen.press("e\t" + clear + "Apr 2027" + enter).contains("Kale               May 2027")
  expect screen.state.farm.fields[0].past.size == 1
}

test "a past planting with impossible dates is refused" {
  (sown, harvested, problem) = each(
    ("Mar 2026", "Sep 2026", "Top Field already had Wheat in Sep 2026 - Jul 2027."),
    ("Mar 2025", "Feb 2025", "It can't be harvested before it's sown."),
    ("Mar 2052", "Aug 2052", "has to be sown before the plan starts"),
    ("Mar 25", "Aug 25", "Sown: type a month and a year"),
  )
  var screen = screens.open()
  expect screen.press("h" + enter + sown + enter + harvested + enter).contains(problem)
  expect screen.state.farm.value == sample.farm(2027)
}

test "the need, the flood months and the flood height are each changed, and undone" {
  farm = sample.farm(2027)
  (keys, expected) = each(
    (set(:need, "0"), Plan { ..farm, need: 0 }),
    (set(:need, "10000000"), Plan { ..farm, need: 10_000_000 }),
    (set(:floods_in, "Nov-Feb, Jun"), Plan { ..farm, floods_in: season.of("Jun, Nov-Feb") }),
    (set(:flood_height, "0"), Plan { ..farm, flood_height: 0 }),
    (set(:flood_height, "-1.25"), Plan { ..farm, flood_height: -1.25 }),
    (set(:flood_height, ""), Plan { ..farm, flood_height: none }),
    (set(:flood_height, "  "), Plan { ..farm, flood_height: none }),
  )
  var screen = screens.open()
  _ = screen.press(keys)
  expect screen.state.dialog is none and screen.state.farm.value == expected
  _ = screen.press("s{enter}u")  // Saving the form again isn't another change.
  expect screen.state.farm.value == farm
}

test "a bad need, flood month or flood height is refused, with the reason" {
  (keys, problem) = each(
    (set(:need, "-1"), "Need: type a number from 0 to 10000000"),
    (set(:need, "10000000.01"), "Need: type a number from 0 to 10000000"),
    (set(:need, "1.234"), "to two places at most"),
    (set(:floods_in, "soon"), "Floods in: type months or ranges of them"),
    (set(:flood_height, "10001"), "Flood height: type a number from -10000 to 10000"),
  )
  var screen = screens.open()
  expect screen.press(keys).contains(problem)
  expect screen.state.farm.value == sample.farm(2027) and not screen.state.can_undo()
}

test "the need, the floods and a crop's depth change no dates or planned feed" (
  sketch: Sketch,
  other: Sketch,
  survives: plan.Depth,
) {
  farm = sketch.farm()
  Plan { need, floods_in, flood_height, .. } = other.farm()
  var wanted = Plan { ..farm, need, floods_in, flood_height }
  wanted.crops[0].survives = survives

  var state = App.new(farm)
  submit(edit state, settings(wanted))
  submit(edit state, crop_forms.crop(wanted, 0))
  expect state.farm.value == wanted

  // The printout has every date and total.
  expect without_risk(report.text(wanted)) == without_risk(report.text(farm))
}

fn without_risk(printout: Str) -> Text {
  printout.cut_text("\nFlood risk").0.replace("  ≈ at risk", "")
}

// Returns the past plantings after the one that each of the sample's fields begins with.
fn newly_past(farm: Plan) -> List<Text> {
  farm.fields.flat_map(field => {
    field.past[1..].map(planting => "{field.name}: {planting.crop}, {planting.period()}")
  })
}

test "moving the start on a year keeps what's been grown, and one u takes it all back" {
  var screen = screens.open()
  shown = screens.words(screen.press(set(:start, "Jan 2028")))
  expect shown.contains("▏2028 ▏2029 ▏2030 ▏2031 Field")
  expect shown.contains("Feed ▏403 t ▏332 t ▏236 t ▏93 t ·")
  expect shown.contains("5 crops became past plantings.")
  expect newly_past(screen.state.farm.value) == [
    "Church Piece: Barley, Mar 2027 - Aug 2027",
    "Church Piece: Grass ley, Sep 2027 - Aug 2028",
    "Long Meadow: Maize, Apr 2027 - Sep 2027",
    "Long Meadow: Wheat, Oct 2027 - Aug 2028",
    "River Ham: Grass ley, Apr 2027 - Mar 2028",
  ]

  beans = screens.words(screen.press(down + right.repeat(3)))
  expect beans.contains(" 1 Beans Oct 2028 - May 2029 18 t ! too soon")
  expect beans.contains("Too soon: 24 months after Beans")
  _ = screen.press("u")
  expect screen.state.farm.value == sample.farm(2027)
}

test "a crop that's sown in the month of the new start stays in its lane" {
  var screen = screens.open()
  shown = screens.words(screen.press(set(:start, "Apr 2027")))
  expect shown.contains("1 crop became a past planting.") and shown.contains("Feed ▏284.75 t")
  expect newly_past(screen.state.farm.value) == ["Church Piece: Barley, Mar 2027 - Aug 2027"]
  expect screens.words(screen.press(down + down)).contains(" 1 Maize Apr 2027 - Sep 2027")
}

test "a rest that's under way keeps its remaining months, and the start can't then go back" {
  var screen = screens.open()
  expect screen.press(set(:start, "Nov 2028")).contains("9 crops became past plantings.")
  church_piece = screens.words(screen.press(down + right.repeat(3)))
  expect church_piece.contains("past Beans Oct 2028 - May 2029 18 t │")
  expect not church_piece.contains("Too soon: ")
  long_meadow = screens.words(screen.press(down))
  expect screen.lane()[0] == :rest(4) and long_meadow.contains(" 1 Rest Nov 2028 - Feb 2029")
  expect long_meadow.contains(" 2 Fodder beet Apr 2029 - Oct 2029")

  moved = copy screen.state.farm
  expect screen.press(set(:start, "Jan 2028")).contains("has to be sown before the plan starts")
  expect screen.state.farm == moved and newly_past(moved.value).size == 9
}

test "a move is refused if a crop's dates couldn't be kept" {
  var screen = screens.open(sample.farm(9999))
  expect screen.press(set(:start, "May 9999")).contains("Grass ley on River Ham is due after 9999")
  expect screen.state.farm.value == sample.farm(9999)
  expect screen.press(clear + "Apr 9999" + enter).contains("1 crop became a past planting.")
}

test "a later start waits until the rest of the form is right" {
  var screen = screens.open()
  expect screen.press("s{clear}Jan 2028\t{clear}0{enter}")
    .contains("Years: type a whole number from 1 to 100.")
  expect screen.state.farm.value == sample.farm(2027)

  shown = screens.words(screen.press("{clear}3{enter}"))
  expect shown.contains("5 crops became past plantings.") and shown.contains("Jan 2028 - Dec 2030")
  expect shown.contains("▏2028 ▏2029 ▏2030 ▏Later Field")
  expect shown.contains("Feed ▏403 t ▏332 t ▏236 t ▏93 t ·")
}

type MonthsOn = Int where 0 <= it <= 48

test "however far and often the start moves on, crops keep their dates and their warnings" (
  sketch: Sketch,
  moves: [MonthsOn; 3],
) {
  var state = App.new(sketch.farm())
  for months in moves {
    before = copy state.farm.value
    start = diary.after(before.start, months)
    wanted = Plan { ..before, start, years: 7, winter: before.crops[0].windows }
    state.notice = none
    submit(edit state, settings(wanted))

    moved = state.farm.value
    expect Plan { ..moved, fields: before.fields } == wanted
    var grown = 0
    for i, field in before.fields {
      expected = diary.of(before, field).entries_from(start)
      expect diary.of(moved, moved.fields[i]).entries == expected
      expect moved.fields[i].past.size == expected.count(entry => entry.first < start)
      expect report.heading(moved.fields[i]) == report.heading(field)

      steps = moved.fields[i].lane.size
      expect warnings(moved, i).last_items(steps) == warnings(before, i).last_items(steps)
      grown += moved.fields[i].past.size - field.past.size
    }

    if grown == 0 {
      expect state.notice is none
    } else {
      expect state.notice is some(:done(message)) and message.starts_with("{grown} crop")
    }

    var undone = copy state
    undone.undo()
    expect moved == before or undone.farm.value == before
  }
}

fn warnings(farm: Plan, field: Size) -> List<gaps.Repeat?> {
  slot_lines.all(farm, schedule.timelines(farm)[field]).map(line => line.repeat)
}

test "moving the start earlier changes nothing else, unless a past planting forbids it" (
  sketch: Sketch,
  months: MonthsOn,
) {
  farm = sketch.farm()
  wanted = Plan { ..farm, start: diary.after(farm.start, -months) }
  var state = App.new(farm)
  if farm.fields.any(field => field.past.any(planting => planting.sown >= wanted.start)) {
    expect submit(edit state, settings(wanted)) fails Refusal { .. }
  } else {
    submit(edit state, settings(wanted))
    expect state.farm.value == wanted and state.notice is none
  }
}
