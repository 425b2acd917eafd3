import ./diary { Diary }
import ./farms { Sketch }
import ./sample
import ./screens

test "the plan prints field by field, and then the totals" {
  var farm = Plan { ..sample.farm(2027), years: 2, need: 0, flood_height: none }
  farm.fields = [farm.fields[1], Field.new("Salt Marsh", 2.25, -0.5)]
  farm.fields[0].lane = [:sow("Barley"), :rest(2), :sow("Beans"), :sow("Wheat")]
  expect text(farm) == """
    Crop rotation, Jan 2027 - Dec 2028
    Winter is Nov-Feb.

    Church Piece: 4.5 ha, 9 m high
    ==============================
    past  Beans   Feb 2026 - Sep 2026     18 t
       1  Barley  Mar 2027 - Aug 2027  24.75 t
       2  Rest    Sep 2027 - Oct 2027
       3  Beans   Nov 2027 - Jun 2028     18 t
          ! Too soon: 13 months after Beans (Sep 2026); the gap for Legumes is 36
       4  Wheat   Sep 2028 - Jul 2029     36 t

    Bare:           Jan 2027 - Feb 2027, Sep 2027 - Oct 2027, Jul 2028 - Aug 2028
    Bare in winter: Jan 2027 - Feb 2027
    Feed:           2027: 24.75 t, 2028: 18 t, Later: 36 t

    Salt Marsh: 2.25 ha, -0.5 m high
    ================================
    Nothing is planned.

    Bare:           Jan 2027 - Dec 2028
    Bare in winter: Jan 2027 - Feb 2027, Nov 2027 - Feb 2028, Nov 2028 - Dec 2028
    Feed:           2027: 0 t, 2028: 0 t, Later: 0 t

    Feed from the whole farm
    ========================
    2027   24.75 t
    2028      18 t
    Later     36 t

    """
}

test "the sample's printout ends with its flood risk" {
  expect text(sample.farm(2027)).ends_with("""
    Later      93 t

    Flood risk
    ==========
    Need: 250 t a year
    Floods in: Oct-Mar
    Flood height: 4 m

    Year   Planned  Worst flood   Lost      Left         Margin
    2027  284.75 t            -      -  284.75 t  34.75 t spare
    2028     403 t     Oct 2027   64 t     339 t     89 t spare
    2029     332 t     Oct 2029  218 t     114 t    136 t short
    2030     236 t     Mar 2030   55 t     181 t     69 t short

    """)
}

test "the flood risk is printed if there's a need or a flood height, even one of 0 m" {
  farm = Plan { ..sample.farm(2027), need: 0, flood_height: none }
  expect text(farm).bytes == farms.printout_before_risk
  expect text(Plan { ..farm, need: 0.01 }).contains("Flood risk")
  expect text(Plan { ..farm, flood_height: 0 }).contains("Flood risk")
}

test "a past planting isn't blamed for its own gap" {
  var farm = sample.farm(2027)
  (sown, harvested) = (farms.date("Oct 2026"), farms.date("Dec 2026"))
  _ = farm.fields[1].add_past(plan.Past { crop: "Beans", sown, harvested })
  expect slot_lines.at(farm, schedule.timelines(farm)[1], 1).repeat is none
}

test "long lists are broken to fit the page" (sketch: Sketch) {
  for row in text(sketch.farm()).lines() { expect row.size <= 80 }
}

test "the printout says what the diary does" (sketch: Sketch) {
  farm = sketch.farm_with_covers(each(0..3))
  (diaries, columns) = (diary.of_farm(farm), diary.columns(farm))

  // What a warning goes on to say is proved, so only its place is compared.
  rows = text(farm).lines().map(row => if row.contains("! Too soon: ") { "!" } else { row })
  printed = screens.words(rows.join(" ").replace("=", ""))
  sections = diaries.map(field => expected_section(field, columns))
  totals = columns.map(column => "{column} {feed.amount(diaries.sum(field => field.feed(column)))}")
  expect printed.ends_with(
    "{sections.join(" ")} Feed from the whole farm {totals.join(" ")}{expected_risk(farm)}"
  )
}

fn expected_risk(farm: Plan) -> Text {
  if farm.need == 0 and farm.flood_height is none { return "" }
  height = farm.flood_height.map(metres => "{wording.number(metres)} m") else "none"
  " Flood risk Need: {wording.number(farm.need)} t a year Floods in: {farm.floods_in} "
    + "Flood height: {height} {diary.risk_table(farm)}"
}

fn expected_section(field: Diary, columns: [Text]) -> Text {
  var words: List<Text> = [heading(field.field)]
  if field.entries.is_empty() { words.push("Nothing is planned.") }
  for i, entry in field.entries {
    words.push(if i < field.field.past.size { "past" } else { "{i - field.field.past.size + 1}" })
    words.push("{entry.crop?.name else "Rest"} {diary.dates(entry.first, entry.last)}")
    if entry.crop is not none { words.push(feed.amount(field.harvest(entry))) }
    if field.is_at_risk(entry) { words.push("≈ at risk") }
    if entry.is_too_soon { words.push("!") }
    if field.held_back(i) is some(warning) { words.push("! {warning}") }
  }

  for (label, months) in [
    ("Bare", field.bare_months()),
    ("Bare in winter", field.bare_winter_months()),
  ] {
    words.push("{label}: {if months.is_empty() { "never" } else { diary.runs(months) }}")
  }

  amounts = columns.map(column => "{column}: {feed.amount(field.feed(column))}")
  "{words.join(" ")} Feed: {amounts.join(", ")}"
}
