// The plan in words, field by field, for printing.
import unicode
import ./calendar
import ./bare_ground
import ./delays
import ./feed
import ./gaps
import ./outlook { Outlook }
import ./plan { Field, Hundredths, Plan }
import ./risk
import ./schedule { Timeline }

const page_width = 78
pub const risk_mark = "≈ at risk"

// What's said of one slot, on paper and on the screen. Only `feed` may be empty.
pub data Line {
  number: Text,
  what: Text,
  dates: Text,
  feed: Text,
  repeat: gaps.Repeat?,
  is_at_risk: Bool,
}

pub fn line(farm: Plan, timeline: Timeline, position: Size) -> Line {
  require position < timeline.slots.size

  claim is_marked_rightly(result, farm, timeline, position)
  claim result.is_at_risk == risk.could_be_taken(farm, timeline.field, timeline.slots[position])

  slot = timeline.slots[position]
  step = position - timeline.field.past.size
  Line {
    number: if step < 0 { "past" } else { "{step + 1}" },
    what: if slot.crop is some(crop) { crop.name } else { "Rest" },
    dates: "{slot.period}",
    feed: if slot.crop is none { "" } else { feed.amount(feed.harvest(timeline.field, slot)) },
    // It's too late to do anything about a past planting's own gap.
    repeat: if step < 0 { none } else { gaps.repeat_at(farm, timeline.slots, position) },
    is_at_risk: risk.is_at_risk(farm, timeline.field, slot),
  }
}

pub fn lines(farm: Plan, timeline: Timeline) -> List<Line> {
  claim result.size == timeline.slots.size
  claim every position, each in result { is_marked_rightly(each, farm, timeline, position) }
  claim every position, slot in timeline.slots {
    result[position].is_at_risk == risk.could_be_taken(farm, timeline.field, slot)
  }

  List.filled_by(timeline.slots.size, position => line(farm, timeline, position))
}

// A step of the lane is marked exactly when it comes too soon, and a past planting never is.
spec fn is_marked_rightly(shown: Line, farm: Plan, timeline: Timeline, position: Int) -> Bool {
  require 0 <= position < timeline.slots.size

  needs_mark =
    position >= timeline.field.past.size and gaps.is_too_soon(farm, timeline.slots, position)
  match shown.repeat {
    some(repeat) => needs_mark and gaps.explains(repeat, farm, timeline.slots, position)
    none => not needs_mark
  }
}

pub fn number(value: Hundredths) -> Text { value.text().without_trailing_zeros() }

pub fn heading(field: Field) -> Text { "{field.name}: {measures(field)}" }

pub fn measures(field: Field) -> Text { "{number(field.area)} ha, {number(field.height)} m high" }

pub fn text(farm: Plan) -> Text {
  timelines = schedule.timelines(farm)
  years = feed.years(farm, timelines)
  var out = "Crop rotation, {farm.period()}\nWinter is {farm.winter}.\n"
  for timeline in timelines {
    out.add(underlined(heading(timeline.field)) + plantings(farm, timeline))
    out.add(paragraph("Bare", bare_ground.spells(farm, timeline.slots).map(spell => "{spell}")))
    winters = bare_ground.winters(farm, timeline.slots)
    out.add(paragraph("Bare in winter", winters.map(spell => "{spell}")))
    out.add(
      paragraph(
        "Feed",
        years.map(year => "{year}: {feed.amount(feed.from_field(farm, timeline, year))}"),
      )
    )
  }

  totals: List<List<Text>> = years.map(year => {
    ["{year}", feed.amount(feed.from_farm(farm, timelines, year))]
  })

  out.add(underlined("Feed from the whole farm") + unicode.format_table(totals, [:left, :right]))
  if farm.need > 0 or farm.flood_height is not none {
    cells = risk_table(farm, outlook.by_year(farm, timelines))
    out.add(underlined("Flood risk") + risk_settings(farm).join("\n") + "\n\n")
    out.add(unicode.format_table(cells, [:left, :right, :right, :right, :right, :right]))
  }

  out
}

pub fn risk_settings(farm: Plan) -> List<Text> {
  height = if farm.flood_height is some(metres) { "{number(metres)} m" } else { "none" }
  ["Need: {number(farm.need)} t a year", "Floods in: {farm.floods_in}", "Flood height: {height}"]
}

// Returns a row of titles, and then a row for each year.
pub fn risk_table(farm: Plan, outlooks: [Outlook]) -> List<List<Text>> {
  var rows: List<List<Text>> = [["Year", "Planned", "Worst flood", "Lost", "Left", "Margin"]]
  for each in outlooks {
    (month, lost) = match each.worst {
      some(flood) => (calendar.name(flood.month), feed.amount(each.lost))
      none => ("-", "-")
    }

    margin = if each.margin(farm.need) is some(found) { "{found}" } else { "-" }
    rows.push([
      "{each.year}",
      feed.amount(each.planned),
      month,
      lost,
      feed.amount(each.left()),
      margin,
    ])
  }

  rows
}

fn underlined(title: Str) -> Text { "\n{title}\n{"=".repeat(unicode.display_width(title))}\n" }

fn plantings(farm: Plan, timeline: Timeline) -> Text {
  all = lines(farm, timeline)
  if all.is_empty() { return "Nothing is planned.\n\n" }

  cells: List<List<Text>> = all.map(each => [each.number, each.what, each.dates, each.feed])
  table = unicode.format_table(cells, [:right, :left, :left, :right])
  var out = ""
  for position, row in table.lines() {
    out.add(if all[position].is_at_risk { "{row}  {risk_mark}\n" } else { "{row}\n" })
    if all[position].repeat is some(repeat) { out.add("      ! Too soon: {repeat}\n") }
    if delays.delay_at(farm, timeline, position) is some(delay) {
      out.add("      ! Held back: {delay}\n")
    }
  }

  out + "\n"
}

// Lists the items after a label, and breaks lines only between them.
fn paragraph(label: Str, items: [Text]) -> Text {
  margin = 16
  var out = "{label}:".pad_end(margin), column = margin
  if items.is_empty() { out.add("never") }
  for i, item in items {
    if i > 0 {
      fits = column + item.size + 3 <= page_width
      out.add(if fits { ", " } else { ",\n{" ".repeat(margin)}" })
      column = if fits { column + 2 } else { margin }
    }

    out.add(item)
    column += item.size
  }

  out + "\n"
}
