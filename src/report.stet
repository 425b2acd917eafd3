// The plan in words, field by field, for printing.
import unicode
import ./bare_ground
import ./feed
import ./outlook
import ./plan { Field, Plan }
import ./schedule { Timeline }
import ./slot_lines
import ./wording

const page_width = 78

pub fn heading(field: Field) -> Text { "{field.name}: {wording.measures(field)}" }

pub fn text(farm: Plan) -> Text {
  timelines = schedule.timelines(farm)
  years = feed.years(farm, timelines)
  var out = "Crop rotation, {farm.period()}\nWinter is {farm.winter}.\n"
  for timeline in timelines {
    out.add(underlined(heading(timeline.field)) + plantings(farm, timeline))
    out.add(paragraph("Bare", bare_ground.spells(farm, timeline.slots).map(spell => "{spell}")))
    winters = bare_ground.winters(farm, timeline.slots)
    out.add(paragraph("Bare in winter", winters.map(spell => "{spell}")))
    out.add(
      paragraph(
        "Feed",
        years.map(year => "{year}: {feed.amount(feed.from_field(farm, timeline, year))}"),
      )
    )
  }

  totals: List<List<Text>> = years.map(year => {
    ["{year}", feed.amount(feed.from_farm(farm, timelines, year))]
  })

  out.add(underlined("Feed from the whole farm") + unicode.format_table(totals, [:left, :right]))
  if farm.need > 0 or farm.flood_height is not none {
    cells = wording.risk_table(farm, outlook.by_year(farm, timelines))
    out.add(underlined("Flood risk") + wording.risk_settings(farm).join("\n") + "\n\n")
    out.add(unicode.format_table(cells, [:left, :right, :right, :right, :right, :right]))
  }

  out
}

fn underlined(title: Str) -> Text { "\n{title}\n{"=".repeat(unicode.display_width(title))}\n" }

fn plantings(farm: Plan, timeline: Timeline) -> Text {
  lines = slot_lines.all(farm, timeline)
  if lines.is_empty() { return "Nothing is planned.\n\n" }

  cells: List<List<Text>> = lines.map(line => [line.number, line.what, line.dates, line.feed])
  table = unicode.format_table(cells, [:right, :left, :left, :right])
  var out = ""
  for position, row in table.lines() {
    line = lines[position]
    out.add(if line.is_at_risk { "{row}  {slot_lines.risk_mark}\n" } else { "{row}\n" })
    if line.repeat is some(repeat) { out.add("      ! {repeat.warning()}\n") }
    if line.delay is some(delay) { out.add("      ! {delay.warning()}\n") }
  }

  out + "\n"
}

// Lists the items after a label, and breaks lines only between them.
fn paragraph(label: Str, items: [Text]) -> Text {
  margin = 16
  var out = "{label}:".pad_end(margin), column = margin
  if items.is_empty() { out.add("never") }
  for i, item in items {
    if i > 0 {
      fits = column + item.size + 3 <= page_width
      out.add(if fits { ", " } else { ",\n{" ".repeat(margin)}" })
      column = if fits { column + 2 } else { margin }
    }

    out.add(item)
    column += item.size
  }

  out + "\n"
}
