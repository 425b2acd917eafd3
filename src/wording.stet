// Figures and tables that read the same on the screen and on paper.
import ./calendar
import ./feed
import ./outlook { Outlook }
import ./plan { Field, Hundredths, Plan }

pub fn number(value: Hundredths) -> Text { value.text().without_trailing_zeros() }

pub fn measures(field: Field) -> Text { "{number(field.area)} ha, {number(field.height)} m high" }

pub fn risk_settings(farm: Plan) -> List<Text> {
  height = if farm.flood_height is some(metres) { "{number(metres)} m" } else { "none" }
  ["Need: {number(farm.need)} t a year", "Floods in: {farm.floods_in}", "Flood height: {height}"]
}

// Returns a row of titles, and then a row for each year.
pub fn risk_table(farm: Plan, outlooks: [Outlook]) -> List<List<Text>> {
  var rows: List<List<Text>> = [["Year", "Planned", "Worst flood", "Lost", "Left", "Margin"]]
  for each in outlooks {
    (month, lost) = match each.worst {
      some(flood) => (calendar.name(flood.month), feed.amount(each.lost))
      none => ("-", "-")
    }

    margin = if each.margin(farm.need) is some(found) { "{found}" } else { "-" }
    rows.push([
      "{each.year}",
      feed.amount(each.planned),
      month,
      lost,
      feed.amount(each.left()),
      margin,
    ])
  }

  rows
}
