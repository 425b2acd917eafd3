// The page that shows whether the stock is fed in each year, after that year's worst flood.
import extra/term_ui as ui
import extra/tui { Style }
import ./app
import ./chart
import ./outlook { Outlook }
import ./plan { Plan }
import ./report
import ./schedule

const dim = Style { dim: true }
const shortage = Style { color: :red, bold: true }

// Returns the chosen year's position and its outlook. The plan is only lent, so it can't change.
pub fn show(farm: Plan, selected: Size) -> (Size, Outlook) {
  timelines = schedule.timelines(farm)
  outlooks = outlook.by_year(farm, timelines)
  var chosen = app.nearest(selected, outlooks.size)
  ui.column(height: :fill, gap: 1, padding: (1, 1), () => {
    ui.column(() => {
      ui.text(report.risk_settings(farm).join("   "), style: Style { bold: true })
      if farm.flood_height is none { ui.label("Press s to set a flood height.") }
    })

    ui.with_size((columns, rows) => { chosen = years(farm, outlooks, chosen, columns, rows / 2) })
  })

  ui.label("↑↓ year", style: dim)
  (chosen, outlooks[chosen])
}

// Shows the table, and returns the selected row.
fn years(farm: Plan, outlooks: [Outlook], selected: Size, columns: Size, max_rows: Size) -> Size {
  // The list keeps a column for its scroll bar.
  rows = lay_out(report.risk_table(farm, outlooks), columns - 1)
  for line in rows[0] { ui.label(line, style: dim) }
  ui.list("years", outlooks.size, selected, takes_focus: false, height: :at_most(max_rows), i => {
    is_short = outlooks[i].margin(farm.need) is some(:short(_))
    for line in rows[i + 1] {
      ui.label(line, style: if is_short { shortage } else { Style {} })
    }
  })
}

// Returns the lines of each row. So that no figure is cut, Left and Margin may go on a second.
fn lay_out(rows: [List<Text>], room: Int) -> List<List<Text>> {
  widths = List.filled_by(rows[0].size, i => chart.widest(rows.map(row => row[i])))
  spare = (room - widths.sum()) / (widths.size - 1)
  gap = " ".repeat(spare.clamp(1, 4))
  rows.map(row => {
    cells = List.filled_by(row.size, i => row[i].pad_start(widths[i]))
    if spare > 0 { return [cells.join(gap)] }
    [cells[..4].join(gap), cells[4..].join(gap).pad_start(max(room, 0))]
  })
}
