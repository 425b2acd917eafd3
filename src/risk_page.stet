// The page that shows whether the stock is fed in each year, after that year's worst flood.
import extra/term_ui as ui
import extra/tui { Style }
import ./feed
import ./layout { Names }
import ./outlook { Loss, Outlook }
import ./plan { Plan }
import ./schedule
import ./selection
import ./styles
import ./wording

// Returns the chosen year's position and its outlook. The plan is only lent, so it can't change.
pub fn show(farm: Plan, selected: Size) -> (Size, Outlook) {
  timelines = schedule.timelines(farm)
  outlooks = outlook.by_year(farm, timelines)
  var chosen = selection.nearest(selected, outlooks.size)

  // These come first, or the list of years would take them.
  if ui.is_pressed(:page_up) { scroll_crops(outlooks[chosen].year, pages: -1) }
  if ui.is_pressed(:page_down) { scroll_crops(outlooks[chosen].year, pages: 1) }

  ui.column(height: :fill, gap: 1, padding: (1, 1), () => {
    ui.column(() => {
      ui.text(wording.risk_settings(farm).join("   "), style: Style { bold: true })
      if farm.flood_height is none { ui.label("Press s to set a flood height.") }
    })

    ui.with_size((columns, rows) => {
      chosen = years(farm, outlooks, chosen, columns, rows / 2)
      crops_lost(outlooks[chosen].year, outlooks[chosen].losses(farm, timelines))
    })
  })

  ui.label("↑↓ year  PgUp PgDn scroll the crops", style: styles.dim)
  (chosen, outlooks[chosen])
}

// Shows the table, and returns the selected row.
fn years(farm: Plan, outlooks: [Outlook], selected: Size, columns: Size, max_rows: Size) -> Size {
  // The list keeps a column for its scroll bar.
  rows = lay_out(wording.risk_table(farm, outlooks), columns - 1)
  for line in rows[0] { ui.label(line, style: styles.dim) }
  ui.list("years", outlooks.size, selected, takes_focus: false, height: :at_most(max_rows), i => {
    is_short = outlooks[i].margin(farm.need) is some(:short(_))
    for line in rows[i + 1] {
      ui.label(line, style: if is_short { styles.alert } else { Style {} })
    }
  })
}

// Returns the lines of each row. So that no figure is cut, Left and Margin may go on a second.
fn lay_out(rows: [List<Text>], room: Int) -> List<List<Text>> {
  widths = List.filled_by(rows[0].size, i => layout.widest(rows.map(row => row[i])))
  spare = (room - widths.sum()) / (widths.size - 1)
  gap = " ".repeat(spare.clamp(1, 4))
  rows.map(row => {
    cells = List.filled_by(row.size, i => row[i].pad_start(widths[i]))
    if spare > 0 { return [cells.join(gap)] }
    [cells[..4].join(gap), cells[4..].join(gap).pad_start(max(room, 0))]
  })
}

fn crops_lost(year: Int, losses: [Loss]) {
  amounts = losses.map(loss => feed.amount(loss.tonnes))
  amount_width = layout.widest(amounts)
  fields = Names { longest: layout.widest(losses.map(loss => loss.field)) }
  crops = Names { longest: layout.widest(losses.map(loss => loss.crop)) }
  ui.panel("Lost from {year}", height: :fill, padding: (1, 0), () => {
    if losses.is_empty() { return ui.label("Nothing is lost.") }

    ui.with_size((columns, _rows) => {
      // The names share what's left by the amounts, two gaps of two columns and a scroll bar.
      room = max(columns - amount_width - 5, 0)
      (field_width, crop_width) = layout.share(room, fields, crops)
      ui.scroll_list(list_name(year), losses.size, takes_focus: false, i => {
        ui.label(
          "{layout.fitted(losses[i].field, field_width)}  {layout.fitted(losses[i].crop, crop_width)}"
            + "  {amounts[i].pad_start(amount_width)}"
        )
      })
    })
  })
}

// Each year has a list of its own, so that it opens at its top.
fn list_name(year: Int) -> Text { "lost from {year}" }

fn scroll_crops(year: Int, pages: Int) {
  (first, end) = ui.visible_items(list_name(year))
  ui.scroll_by(list_name(year), pages * (end - first))
}
