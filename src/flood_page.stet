// The page for trying a flood: the fields from highest to lowest, with the water's level among
// them.
import unicode
import extra/term_ui as ui
import extra/tui { Style }
import ./calendar
import ./chart
import ./feed { Tonnes, Year }
import ./flood { Flood }
import ./plan { Plan }
import ./report
import ./schedule { Timeline }

const water = Style { color: :cyan, bold: true }
const loss = Style { color: :red, bold: true }
const label_width = 10
const year_width = 13

// Returns the trial as the keys leave it. The plan is only lent, so this page can't change it.
pub fn show(farm: Plan, trial: Flood) -> Flood {
  timelines = schedule.timelines(farm)
  years = feed.years(farm, timelines)
  lost = years.map(year => trial.farm_loss(farm, timelines, year))

  ui.column(height: :fill, gap: 1, padding: (1, 1), () => {
    ui.label(
      "A flood to {report.number(trial.height)} m in {calendar.name(trial.month)} would take "
        + "{if lost.sum() == 0 { "no feed" } else { "{feed.amount(lost.sum())} of feed" }}.",
      style: Style { bold: true },
    )
    fields_by_height(timelines, trial)
    ui.with_size(height: :fixed(4), (columns, _rows) => {
      // Losses fall in the flood's year or after it, so the columns begin there if some must go.
      shown = min(max((columns - label_width) / year_width, 1), years.size)
      first = min(calendar.year_of(trial.month) - farm.start.year, years.size - shown)
      totals(farm, timelines, years[first..first + shown], lost[first..first + shown])
    })
  })

  ui.label("←→ month  ↑↓ height  + - by a metre  PgUp PgDn scroll", style: Style { dim: true })
  if ui.is_pressed(:left) { return trial.moved(farm, months: -1) }
  if ui.is_pressed(:right) { return trial.moved(farm, months: 1) }
  if ui.is_pressed(:up) { return trial.moved(farm, metres: 0.1) }
  if ui.is_pressed(:down) { return trial.moved(farm, metres: -0.1) }
  if ui.is_pressed(:char('+')) { return trial.moved(farm, metres: 1) }
  if ui.is_pressed(:char('-')) { return trial.moved(farm, metres: -1) }
  trial
}

fn fields_by_height(timelines: [Timeline], trial: Flood) {
  var order = List.filled_by(timelines.size, i => i)
  order.sort_by(i => -timelines[i].field.height.units)
  dry = timelines.count(timeline => not trial.covers(timeline.field))

  ui.scroll_list("fields", order.size + 1, takes_focus: false, row => {
    if row == dry {
      ui.label("{"≈".repeat(20)} {level(trial.height)} {"≈".repeat(44)}", style: water)
    } else {
      field_row(timelines[order[if row < dry { row } else { row - 1 }]], trial)
    }
  })

  // On a farm with many fields, follow the water. The timer starts again when its name changes.
  if ui.after("level {dry}", 0s) { ui.scroll_to("fields", max(dry - 2, 0)) }
}

fn level(height: plan.Metres) -> Text { "{report.number(height)} m".pad_start(8) }

fn field_row(timeline: Timeline, trial: Flood) {
  field = timeline.field
  standing = timeline.slots.first_where(slot => slot.period.has(trial.month))
  var growing = "Bare", outcome = "", style = Style { dim: true }
  if standing is some(slot) and slot.crop is some(crop) {
    growing = "{unicode.truncate(crop.name, 14)}, due {calendar.name(slot.period.last())}"
    is_lost = trial.drowns(field, slot)
    outcome = "{feed.amount(feed.harvest(field, slot))} {if is_lost { "lost" } else { "safe" }}"
    style = if is_lost { loss } else { Style {} }
  }

  ui.label(
    "{chart.fitted(field.name, 20)} {level(field.height)}  {chart.fitted(growing, 28)}"
      + " {outcome}".pad_start(15),
    style: style,
  )
}

fn totals(farm: Plan, timelines: [Timeline], years: [Year], lost: [Tonnes]) {
  planned = years.map(year => feed.from_farm(farm, timelines, year))
  left = List.filled_by(years.size, i => planned[i] - lost[i])
  totals_row("Feed", years.map(year => "{year}"), Style { dim: true })
  totals_row("Planned", planned.map(tonnes => feed.amount(tonnes)), Style {})
  totals_row("Lost", lost.map(tonnes => if tonnes == 0 { "-" } else { feed.amount(tonnes) }), loss)
  totals_row("Left", left.map(tonnes => feed.amount(tonnes)), Style { bold: true })
}

fn totals_row(title: Str, cells: [Text], style: Style) {
  padded = cells.map(cell => " {cell}".pad_start(year_width))
  ui.label(title.pad_end(label_width) + padded.join(""), style: style)
}
