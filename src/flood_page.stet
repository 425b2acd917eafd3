// The page for trying a flood: the fields from highest to lowest, with the water's level among
// them.
import unicode
import extra/term_ui as ui
import extra/tui { Style }
import ./calendar
import ./feed { Tonnes, Year }
import ./flood { Flood }
import ./layout { Names }
import ./outlook
import ./plan { Plan }
import ./schedule { Timeline }
import ./styles
import ./wording

// At 80 columns, the table of totals has room for its labels, a new plan's four years and "Later".
const label_width = 10
const min_year_width = 13

// The columns of a field's row. A longer figure takes its room from the names.
const level_width = "-12.34 m".size
const due_width = ", due Mar 2027".size
const outcome_width = " 100 t survives".size

// Most names fit in these, so the figures seldom shift from one month to the next.
const usual_field_width = 19
const usual_crop_width = 14

// What the widest figures leave for both names at 80 columns.
const min_names_width = 24

// A column of the table of totals.
data Total { year: Year, planned: Tonnes, lost: Tonnes }

fn Total.left(self) -> Tonnes { @planned - @lost }

// Returns the trial as the keys leave it. The plan is only lent, so this page can't change it.
pub fn show(farm: Plan, trial: Flood) -> Flood {
  timelines = schedule.timelines(farm)
  totals = yearly_totals(farm, timelines, trial)
  lost = totals.sum(total => total.lost)

  ui.column(height: :fill, gap: 1, padding: (1, 1), () => {
    ui.label(
      "A flood to {wording.number(trial.height)} m in {calendar.name(trial.month)} would take "
        + "{if lost == 0 { "no feed" } else { "{feed.amount(lost)} of feed" }}.",
      style: Style { bold: true },
    )
    fields_by_height(timelines, trial)
    ui.with_size(height: :fixed(4), (columns, _rows) => {
      totals_table(totals, calendar.year_of(trial.month) - farm.start.year, columns)
    })
  })

  ui.label("←→ month  ↑↓ height  + - by a metre  PgUp PgDn scroll", style: styles.dim)
  if ui.is_pressed(:left) { return trial.moved(farm, months: -1) }
  if ui.is_pressed(:right) { return trial.moved(farm, months: 1) }
  if ui.is_pressed(:up) { return trial.moved(farm, metres: 0.1) }
  if ui.is_pressed(:down) { return trial.moved(farm, metres: -0.1) }
  if ui.is_pressed(:char('+')) { return trial.moved(farm, metres: 1) }
  if ui.is_pressed(:char('-')) { return trial.moved(farm, metres: -1) }
  trial
}

// Going through every slot once for each year would make the keys lag on a large farm.
fn yearly_totals(farm: Plan, timelines: [Timeline], trial: Flood) -> List<Total> {
  outlooks = outlook.by_year(farm, timelines)
  standing = timelines.map(timeline => Timeline {
    field: timeline.field,
    slots: timeline.slots.filter(slot => slot.period.has(trial.month)),
  })

  feed.years(farm, timelines).map(year => Total {
    year,
    planned: match year {
      :year(number) => outlooks[number - farm.start.year].planned
      :later => feed.from_farm(farm, timelines, year)
    },
    lost: trial.farm_loss(farm, standing, year),
  })
}

fn fields_by_height(timelines: [Timeline], trial: Flood) {
  var order = List.filled_by(timelines.size, i => i)
  order.sort_by(i => -timelines[i].field.height.units)
  dry = timelines.count(timeline => not trial.reaches(timeline.field))
  rows = order.map(i => field_row(timelines[i], trial))

  ui.with_size((columns, _rows) => {
    // The list keeps a column for its scroll bar.
    (field_width, crop_width) = name_widths(rows, columns - 1)
    ui.scroll_list("fields", rows.size + 1, takes_focus: false, position => {
      if position == dry {
        // The water is as wide as a field's row, which has one more space after its level.
        before = "≈".repeat(field_width)
        after = "≈".repeat(1 + crop_width + due_width + outcome_width)
        ui.label("{before} {level(trial.height)} {after}", style: styles.water)
      } else {
        row = rows[if position < dry { position } else { position - 1 }]
        ui.label(row.text(field_width, crop_width), style: row.style)
      }
    })
  })

  // On a farm with many fields, follow the water. The timer starts again when its name changes.
  if ui.after("level {dry}", 0s) { ui.scroll_to("fields", max(dry - 2, 0)) }
}

fn level(height: plan.Metres) -> Text { "{wording.number(height)} m".pad_start(level_width) }

data FieldRow {
  field: Text,
  level: Text,
  crop: Text = "Bare",
  due: Text = "",
  outcome: Text = "",
  style: Style = styles.dim,
}

fn field_row(timeline: Timeline, trial: Flood) -> FieldRow {
  field = timeline.field
  standing = timeline.slots.first_where(slot => slot.period.has(trial.month))
  var row = FieldRow { field: field.name, level: level(field.height) }
  if standing is some(slot) and slot.crop is some(crop) {
    is_lost = trial.drowns(field, slot)
    fate = if is_lost { "lost" } else if trial.reaches(field) { "survives" } else { "safe" }
    row.crop = crop.name
    row.due = ", due {calendar.name(slot.period.last())}"
    row.outcome = "{feed.amount(feed.harvest(field, slot))} {fate}"
    row.style = if is_lost { styles.alert } else { Style {} }
  }

  row
}

fn FieldRow.text(self, field_width: Size, crop_width: Size) -> Text {
  due = @due.pad_end(due_width)
  growing = unicode.pad_end(unicode.truncate(@crop, crop_width) + due, crop_width + due.size)
  "{layout.fitted(@field, field_width)} {@level}  {growing}"
    + " {@outcome}".pad_start(outcome_width)
}

// Returns the widths for the fields' names and the crops'.
fn name_widths(rows: [FieldRow], columns: Int) -> (Size, Size) {
  layout.share(
    max(columns - layout.widest(rows.map(row => row.text(0, 0))), min_names_width),
    Names { longest: layout.widest(rows.map(row => row.field)), usual: usual_field_width },
    Names { longest: layout.widest(rows.map(row => row.crop)), usual: usual_crop_width },
  )
}

fn totals_table(totals: [Total], flood_column: Int, columns: Size) {
  amounts = totals.flat_map(total => [total.planned, total.lost, total.left()])
  widest = amounts.map(tonnes => feed.amount(tonnes).size).max() else 0
  width = max(widest + 1, min_year_width)
  shown = most_telling(totals, flood_column, max((columns - label_width) / width, 1))

  lost = shown.map(total => if total.lost == 0 { "-" } else { feed.amount(total.lost) })
  totals_row("Feed", shown.map(total => "{total.year}"), width, styles.dim)
  totals_row("Planned", shown.map(total => feed.amount(total.planned)), width, Style {})
  totals_row("Lost", lost, width, styles.alert)
  totals_row("Left", shown.map(total => feed.amount(total.left())), width, Style { bold: true })
}

// If some years must go, those with a loss stay, and then the nearest from the flood's year on.
fn most_telling(totals: [Total], flood_column: Int, room: Size) -> List<Total> {
  var kept = List.filled_by(totals.size, i => i)
  kept.sort_by(i => (totals[i].lost == 0, i < flood_column, (i - flood_column).abs()))
  kept.truncate(room)
  kept.sorted().map(i => totals[i])
}

fn totals_row(title: Str, cells: [Text], width: Size, style: Style) {
  padded = cells.map(cell => cell.pad_start(width))
  ui.label(title.pad_end(label_width) + padded.join(""), style: style)
}
