// The chart of lanes: a row for each field and a column for each month, over the years that fit.
import unicode
import extra/term_ui as ui
import extra/tui { Color, Run, Style }
import ./app { App }
import ./calendar { Month, Period }
import ./feed { Year }
import ./layout
import ./plan { Crop, Field, Plan }
import ./schedule { Timeline }
import ./selection { nearest }
import ./slot_lines
import ./styles
import ./wording

// This leaves room for a new plan's four years and "Later", at 80 columns.
const min_label_width = 18

const min_height_width = " 1.8 ".size
const height_title = "Height "

// The rows that the chart needs besides its fields.
pub const frame_rows = 4

const bare_winter = Style { color: :yellow, bold: true }
const too_soon = Style { color: :red, reverse: true, bold: true }

// Red and yellow are kept for faults.
const family_colors: [u8; 8] = [179, 114, 73, 175, 110, 149, 141, 216]

// The part of the plan that's on the screen. `later` is drawn as the year after the plan's last.
data Window {
  years: List<Year>,
  totals: List<Text>,
  period: Period,
  label_width: Size,
  month_width: Int,
}

// The room for text under a year, after the line that parts it from the year before.
fn Window.year_width(self) -> Int { 12 * @month_width - 1 }

pub fn show(edit state: App, timelines: [Timeline], columns: Size, field_rows: Size) {
  farm = state.farm.value
  window = window_for(farm, timelines, state.in_view, columns)
  axis(farm, window)

  (first, end) = layout.visible_range(state.cursor.field, timelines.size, field_rows)
  for position in first..end {
    selected = if position == state.cursor.field { some(state.cursor.slot) } else { none }
    row(
      label(timelines[position].field, window.label_width, selected is not none)
        + lane(farm, timelines[position], window, selected)
    )
  }

  totals = window.totals.map(amount => total(amount, window))
  row([Run { text: layout.fitted(" Feed", window.label_width) }] + under_years(totals, window))
  legend(window.label_width, columns)

  if ui.is_pressed(:char('[')) { state.in_view = window.period.start - 1 }
  if ui.is_pressed(:char(']')) { state.in_view = window.period.end }
}

// The years and their totals get their room first, then the fields' names, and then wider months.
fn window_for(farm: Plan, timelines: [Timeline], in_view: Month, columns: Size) -> Window {
  all_years = feed.years(farm, timelines)
  wanted = nearest(calendar.year_of(in_view) - farm.start.year, all_years.size)
  (first, end) = layout.visible_range(wanted, all_years.size, (columns - min_label_width) / 12)
  years = copy all_years[first..end]
  totals = years.map(year => feed.amount(feed.from_farm(farm, timelines, year)))

  months = 12 * years.size
  digits = layout.widest(totals.map(amount => without_unit(amount)))
  least_month_width = min((digits + 1).ceil_div(12), max((columns - min_label_width) / months, 1))
  longest = layout.widest(farm.fields.map(field => " {field.name}{height(field)}"))
  label_width = layout.name_width(longest, min_label_width, columns - months * least_month_width)

  start = calendar.january(farm.start.year + first)
  Window {
    years,
    totals,
    period: Period { start, end: start + months },
    label_width,
    month_width: ((columns - label_width) / months).clamp(1, 4),
  }
}

fn axis(farm: Plan, window: Window) {
  margin = Run { text: " ".repeat(window.label_width) }
  row([margin] + under_years(window.years.map(year => "{year}"), window))

  titles = layout.fitted(" Field", window.label_width - height_title.size) + height_title
  var months: List<Run> = [Run { text: titles, style: styles.dim }]
  for at in window.period.start..window.period.end {
    name = calendar.short_name(calendar.month_of_year(at))
    text = name.first_bytes(if window.month_width > 3 { 3 } else { 1 }).pad_end(window.month_width)
    months.push(Run {
      text,
      style: if farm.winter.has(at) { Style { color: :cyan } } else { styles.dim },
    })
  }

  row(months)
}

// Where room is short, the unit goes before any digit does.
fn total(amount: Text, window: Window) -> Text {
  if amount.size <= window.year_width() { amount } else { without_unit(amount) }
}

fn without_unit(amount: Str) -> Text { amount.trim_suffix(" t") }

fn under_years(texts: [Text], window: Window) -> List<Run> {
  texts.flat_map(text => [
    Run { text: "▏", style: styles.dim },
    Run { text: layout.fitted(text, window.year_width()), style: Style { bold: true } },
  ])
}

fn height(field: Field) -> Text {
  " {wording.number(field.height)} ".pad_start(min_height_width)
}

fn label(field: Field, width: Size, is_selected: Bool) -> List<Run> {
  name = layout.fitted(field.name, width - 1 - height(field).size)
  [
    Run { text: "{if is_selected { "▸" } else { " " }}{name}", style: Style { bold: is_selected } },
    Run { text: height(field), style: styles.dim },
  ]
}

fn lane(farm: Plan, timeline: Timeline, window: Window, selected: Size?) -> List<Run> {
  var runs = List<Run>(), at = window.period.start
  while at < window.period.end {
    position = timeline.slots.find_where(slot => slot.period.has(at))
    is_selected = position is not none and position == selected
    if position is some(found) and timeline.slots[found].crop is some(crop) {
      end = min(timeline.slots[found].period.end, window.period.end)
      is_repeat = slot_lines.marked_repeat(farm, timeline, found) is not none
      runs.push(block(farm, crop, (end - at) * window.month_width, is_repeat, is_selected))
      at = end
    } else {
      runs.push(bare_month(farm, at, window.month_width, position is not none, is_selected))
      at += 1
    }
  }

  runs
}

fn block(farm: Plan, crop: Crop, width: Size, is_repeat: Bool, is_selected: Bool) -> Run {
  // The edge parts two blocks of one color, but it's not worth the last letter of a name.
  edge = if is_repeat { "!" } else if unicode.display_width(crop.name) == width { "" } else { "▏" }
  name = "{edge}{crop.name}"
  var style = if is_repeat { too_soon } else { Style { color: color(farm, crop), reverse: true } }
  if is_selected {
    style = Style { ..style, color: :usual, bold: true, underline: true }
  }

  Run { text: unicode.pad_end(unicode.truncate(name, width, ""), width, '─'), style }
}

fn color(farm: Plan, crop: Crop) -> Color {
  family = farm.families.find_where(each => each.name == crop.family)
    else panic("a checked plan has every family it names")
  :numbered(family_colors[family % family_colors.size])
}

fn bare_month(farm: Plan, at: Month, width: Size, is_rest: Bool, is_selected: Bool) -> Run {
  in_plan = farm.period().has(at)
  is_winter = in_plan and farm.winter.has(at)
  mark = if is_winter { "*" } else if is_rest { "z" } else if in_plan { "·" } else { " " }
  style = if is_winter { bare_winter } else { styles.dim }
  Run { text: mark.repeat(width), style: Style { ..style, reverse: is_selected } }
}

// It begins under the lanes, unless that would push its end off the screen.
fn legend(label_width: Size, columns: Size) {
  marks: List<Run> = [
    Run { text: "· bare   z rest   ", style: styles.dim },
    Run { text: "*", style: bare_winter },
    Run { text: " bare in winter   ", style: styles.dim },
    Run { text: "!", style: too_soon },
    Run { text: " too soon", style: styles.dim },
  ]

  spare = max(columns - layout.width_of(marks), 0)
  row([Run { text: " ".repeat(min(label_width, spare)) }] + marks)
}

fn row(take runs: List<Run>) { ui.styled_text(runs, wraps: false) }
