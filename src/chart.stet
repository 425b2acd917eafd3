// The chart of lanes: a row for each field and a column for each month, over the years that fit.
import unicode
import extra/term_ui as ui
import extra/tui { Color, Run, Style }
import ./app { App, nearest }
import ./calendar { Month, Period }
import ./feed { Year }
import ./plan { Crop, Plan }
import ./report
import ./schedule { Timeline }

const label_width = 18

// The rows that the chart needs besides its fields.
pub const frame_rows = 4

const dim = Style { dim: true }
const bare_winter = Style { color: :yellow, bold: true }
const too_soon = Style { color: :red, reverse: true, bold: true }

// Red and yellow are kept for faults.
const family_colors: [u8; 8] = [179, 114, 73, 175, 110, 149, 141, 216]

// The part of the plan that's on the screen. `later` is drawn as the year after the plan's last.
data Window { years: List<Year>, period: Period, month_width: Int }

// The room for text under a year, after the line that parts it from the year before.
fn Window.year_width(self) -> Int { 12 * @month_width - 1 }

pub fn show(edit state: App, timelines: [Timeline], columns: Size, field_rows: Size) {
  farm = state.farm.value
  years = feed.years(farm, timelines)
  window = window_for(farm, years, state.in_view, columns)
  axis(farm, window)

  (first, end) = page(state.field, timelines.size, field_rows)
  for position in first..end {
    selected = if position == state.field { some(state.slot) } else { none }
    row(
      label(timelines[position], selected is not none)
        + lane(farm, timelines[position], window, selected)
    )
  }

  totals = window.years.map(year => total(feed.from_farm(farm, timelines, year), window))
  row([Run { text: fitted(" Feed", label_width) }] + under_years(totals, window))
  legend()

  if ui.is_pressed(:char('[')) { state.in_view = window.period.start - 1 }
  if ui.is_pressed(:char(']')) { state.in_view = window.period.end }
}

// Returns the range of a list to show, so that it has the selected item and fills the room.
pub fn page(selected: Size, size: Size, room: Int) -> (Size, Size) {
  shown = min(max(room, 1), size)
  if shown == 0 { return (0, 0) }
  first = min(selected / shown * shown, size - shown)
  (first, first + shown)
}

fn window_for(farm: Plan, years: [Year], in_view: Month, columns: Size) -> Window {
  room = columns - label_width
  month_width = (room / (12 * years.size)).clamp(1, 4)
  wanted = nearest(calendar.year_of(in_view) - farm.start.year, years.size)
  (first, end) = page(wanted, years.size, room / (12 * month_width))
  start = calendar.january(farm.start.year + first)
  Window {
    years: copy years[first..end],
    period: Period { start, end: start + 12 * (end - first) },
    month_width,
  }
}

fn axis(farm: Plan, window: Window) {
  margin = Run { text: " ".repeat(label_width) }
  row([margin] + under_years(window.years.map(year => "{year}"), window))

  var months: List<Run> = [Run { text: fitted(" Field", label_width - 7) + "Height ", style: dim }]
  for at in window.period.start..window.period.end {
    name = calendar.short_name(calendar.month_of_year(at))
    text = name.first_bytes(if window.month_width > 3 { 3 } else { 1 }).pad_end(window.month_width)
    months.push(Run { text, style: if farm.winter.has(at) { Style { color: :cyan } } else { dim } })
  }

  row(months)
}

// Where room is short, the unit goes before any digit does.
fn total(tonnes: feed.Tonnes, window: Window) -> Text {
  amount = feed.amount(tonnes)
  if amount.size <= window.year_width() { amount } else { amount.trim_suffix(" t") }
}

fn under_years(texts: [Text], window: Window) -> List<Run> {
  texts.flat_map(text => [
    Run { text: "▏", style: dim },
    Run { text: fitted(text, window.year_width()), style: Style { bold: true } },
  ])
}

fn label(timeline: Timeline, is_selected: Bool) -> List<Run> {
  height = " {report.number(timeline.field.height)} ".pad_start(5)
  name = fitted(timeline.field.name, label_width - 1 - height.size)
  [
    Run { text: "{if is_selected { "▸" } else { " " }}{name}", style: Style { bold: is_selected } },
    Run { text: height, style: dim },
  ]
}

fn lane(farm: Plan, timeline: Timeline, window: Window, selected: Size?) -> List<Run> {
  var runs = List<Run>(), at = window.period.start
  while at < window.period.end {
    position = timeline.slots.find_where(slot => slot.period.has(at))
    is_selected = position is not none and position == selected
    if position is some(found) and timeline.slots[found].crop is some(crop) {
      end = min(timeline.slots[found].period.end, window.period.end)
      is_repeat = report.line(farm, timeline, found).repeat is not none
      runs.push(block(farm, crop, (end - at) * window.month_width, is_repeat, is_selected))
      at = end
    } else {
      runs.push(bare_month(farm, at, window.month_width, position is not none, is_selected))
      at += 1
    }
  }

  runs
}

fn block(farm: Plan, crop: Crop, width: Size, is_repeat: Bool, is_selected: Bool) -> Run {
  // The edge parts two blocks of one color, but it's not worth the last letter of a name.
  edge = if is_repeat { "!" } else if unicode.display_width(crop.name) == width { "" } else { "▏" }
  name = "{edge}{crop.name}"
  var style = if is_repeat { too_soon } else { Style { color: color(farm, crop), reverse: true } }
  if is_selected {
    style = Style { ..style, color: :usual, bold: true, underline: true }
  }

  Run { text: unicode.pad_end(unicode.truncate(name, width, ""), width, '─'), style }
}

fn color(farm: Plan, crop: Crop) -> Color {
  family = farm.families.find_where(each => each.name == crop.family)
    else panic("a checked plan has every family it names")
  :numbered(family_colors[family % family_colors.size])
}

fn bare_month(farm: Plan, at: Month, width: Size, is_rest: Bool, is_selected: Bool) -> Run {
  in_plan = farm.period().has(at)
  is_winter = in_plan and farm.winter.has(at)
  mark = if is_winter { "*" } else if is_rest { "z" } else if in_plan { "·" } else { " " }
  style = if is_winter { bare_winter } else { dim }
  Run { text: mark.repeat(width), style: Style { ..style, reverse: is_selected } }
}

fn legend() {
  row([
    Run { text: " ".repeat(label_width) },
    Run { text: "· bare   z rest   ", style: dim },
    Run { text: "*", style: bare_winter },
    Run { text: " bare in winter   ", style: dim },
    Run { text: "!", style: too_soon },
    Run { text: " too soon", style: dim },
  ])
}

fn row(take runs: List<Run>) { ui.styled_text(runs, wraps: false) }

// Pads or shortens the text to exactly this many columns.
pub fn fitted(text: Str, columns: Size) -> Text {
  unicode.pad_end(unicode.truncate(text, columns), columns)
}
