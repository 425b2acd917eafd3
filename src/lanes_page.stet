// The main page: the chart, and under it the selected field's plantings with their dates.
import unicode
import extra/term_ui as ui
import extra/tui { Run, Style }
import ./app { App }
import ./bare_ground
import ./calendar
import ./chart
import ./delays { Delay }
import ./forms
import ./gaps { Repeat }
import ./lane_edits
import ./layout { Names }
import ./picker
import ./plan { Plan }
import ./sample
import ./schedule { Timeline }
import ./selection { Cursor }
import ./slot_lines { Line }
import ./styles
import ./wording

const number_width = "past".size
const feed_width = "12345.67 t".size  // A longer harvest takes its room from the names.

// However narrow the screen, this much is kept of a name in the title or in "Too soon".
const min_name_width = 18

// What a full chart leaves of 24 rows, beside one step, a crop that's held back and the bare
// winters.
const crowded_repeat_rows = 4

pub fn show(edit state: App) {
  if state.farm.fields.is_empty() { return welcome(edit state) }

  ui.with_size((columns, rows) => {
    farm = copy state.farm
    timelines = schedule.timelines(farm.value)

    // The chart gets up to half of the rows, and the details get the rest.
    chart.show(edit state, timelines, columns, max(rows / 2 - chart.frame_rows, 1))
    details(farm.value, timelines[state.cursor.field], state.cursor, columns)
  })

  ui.label("↑↓ field  ←→ step  < > reorder  [ ] other years", style: styles.dim)
  if ui.is_pressed(:up) { move_cursor(edit state, fields: -1) }
  if ui.is_pressed(:down) { move_cursor(edit state, fields: 1) }
  if ui.is_pressed(:left) { move_cursor(edit state, slots: -1) }
  if ui.is_pressed(:right) { move_cursor(edit state, slots: 1) }
  if ui.is_pressed(:char('a'), help: "crop") { picker.open(edit state, :add) }
  if ui.is_pressed(:char('r'), help: "rest") { state.dialog = :form(forms.rest(none, none)) }
  if ui.is_pressed(:char('h'), help: "past") { picker.open(edit state, :past) }
  if ui.is_pressed(:char('e'), help: "edit") or ui.is_pressed(:enter) { edit_selected(edit state) }
  if ui.is_pressed(:char('<')) { state.attempt(app => lane_edits.move_step(edit app, -1)) }
  if ui.is_pressed(:char('>')) { state.attempt(app => lane_edits.move_step(edit app, 1)) }
  if ui.is_pressed(:char('x'), help: "remove") {
    state.attempt(app => lane_edits.remove_slot(edit app))
  }
}

fn move_cursor(edit state: App, fields: Int = 0, slots: Int = 0) {
  state.select(state.cursor.field + fields, state.cursor.slot + slots)
}

fn welcome(edit state: App) {
  // The sample replaces the whole plan, and has plantings in the year before it starts.
  offers_sample = state.farm.families.is_empty() and state.farm.start.year > 0
  ui.column(height: :fill, gap: 1, padding: (4, 2), () => {
    ui.label("There are no fields yet.", style: Style { bold: true })
    ui.text(
      "Press 2 to enter your fields, and 3 for your crops and their sowing windows. Then press "
        + "1 to come back here, and put crops and rests in order on each field."
    )
    if offers_sample { ui.text("Or press t to try a sample farm.") }
  })

  if offers_sample and ui.is_pressed(:char('t'), help: "try a sample") {
    state.attempt(app => app.change(farm => farm = sample.farm(farm.start.year)))
  }
}

fn edit_selected(edit state: App) {
  field = copy state.farm.fields[state.cursor.field]
  match lane_edits.target(state) {
    :nothing => {}
    :past(position) => {
      planting = field.past[position]
      state.dialog = :form(forms.past(planting.crop, position, planting))
    }
    :step(position) => match field.lane[position] {
      :sow(name) => picker.open(edit state, :replace(position), name)
      :rest(months) => state.dialog = :form(forms.rest(position, months))
    }
  }
}

fn details(farm: Plan, timeline: Timeline, cursor: Cursor, columns: Size) {
  selected = cursor.slot
  about = ": {wording.measures(timeline.field)} ({cursor.field + 1} of {farm.fields.size})"
  room = columns - 4  // There's a border and a space at each end.
  title = unicode.truncate(timeline.field.name, max(room - about.size, min_name_width)) + about
  ui.panel(title, height: :fill, padding: (1, 0), () => {
    ui.with_size((inner_columns, rows) => {
      if timeline.slots.is_empty() { ui.label("Nothing is planned. Press a to add a crop.") }
      (first, end) = layout.visible_range(selected, timeline.slots.size, rows)
      lines = List.filled_by(end - first, i => slot_lines.at(farm, timeline, first + i))
      slot_rows(lines, selected - first, inner_columns)
    })

    line = if selected < timeline.slots.size {
      some(slot_lines.at(farm, timeline, selected))
    } else {
      none
    }

    delay = line?.delay else slot_lines.first_held_back(farm, timeline)?.delay
    if line?.repeat is some(repeat) { too_soon(repeat, room, is_crowded: delay is not none) }
    if delay is some(found) { held_back(found, room) }
    bare_winters(farm, timeline)
  })
}

fn too_soon(repeat: Repeat, columns: Int, is_crowded: Bool) {
  var text = repeat.warning()
  if is_crowded and tui.wrap([Run { text }], max(columns, 1)).size > crowded_repeat_rows {
    name_width = max(columns / 2, min_name_width)
    text = repeat.warning_with_names(
      unicode.truncate(repeat.earlier.name, name_width),
      unicode.truncate(repeat.earlier.family, name_width),
    )
  }

  ui.text(text, style: styles.alert)
}

// This keeps to one row, so the names share what the dates leave.
fn held_back(delay: Delay, columns: Int) {
  room = max(columns - delay.warning_with_names("", "").size, 2)  // at least a "…" for each
  (crop_width, _) = layout.share(
    room,
    Names { longest: unicode.display_width(delay.crop) },
    Names { longest: unicode.display_width(delay.cover) },
  )

  // A name that's cut at a wide letter may leave a column over, and the cover gets that too.
  crop = unicode.truncate(delay.crop, crop_width)
  cover = unicode.truncate(delay.cover, room - unicode.display_width(crop))
  ui.label(delay.warning_with_names(crop, cover), style: styles.alert)
}

fn slot_rows(lines: [Line], selected: Int, columns: Size) {
  taken = lines.map(line => layout.width_of(slot_row(line, 0, false))).max() else 0
  longest = layout.widest(lines.map(line => line.what))
  name_width = layout.crop_width(longest, columns - taken)
  for i, line in lines {
    ui.styled_text(slot_row(line, name_width, i == selected), wraps: false)
  }
}

fn slot_row(line: Line, name_width: Size, is_selected: Bool) -> List<Run> {
  text = "{line.number.pad_start(number_width)}  {layout.fitted(line.what, name_width)}"
    + " {line.dates.pad_end(layout.dates_width)} {unicode.pad_start(line.feed, feed_width)} "
  [Run { text, style: Style { reverse: is_selected } }]
    + styles.warning_marks(line.repeat is not none, line.is_at_risk)
}

fn bare_winters(farm: Plan, timeline: Timeline) {
  spells = bare_ground.winters(farm, timeline.slots)
  if spells.is_empty() {
    last = calendar.name(farm.period().last())
    return ui.label("Covered in winter up to {last}", style: Style { color: :green })
  }

  listed = spells.map(spell => "{spell}").join(", ")
  ui.column(height: :at_most(2), () => {
    ui.text("Bare in winter: {listed}", style: Style { color: :yellow })
  })
}
