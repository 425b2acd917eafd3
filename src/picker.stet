// The dialog for choosing a crop. Beside each one, it shows the dates that the crop would get.
import unicode
import extra/term_ui as ui
import extra/tui { Run }
import ./app { App, Pick, Purpose }
import ./forms
import ./gaps
import ./lane_edits
import ./layout
import ./plan { Crop, Plan, Step }
import ./risk
import ./schedule
import ./styles

// This holds two sowing windows, such as "Mar-Apr, Aug-Sep", and the "…" for any more.
const max_windows_width = 17

// What's left for a name at 80 columns, beside the widest windows and both warnings.
const crowded_name_width = 15

// The dialog's borders and padding, and the list's scroll bar.
const frame_width = 5

// The list opens at the `current` crop, or else at its top.
pub fn open(edit state: App, purpose: Purpose, current: Str = "") {
  if state.farm.crops.is_empty() {
    state.notice = :problem("There are no crops yet. Add yours on the Crops page.")
  } else {
    selected = state.farm.crops.find_where(crop => crop.name == current) else 0
    state.dialog = :pick(Pick { purpose, selected })
  }
}

pub fn show(edit state: App, pick: Pick) {
  farm = copy state.farm
  field = farm.fields[state.cursor.field].name
  title = if pick.purpose is :past { "Past planting on {field}" } else { "Crop for {field}" }
  longest = layout.widest(farm.crops.map(crop => "{crop.name}"))
  windows_width = width_for_windows(farm.value, longest)
  notes = farm.crops.map(crop => crop_notes(state, pick.purpose, crop, windows_width))
  notes_width = notes.map(runs => layout.width_of(runs)).max() else 0
  content_width = max(1 + longest + notes_width, unicode.display_width(title))
  width = max(content_width + frame_width, layout.dialog_width)
  ui.dialog("pick", title, width: :fixed(width), () => {
    var selected = ui.list("crops", farm.crops.size, pick.selected, height: :at_most(12), i => {
      // The screen may be too narrow for the width that the dialog asked for.
      ui.with_size(height: :fixed(1), (columns, _rows) => {
        name_width = layout.crop_width(longest, columns - 1 - notes_width)
        name = Run { text: " {layout.fitted(farm.crops[i].name, name_width)}" }
        ui.styled_text([name] + notes[i], wraps: false)
      })
    })

    ui.on_event(event => {
      :key(:char(letter), :plain) = event else return false
      selected = next_with_initial(farm.value, selected, letter)
      true
    })

    state.dialog = :pick(Pick { ..pick, selected })
    if ui.is_pressed(:enter, help: "choose") {
      state.dialog = none
      state.attempt(app => choose(edit app, pick.purpose, farm.crops[selected]))
    }

    if ui.is_pressed(:escape, help: "cancel") { state.dialog = none }
  })
}

fn choose(edit state: App, purpose: Purpose, crop: Crop) {
  match purpose {
    :add => lane_edits.add_step(edit state, :sow(crop.name))
    :replace(position) => lane_edits.replace_step(edit state, position, :sow(crop.name))
    :past => state.dialog = :form(forms.past(crop.name, none, none))
  }
}

// Long names get the room that the sowing windows don't need.
fn width_for_windows(farm: Plan, longest_name: Size) -> Size {
  name_room = if farm.flood_height is none { layout.usual_crop_width } else { crowded_name_width }
  if longest_name <= name_room { return max_windows_width }
  min(layout.widest(farm.crops.map(crop => "{crop.windows}")), max_windows_width)
}

// Returns what the list says after a crop's name.
fn crop_notes(state: App, purpose: Purpose, crop: Crop, windows_width: Size) -> List<Run> {
  windows = layout.fitted("{crop.windows}", windows_width)
  runs: List<Run> = [Run { text: " {windows} ", style: styles.dim }]

  (position, following) = match purpose {
    :add => (lane_edits.insertion_point(state), lane_edits.insertion_point(state))
    :replace(step) => (step, step + 1)
    :past => return runs
  }

  next = state.farm.fields[state.cursor.field].lane.get(following)
  runs + preview(state.farm.value, state.cursor.field, position, crop, next)
}

// A step's dates depend only on the steps before it and the next, so the others are left out.
fn preview(farm: Plan, field: Size, position: Size, crop: Crop, next: Step?) -> List<Run> {
  var trial = copy farm.fields[field]
  trial.lane.truncate(position)
  trial.lane.push(:sow(crop.name))
  if next is some(step) { trial.lane.push(step) }
  slots = schedule.fit(farm, trial)
  at = trial.past.size + position
  is_too_soon = gaps.repeat_at(farm, slots, at) is not none
  [Run { text: "{slots[at].period}".pad_end(layout.dates_width) }]
    + styles.warning_marks(is_too_soon, risk.is_at_risk(farm, trial, slots[at]))
}

// Returns the next crop whose name begins with the letter, going round from the selected one.
fn next_with_initial(farm: Plan, selected: Size, letter: Char) -> Size {
  for offset in 1..=farm.crops.size {
    position = (selected + offset) % farm.crops.size
    if unicode.lower(farm.crops[position].name).starts_with(unicode.lower("{letter}")) {
      return position
    }
  }

  selected
}
