// The dialog for choosing a crop. Beside each one, it shows the dates that the crop would get.
import unicode
import extra/term_ui as ui
import extra/tui { Run, Style }
import ./app { App, Pick, Purpose }
import ./chart
import ./forms
import ./gaps
import ./plan { Crop, Plan }
import ./schedule

// The list opens at the `current` crop, or else at its top.
pub fn open(edit state: App, purpose: Purpose, current: Str = "") {
  if state.farm.crops.is_empty() {
    state.notice = :problem("There are no crops yet. Add yours on the Crops page.")
  } else {
    selected = state.farm.crops.find_where(crop => crop.name == current) else 0
    state.dialog = :pick(Pick { purpose, selected })
  }
}

pub fn show(edit state: App, pick: Pick) {
  farm = copy state.farm
  field = farm.fields[state.field].name
  title = if pick.purpose is :past { "Past planting on {field}" } else { "Crop for {field}" }
  ui.dialog("pick", title, width: :fixed(76), () => {
    var selected = ui.list("crops", farm.crops.size, pick.selected, height: :at_most(12), i => {
      crop_row(state, pick.purpose, farm.crops[i])
    })

    ui.on_event(event => {
      :key(:char(letter), :plain) = event else return false
      selected = next_with_initial(farm.value, selected, letter)
      true
    })

    state.dialog = :pick(Pick { ..pick, selected })
    if ui.is_pressed(:enter, help: "choose") {
      state.dialog = none
      state.attempt(app => choose(edit app, pick.purpose, farm.crops[selected]))
    }

    if ui.is_pressed(:escape, help: "cancel") { state.dialog = none }
  })
}

fn choose(edit state: App, purpose: Purpose, crop: Crop) {
  match purpose {
    :add => state.add_step(:sow(crop.name))
    :replace(position) => state.replace_step(position, :sow(crop.name))
    :past => state.dialog = :form(forms.past(crop.name, none, none))
  }
}

fn crop_row(state: App, purpose: Purpose, crop: Crop) {
  var runs: List<Run> = [
    Run { text: " {chart.fitted(crop.name, 18)} " },
    Run { text: "{chart.fitted("{crop.windows}", 17)} ", style: Style { dim: true } },
  ]

  position = match purpose {
    :add => state.insertion_point()
    :replace(step) => step
    :past => return ui.styled_text(runs, wraps: false)
  }

  ui.styled_text(runs + preview(state.farm.value, state.field, position, crop), wraps: false)
}

// A step's dates depend only on the steps before it, so the rest of the lane is left out.
fn preview(farm: Plan, field: Size, position: Size, crop: Crop) -> List<Run> {
  var trial = copy farm.fields[field]
  trial.lane.truncate(position)
  trial.lane.push(:sow(crop.name))
  slots = schedule.fit(farm, trial)
  last = slots.size - 1
  warning = if gaps.repeat_at(farm, slots, last) is none { "" } else { " ! too soon" }
  [
    Run { text: "{slots[last].period}".pad_end(19) },
    Run { text: warning, style: Style { color: :red, bold: true } },
  ]
}

// Returns the next crop whose name begins with the letter, going round from the selected one.
fn next_with_initial(farm: Plan, selected: Size, letter: Char) -> Size {
  for offset in 1..=farm.crops.size {
    position = (selected + offset) % farm.crops.size
    if unicode.lower(farm.crops[position].name).starts_with(unicode.lower("{letter}")) {
      return position
    }
  }

  selected
}
