// The forms for a rest, a past planting, a field and a trial flood. `submit` takes any form,
// including those of crop_forms.stet and settings_form.stet.
import ./app { App }
import ./calendar
import ./crop_forms
import ./flood { Flood }
import ./form { Form, Input, number_or_blank }
import ./lane_edits
import ./plan { Field, Length, Name, Past, Plan, Refusal, max_months }
import ./settings_form

pub fn rest(position: Size?, months: Length?) -> Form {
  value = if months is some(length) { "{length}" } else { "" }
  Form {
    subject: :rest(position),
    title: "Rest",
    inputs: [Input { label: :months, value, hint: "how long the ground is left bare" }],
  }
}

fn submit_rest(edit state: App, position: Size?, filled: Form) {
  step = plan.Step.rest(filled.input(:months).whole_number(1, max_months))
  if position is some(at) {
    lane_edits.replace_step(edit state, at, step)
  } else {
    lane_edits.add_step(edit state, step)
  }
}

pub fn past(crop: Name, position: Size?, planting: Past?) -> Form {
  (sown, harvested) = if planting?.period() is some(period) {
    (calendar.name(period.start), calendar.name(period.last()))
  } else {
    ("", "")
  }

  Form {
    subject: :past(crop, position),
    title: "Past planting of {crop}",
    inputs: [
      Input { label: :sown, value: sown, hint: "such as Oct 2025" },
      Input { label: :harvested, value: harvested, hint: "or when it's due" },
    ],
  }
}

fn read_past(crop: Name, filled: Form) -> Past {
  (sown, harvested) = (filled.input(:sown).date(), filled.input(:harvested).date())
  if harvested < sown {
    fail Refusal { message: "It can't be harvested before it's sown." }
  }

  Past { crop, sown, harvested }
}

pub fn field(farm: Plan, position: Size?) -> Form {
  known = position.map(at => copy farm.fields[at])
  Form {
    subject: :field(position),
    title: "Field",
    inputs: [
      Input { label: :name, value: known?.name else "", hint: "" },
      Input { label: :area, value: number_or_blank(known?.area), hint: "hectares" },
      Input {
        label: :height,
        value: number_or_blank(known?.height),
        hint: "metres, at its lowest part",
      },
    ],
  }
}

fn submit_field(edit state: App, position: Size?, filled: Form) {
  name = filled.input(:name).name()
  area = filled.input(:area).number(0.01, plan.max_hectares)
  height = filled.input(:height).number(-plan.max_metres, plan.max_metres)
  if position is some(at) {
    state.change(farm => {
      edit changed = farm.fields[at]
      (changed.name, changed.area, changed.height) = (name, area, height)
    })
  } else {
    state.change_and_select((farm, cursor) => {
      farm.fields.push(Field.new(name, area, height))
      (cursor.field, cursor.slot) = (farm.fields.size - 1, 0)
    })
  }
}

pub fn trial(current: Flood) -> Form {
  Form {
    subject: :flood,
    title: "Trial flood",
    inputs: [
      Input { label: :month, value: calendar.name(current.month), hint: "" },
      Input { label: :height, value: number_or_blank(current.height), hint: "metres" },
    ],
  }
}

fn read_trial(farm: Plan, filled: Form) -> Flood {
  month = calendar.month(filled.input(:month).date())
  if not farm.period().has(month) {
    fail Refusal { message: "Choose a month in the plan, {farm.period()}." }
  }

  Flood { month, height: filled.input(:height).number(-plan.max_metres, plan.max_metres) }
}

// Makes the change that the form describes, or fails and changes nothing.
pub fn submit(edit state: App, filled: Form) {
  claim if fails { identical(state, old state) }
  claim if filled.subject is :flood { state.farm == (old state).farm }

  match filled.subject {
    :rest(position) => submit_rest(edit state, position, filled)
    :past(crop, position) => lane_edits.put_past(edit state, position, read_past(crop, filled))
    :field(position) => submit_field(edit state, position, filled)
    :crop(position) => crop_forms.submit_crop(edit state, position, filled)
    :family(position) => crop_forms.submit_family(edit state, position, filled)
    :crop_and_family(waiting, position) =>
      crop_forms.submit_crop_and_family(edit state, position, waiting, filled)
    :flood => state.trial = read_trial(state.farm.value, filled)
    :settings => settings_form.submit(edit state, filled)
  }
}
