// The planner's forms: what each starts with, and what it changes.
import ./app { App }
import ./calendar
import ./form { Form, Input }
import ./plan { Length, Name, Past, Refusal, max_months }

pub fn rest(position: Size?, months: Length?) -> Form {
  value = if months is some(length) { "{length}" } else { "" }
  Form {
    subject: :rest(position),
    title: "Rest",
    inputs: [Input { label: "Months", value, hint: "how long the ground is left bare" }],
  }
}

pub fn past(crop: Name, position: Size?, planting: Past?) -> Form {
  (sown, harvested) = if planting?.period() is some(period) {
    (calendar.name(period.start), calendar.name(period.last()))
  } else {
    ("", "")
  }

  Form {
    subject: :past(crop, position),
    title: "Past planting of {crop}",
    inputs: [
      Input { label: "Sown", value: sown, hint: "such as Oct 2025" },
      Input { label: "Harvested", value: harvested, hint: "or when it's due" },
    ],
  }
}

// Makes the change that the form describes, or fails and changes nothing.
pub fn submit(edit state: App, filled: Form) {
  inputs = filled.inputs
  match filled.subject {
    :rest(position) => {
      step = plan.Step.rest(inputs[0].whole_number(1, max_months))
      if position is some(at) { state.replace_step(at, step) } else { state.add_step(step) }
    }
    :past(crop, position) => state.put_past(position, read_past(crop, inputs))
  }
}

fn read_past(crop: Name, inputs: [Input]) -> Past {
  (sown, harvested) = (inputs[0].date(), inputs[1].date())
  if harvested < sown {
    fail Refusal { message: "It can't be harvested before it's sown." }
  }

  Past { crop, sown, harvested }
}
