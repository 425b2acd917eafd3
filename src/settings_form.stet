// The form for the plan's start, years, winter, need and floods.
import ./app { App }
import ./calendar
import ./form { Form, Input, number_or_blank }
import ./plan { Plan }
import ./plan_start

pub fn of(farm: Plan) -> Form {
  start = calendar.name(farm.period().start)
  Form {
    subject: :settings,
    title: "Settings",
    inputs: [
      Input { label: :start, value: start, hint: "the month when every lane begins" },
      Input { label: :years, value: "{farm.years}", hint: "calendar years, with the first" },
      Input { label: :winter, value: "{farm.winter}", hint: "when the ground should be covered" },
      Input {
        label: :need,
        value: number_or_blank(farm.need),
        hint: "tonnes of feed a calendar year",
      },
      Input { label: :floods_in, value: "{farm.floods_in}", hint: "the months when floods come" },
      Input {
        label: :flood_height,
        value: number_or_blank(farm.flood_height),
        hint: "metres, or blank for none",
        is_optional: true,
      },
    ],
  }
}

pub fn submit(edit state: App, filled: Form) {
  before = plan_start.planting_count(state.farm.value)
  state.change(farm => {
    plan_start.move(edit farm, filled.input(:start).date())
    farm.years = filled.input(:years).whole_number(1, plan.max_years)
    farm.winter = filled.input(:winter).season()
    farm.need = filled.input(:need).number(0, plan.max_need)
    farm.floods_in = filled.input(:floods_in).season()
    farm.flood_height =
      filled.input(:flood_height).optional_number(-plan.max_metres, plan.max_metres)
  })

  grown = plan_start.planting_count(state.farm.value) - before
  if grown > 0 {
    summary = grown.with_noun("crop became a past planting", "crops became past plantings")
    state.notice = :done("{summary}. Press u to undo.")
  }
}
