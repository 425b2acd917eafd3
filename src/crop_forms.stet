// The forms for a crop and for a family.
import unicode
import ./app { App }
import ./form { Form, Input, Label, Subject, number_or_blank }
import ./plan { Crop, Family, Plan, max_months }

pub fn crop(farm: Plan, position: Size?) -> Form {
  known = position.map(at => copy farm.crops[at])
  (windows, months) = if known is some(it) { ("{it.windows}", "{it.months}") } else { ("", "") }
  Form {
    subject: :crop(position),
    title: "Crop",
    inputs: [
      Input { label: :name, value: known?.name else "", hint: "" },
      Input { label: :family, value: known?.family else "", hint: "one of yours, or a new one" },
      Input { label: :sown_in, value: windows, hint: "such as Mar-Apr, Sep" },
      Input { label: :months, value: months, hint: "counting sowing and harvest" },
      Input {
        label: :feed,
        value: number_or_blank(known?.feed),
        hint: "tonnes a hectare, or 0 for none",
      },
      Input {
        label: :survives,
        value: number_or_blank(known?.survives else 0),
        hint: "metres of water",
      },
      Input {
        label: :cover,
        value: if known?.is_cover else false { "yes" } else { "no" },
        hint: "yes to stay until the next crop",
        is_optional: true,  // so that a blank is submitted, and refused with the reason
      },
    ],
  }
}

// If the family doesn't exist yet, its form opens to ask for the gap, and the crop waits for that.
pub fn submit_crop(edit state: App, position: Size?, filled: Form) {
  (name, typed_family) = (filled.input(:name).name(), filled.input(:family).name())
  key = unicode.name_key(typed_family)
  known = state.farm.families.filter(each => unicode.name_key(each.name) == key)
  entered = Crop {
    name,
    family: known.first()?.name else typed_family,
    windows: filled.input(:sown_in).season(),
    months: filled.input(:months).whole_number(1, max_months),
    feed: filled.input(:feed).number(0, plan.max_yield),
    survives: filled.input(:survives).number(0, plan.max_metres),
    is_cover: filled.input(:cover).yes_or_no(),
  }

  if not known.is_empty() { return save_crop(edit state, position, entered, none) }

  // Anything that's wrong with the crop has to be refused now, while it can be corrected.
  var proposed = copy state.farm.value
  put_crop(edit proposed, position, entered, Family { name: typed_family, gap_months: 0 })
  proposed.check()

  state.dialog =
    :form(family_form(:crop_and_family(entered, position), typed_family, "", opens_at: :gap))
}

// The family's name may have been corrected in its own form.
pub fn submit_crop_and_family(edit state: App, position: Size?, waiting: Crop, filled: Form) {
  added = read_family(filled)
  save_crop(edit state, position, Crop { ..waiting, family: added.name }, added)
}

fn save_crop(edit state: App, position: Size?, entered: Crop, new_family: Family?) {
  state.change_and_select((farm, cursor) => {
    put_crop(edit farm, position, entered, new_family)
    cursor.crop = position else (farm.crops.size - 1)
    if new_family is not none { cursor.family = farm.families.size - 1 }
  })
}

fn put_crop(edit farm: Plan, position: Size?, entered: Crop, new_family: Family?) {
  if new_family is some(added) { farm.families.push(added) }
  if position is some(at) { farm.replace_crop(at, entered) } else { farm.crops.push(entered) }
}

pub fn family(farm: Plan, position: Size?) -> Form {
  at = position else return family_form(:family(none), "", "")
  family_form(:family(at), farm.families[at].name, "{farm.families[at].gap_months}")
}

fn family_form(subject: Subject, name: Str, gap: Str, opens_at: Label = :name) -> Form {
  Form {
    subject,
    title: "Family",
    inputs: [
      Input { label: :name, value: name, hint: "" },
      Input { label: :gap, value: gap, hint: "months from harvest to next sowing" },
    ],
    opens_at,
  }
}

fn read_family(filled: Form) -> Family {
  Family {
    name: filled.input(:name).name(),
    gap_months: filled.input(:gap).whole_number(0, max_months),
  }
}

pub fn submit_family(edit state: App, position: Size?, filled: Form) {
  entered = read_family(filled)
  state.change_and_select((farm, cursor) => {
    if position is some(at) {
      farm.replace_family(at, entered)
    } else {
      farm.families.push(entered)
    }

    cursor.family = position else (farm.families.size - 1)
  })
}
