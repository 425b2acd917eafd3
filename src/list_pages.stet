// The pages that list the farm's fields, crops and families, for adding, editing and removing them.
import extra/term_ui as ui
import extra/term_ui { TableColumn }
import ./app { App }
import ./bare_ground
import ./crop_forms
import ./forms
import ./plan { Plan }
import ./schedule { Timeline }
import ./slot_lines
import ./styles
import ./wording

type Request = add | change | remove

// Returns what the user has asked for, if anything.
fn request(has_items: Bool) -> Request? {
  if ui.is_pressed(:char('a'), help: "add") { return :add }
  if not has_items { return none }
  if ui.is_pressed(:char('e'), help: "edit") or ui.is_pressed(:enter) { return :change }
  if ui.is_pressed(:char('x'), help: "remove") { :remove } else { none }
}

// Shows a table with a note under it, and returns the selected row.
fn list(
  name: Str,
  columns: [TableColumn],
  note: Str,
  size: Size,
  selected: Size,
  cells: fn(Size) -> List<Text>,
) -> Size {
  var chosen = 0
  ui.column(height: :fill, gap: 1, padding: (1, 1), () => {
    chosen = ui.table_list(name, columns, size, selected, (row, column) => {
      ui.label(cells(row)[column], align: columns[column].align)
    })

    ui.text(note, style: styles.dim)
  })

  chosen
}

const field_columns = [
  TableColumn { title: "Field" },
  TableColumn { title: "Area", width: :fixed(12), align: :right },
  TableColumn { title: "Height", width: :fixed(10), align: :right },
  TableColumn { title: "Too soon", width: :fixed(9), align: :right },
  TableColumn { title: "Bare in winter", width: :fixed(15), align: :right },
]

pub fn fields(edit state: App) {
  farm = copy state.farm
  note = "Measure every height, and every flood, from the same mark, such as the river's gauge."
  selected = list("fields", field_columns, note, farm.fields.size, state.cursor.field, row => {
    field = farm.fields[row]
    field_cells(farm.value, Timeline { field, slots: schedule.fit(farm.value, field) })
  })

  if selected != state.cursor.field { state.select(selected, 0) }
  asked = request(not farm.fields.is_empty()) else return
  match asked {
    :add => state.dialog = :form(forms.field(farm.value, none))
    :change => state.dialog = :form(forms.field(farm.value, selected))
    :remove => state.attempt(app => app.remove(changed => _ = changed.fields.remove(selected)))
  }
}

fn field_cells(farm: Plan, timeline: Timeline) -> List<Text> {
  marks = List.filled_by(timeline.slots.size, i => slot_lines.marked_repeat(farm, timeline, i))
  repeats = marks.count(repeat => repeat is not none)
  bare = bare_ground.winters(farm, timeline.slots).sum(spell => spell.length())
  [
    timeline.field.name,
    "{wording.number(timeline.field.area)} ha",
    "{wording.number(timeline.field.height)} m",
    if repeats == 0 { "" } else { repeats.with_noun("crop", "crops") },
    if bare == 0 { "" } else { bare.with_noun("month", "months") },
  ]
}

const crop_columns = [
  TableColumn { title: "Crop" },
  TableColumn { title: "Family" },
  TableColumn { title: "Sown in" },
  TableColumn { title: "Months", width: :fixed(6), align: :right },
  TableColumn { title: "Feed", width: :fixed(11), align: :right },
  TableColumn { title: "Survives", width: :fixed(9), align: :right },
]

pub fn crops(edit state: App) {
  farm = copy state.farm
  note =
    "A crop is sown in the first of its months in which the field is free, and harvested once. "
      + "For a ley that lasts several years, add a year of it several times. Each step is a new "
      + "sowing, so its family's gap applies."
  selected = list("crops", crop_columns, note, farm.crops.size, state.cursor.crop, row => {
    crop = farm.crops[row]
    [
      crop.name,
      crop.family,
      "{crop.windows}",
      "{crop.months}",
      if crop.is_cover { "cover" } else { "{wording.number(crop.feed)} t/ha" },
      "{wording.number(crop.survives)} m",
    ]
  })

  state.select_crop(selected)
  asked = request(not farm.crops.is_empty()) else return
  match asked {
    :add => state.dialog = :form(crop_forms.crop(farm.value, none))
    :change => state.dialog = :form(crop_forms.crop(farm.value, selected))
    :remove => state.attempt(app => app.remove(changed => _ = changed.crops.remove(selected)))
  }
}

const family_columns = [
  TableColumn { title: "Family", width: :fixed(20) },
  TableColumn { title: "Gap", width: :fixed(12) },
  TableColumn { title: "Crops" },
]

pub fn families(edit state: App) {
  farm = copy state.farm
  note = "A crop is marked if it's sown within its family's gap of a related crop's harvest on the "
    + "same field, whether that was planned or past."
  selected = list(
    "families",
    family_columns,
    note,
    farm.families.size,
    state.cursor.family,
    row => {
      family = farm.families[row]
      members = farm.crops.filter(crop => crop.family == family.name).map(crop => "{crop.name}")
      [family.name, family.gap_months.with_noun("month", "months"), members.join(", ")]
    },
  )

  state.select_family(selected)
  asked = request(not farm.families.is_empty()) else return
  match asked {
    :add => state.dialog = :form(crop_forms.family(farm.value, none))
    :change => state.dialog = :form(crop_forms.family(farm.value, selected))
    :remove => state.attempt(app => app.remove(changed => _ = changed.families.remove(selected)))
  }
}
