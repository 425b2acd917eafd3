// Takes on a plan that another copy of the program has saved.
import unicode
import ./app { App }
import ./plan { Name, Plan }
import ./selection { Cursor }

// Keeps the same page, with the same things selected. Returns true if what's selected on this page
// may not be what the farmer chose.
pub fn adopt(edit state: App, farm: Plan) -> Bool {
  claim state.farm.value == farm and state.page == (old state).page
  claim not state.can_undo() and not state.can_redo()

  (was, cursor) = (copy state.farm, copy state.cursor)
  field = find_again(was.fields, cursor.field, farm.fields, each => each.name)
  crop = find_again(was.crops, cursor.crop, farm.crops, each => each.name)
  family = find_again(was.families, cursor.family, farm.families, each => each.name)
  years_in = was.start.year + cursor.year - farm.start.year
  year = if years_in < farm.years { Size.of(years_in) } else { none }

  var slot = 0, has_lane_changed = false
  if was.fields.get(cursor.field) is some(before) and field is some(found) {
    after = farm.fields[found]
    has_lane_changed = after.past != before.past or after.lane != before.lane
    if cursor.slot < after.past.size + after.lane.size { slot = cursor.slot }
  }

  kept = Cursor {
    field: field else 0,
    slot,
    crop: crop else 0,
    family: family else 0,
    year: year else 0,
  }

  state.start_over(farm, kept)

  match state.page {
    :lanes => field is none or has_lane_changed
    :fields => field is none
    :crops => crop is none
    :families => family is none
    :flood => false
    :risk => year is none
  }
}

// Returns where the selected item is now, or none if it's gone. An empty list had none to lose.
fn find_again<T>(was: [T], selected: Size, now: [T], name: fn(T) -> Name) -> Size? {
  if was.is_empty() { return 0 }
  key = unicode.name_key(name(was[selected]))
  now.find_where(item => unicode.name_key(name(item)) == key)
}
