// Finds crops that are held back by the cover before them.
import ./calendar { Month }
import ./plan { Field, Plan }
import ./schedule { Slot, Timeline }

// `due` is when the crop would be sown if the cover were taken out of the lane.
pub data Delay { crop: Text, cover: Text, due: Month, sown: Month }

pub fn delay_at(farm: Plan, timeline: Timeline, position: Size) -> Delay? {
  require position < timeline.slots.size

  // Only a crop whose step follows a cover's is reported. `is_exact` says which of those are.
  claim if result is some(delay) {
    position > timeline.field.past.size
      and timeline.slots[position].crop is some(held)
      and timeline.slots[position - 1].crop is some(before)
      and before.is_cover
      and delay.crop == held.name
      and delay.cover == before.name
  }

  if position <= timeline.field.past.size { return none }
  crop = try timeline.slots[position].crop
  cover = try timeline.slots[position - 1].crop
  if not cover.is_cover { return none }

  due = crop.windows.first_from(free_for_crop(farm, timeline, position - 1))
  sown = timeline.slots[position].period.start
  if due < sown { Delay { crop: crop.name, cover: cover.name, due, sown } } else { none }
}

// Returns the first month in which any crop could be sown in place of the step at this position.
// Fitting the lane again for each of its covers would make the keys lag on a long one.
fn free_for_crop(farm: Plan, timeline: Timeline, position: Size) -> Month {
  if position == 0 { return farm.period().start }
  before = timeline.slots[position - 1]

  // A cover in the lane gives way to whichever crop is next, once it has been sown.
  gives_way = position > timeline.field.past.size and before.crop is some(crop) and crop.is_cover
  if gives_way { before.period.start + 1 } else { max(before.period.end, farm.period().start) }
}

pub fn Delay.warning(self) -> Text { @warning_with_names(@crop, @cover) }

// For a screen that has had to cut the names.
pub fn Delay.warning_with_names(self, crop: Str, cover: Str) -> Text {
  "Held back: {crop} from {calendar.name(@due)} to {calendar.name(@sown)}, by {cover}"
}

// The crop after a cover is reported exactly when it's sown earlier in the lane without that step,
// and the report has its dates in the two lanes.
pub proof fn is_exact(farm: Plan, covered: Timeline, without: Field, plain: [Slot], step: Size) {
  require step + 1 < covered.field.lane.size and covered.field.lane[step + 1] is :sow(_)
  require without.past == covered.field.past
  require without.lane == covered.field.lane[..step] + covered.field.lane[step + 1..]
  require covered.slots == schedule.fit(farm, covered.field)
    and plain == schedule.fit(farm, without)
  require covered.slots[without.past.size + step].crop is some(cover) and cover.is_cover

  spec at = without.past.size + step
  spec due = plain[at].period.start
  spec sown = covered.slots[at + 1].period.start
  claim match delay_at(farm, covered, at + 1) {
    some(delay) => due < sown and delay.due == due and delay.sown == sown
    none => due == sown
  }

  schedule.share_first_slots(covered.slots, plain, farm, covered.field, without, step, at - 1)
}
