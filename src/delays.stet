// Finds crops that are held back by the cover before them.
import ./calendar { Month }
import ./schedule { Timeline }
import ./plan { Plan }

// `due` is when the crop would be sown if the cover were taken out of the lane.
pub data Delay { crop: Text, cover: Text, due: Month, sown: Month }

pub fn delay_at(farm: Plan, timeline: Timeline, position: Size) -> Delay? {
  require position < timeline.slots.size

  // Both have to be steps of the lane, and not past plantings.
  if position <= timeline.field.past.size { return none }
  crop = try timeline.slots[position].crop
  cover = try timeline.slots[position - 1].crop
  if not cover.is_cover { return none }

  due = crop.windows.first_from(free_for_crop(farm, timeline, position - 1))
  sown = timeline.slots[position].period.start
  if due < sown { Delay { crop: crop.name, cover: cover.name, due, sown } } else { none }
}

// Returns the first month in which any crop could be sown in place of the step at this position.
// Fitting the lane again for each of its covers would make the keys lag on a long one.
fn free_for_crop(farm: Plan, timeline: Timeline, position: Size) -> Month {
  if position == 0 { return farm.period().start }
  before = timeline.slots[position - 1]

  // A cover in the lane gives way to whichever crop is next, once it has been sown.
  gives_way = position > timeline.field.past.size and before.crop is some(crop) and crop.is_cover
  if gives_way { before.period.start + 1 } else { max(before.period.end, farm.period().start) }
}

pub Delay is Shown {
  fn text(self) -> Text {
    "{@crop} from {calendar.name(@due)} to {calendar.name(@sown)}, by {@cover}"
  }
}
