// What's said of each slot of a field, with its warnings, on the screen and on paper.
import ./delays { Delay }
import ./feed
import ./gaps { Repeat }
import ./plan { Plan }
import ./risk
import ./schedule { Timeline }

pub const risk_mark = "≈ at risk"

// Of the texts, only `feed` may be empty.
pub data Line {
  number: Text,
  what: Text,
  dates: Text,
  feed: Text,
  repeat: Repeat?,  // if it's too soon
  delay: Delay?,    // if it's held back
  is_at_risk: Bool,
}

pub fn at(farm: Plan, timeline: Timeline, position: Size) -> Line {
  require position < timeline.slots.size

  claim is_marked_rightly(result.repeat, farm, timeline, position)
  claim result.delay == delays.delay_at(farm, timeline, position)
  claim result.is_at_risk == risk.could_be_taken(farm, timeline.field, timeline.slots[position])

  slot = timeline.slots[position]
  step = position - timeline.field.past.size
  Line {
    number: if step < 0 { "past" } else { "{step + 1}" },
    what: if slot.crop is some(crop) { crop.name } else { "Rest" },
    dates: "{slot.period}",
    feed: if slot.crop is none { "" } else { feed.amount(feed.harvest(timeline.field, slot)) },
    repeat: marked_repeat(farm, timeline, position),
    delay: delays.delay_at(farm, timeline, position),
    is_at_risk: risk.is_at_risk(farm, timeline.field, slot),
  }
}

pub fn all(farm: Plan, timeline: Timeline) -> List<Line> {
  claim result.size == timeline.slots.size
  claim every position, line in result { is_marked_rightly(line.repeat, farm, timeline, position) }
  claim every position, line in result { line.delay == delays.delay_at(farm, timeline, position) }
  claim every position, slot in timeline.slots {
    result[position].is_at_risk == risk.could_be_taken(farm, timeline.field, slot)
  }

  List.filled_by(timeline.slots.size, position => at(farm, timeline, position))
}

// This runs at every key, so it doesn't put the rest of a long lane into words.
pub fn first_held_back(farm: Plan, timeline: Timeline) -> Line? {
  for position in 0..timeline.slots.size {
    if delays.delay_at(farm, timeline, position) is not none { return at(farm, timeline, position) }
  }

  none
}

// A line's `repeat` by itself, for marking or counting many slots.
pub fn marked_repeat(farm: Plan, timeline: Timeline, position: Size) -> Repeat? {
  require position < timeline.slots.size

  claim is_marked_rightly(result, farm, timeline, position)

  // It's too late to do anything about a past planting's own gap.
  if position < timeline.field.past.size { return none }
  gaps.repeat_at(farm, timeline.slots, position)
}

// A step of the lane is marked exactly when it comes too soon, and a past planting never is.
spec fn is_marked_rightly(shown: Repeat?, farm: Plan, timeline: Timeline, position: Int) -> Bool {
  require 0 <= position < timeline.slots.size

  needs_mark =
    position >= timeline.field.past.size and gaps.is_too_soon(farm, timeline.slots, position)
  match shown {
    some(repeat) => needs_mark and gaps.explains(repeat, farm, timeline.slots, position)
    none => not needs_mark
  }
}
