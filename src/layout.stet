// Fits names into columns and lists into rows, for every page.
import unicode
import extra/tui { Run }

// This leaves a margin of two on each side, at 80 columns.
pub const dialog_width = 76

pub const dates_width = "Mar 2027 - Aug 2027".size

// Most crops' names fit in this, so the dates beside them seldom shift.
pub const usual_crop_width = 18

// What the widest figures and both warnings leave for a crop's name at 80 columns.
const min_crop_width = 10

// Pads or shortens the text to exactly this many columns.
pub fn fitted(text: Str, columns: Size) -> Text {
  unicode.pad_end(unicode.truncate(text, columns), columns)
}

// A column of names grows from its least width to hold the longest, as far as there's room.
pub fn name_width(longest: Size, least: Size, room: Int) -> Size { max(min(longest, room), least) }

// A column of crops' names also gives up some of its usual width, if their warnings need the room.
pub fn crop_width(longest: Size, room: Int) -> Size {
  name_width(max(longest, usual_crop_width), min_crop_width, room)
}

// A column of names, which is padded to its usual width if there's room.
pub data Names { longest: Size, usual: Size = 0 }

// Returns the widths of two columns of names in one row. They go halves on whatever the room is
// over or under their usual widths, and each can have what the other doesn't need.
pub fn share(room: Size, first: Names, second: Names) -> (Size, Size) {
  fair = first.usual + (room - first.usual - second.usual) / 2
  first_width =
    name_width(max(first.longest, first.usual), min(first.longest, fair), room - second.longest)
  (first_width, min(max(second.longest, second.usual), room - first_width))
}

pub fn widest(texts: [Text]) -> Size { texts.map(text => unicode.display_width(text)).max() else 0 }

pub fn width_of(runs: [Run]) -> Size { runs.sum(run => unicode.display_width(run.text)) }

// Returns the range of a list to show, so that it has the selected item and fills the room.
pub fn visible_range(selected: Size, size: Size, room: Int) -> (Size, Size) {
  shown = min(max(room, 1), size)
  if shown == 0 { return (0, 0) }
  first = min(selected / shown * shown, size - shown)
  (first, first + shown)
}
