// The pages, and what's selected on them.
pub table Page | key: Char | title: Str {
  lanes        | '1'       | "Lanes"
  fields       | '2'       | "Fields"
  crops        | '3'       | "Crops"
  families     | '4'       | "Families"
  flood        | '5'       | "Flood"
  risk         | '6'       | "Risk"
}

// What's selected on every page. Each is a position in a list, or 0 if that's empty.
pub data Cursor {
  field: Size = 0,
  slot: Size = 0,  // in the field's timeline
  crop: Size = 0,
  family: Size = 0,
  year: Size = 0,  // on the Risk page
}

// Returns the nearest position in a list of this size, or 0 if it's empty.
pub fn nearest(position: Int, size: Size) -> Size { max(min(position, size - 1), 0) }
