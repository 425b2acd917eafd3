// A form's boxes, and how what's typed in them is read.
import time { YearMonth }
import unicode
import ./calendar
import ./plan { Crop, Hundredths, Name, Refusal }
import ./season { Season }
import ./wording

// What a form adds or changes. With a position, it changes the item that's there.
pub type Subject =
  | rest(Size?)
  | past(Name, Size?)
  | field(Size?)
  | crop(Size?)
  | family(Size?)
  | crop_and_family(Crop, Size?)  // a new family, and the crop that's waiting for it
  | settings
  | flood

// A box is known by its label, so no form has the same one twice.
pub table Label | text: Str {
  area          | "Area"
  cover         | "Cover"
  family        | "Family"
  feed          | "Feed"
  flood_height  | "Flood height"
  floods_in     | "Floods in"
  gap           | "Gap"
  harvested     | "Harvested"
  height        | "Height"
  month         | "Month"
  months        | "Months"
  name          | "Name"
  need          | "Need"
  sown          | "Sown"
  sown_in       | "Sown in"
  start         | "Start"
  survives      | "Survives"
  winter        | "Winter"
  years         | "Years"
}

pub data Input { label: Label, value: Text, hint: Text, is_optional: Bool = false }

pub data Form {
  subject: Subject,
  title: Text,
  inputs: List<Input>,
  opens_at: Label? = none,  // the box that's typed in first, if it isn't the top one
  problem: Text = "",
}

pub fn Form.input(self, label: Label) -> read Input {
  @inputs.first_where(input => input.label == label) else panic("a form has every box that's read")
}

// What a number's box starts with.
pub fn number_or_blank(value: Hundredths?) -> Text {
  value.map(number => wording.number(number)) else ""
}

pub fn Input.is_missing(self) -> Bool { @value.is_blank() and not @is_optional }

fn Input.refusal(self, wanted: Str) -> Refusal {
  Refusal { message: "{@label.text}: type {wanted}." }
}

pub fn Input.date(self) -> YearMonth {
  calendar.parse_date(@value) else fail @refusal("a month and a year, such as Mar 2027")
}

pub fn Input.whole_number(self, low: Int, high: Int) -> Int {
  claim if succeeds { low <= result <= high }

  if @value.trim().to_int() is some(number) and low <= number <= high { return number }
  fail @refusal("a whole number from {low} to {high}")
}

pub fn Input.number(self, low: Hundredths, high: Hundredths) -> Hundredths {
  claim if succeeds { low <= result <= high }

  if Hundredths.read(@value.trim()) is some(number) and low <= number <= high { return number }
  fail @refusal(
    "a number from {wording.number(low)} to {wording.number(high)}, to two places at most"
  )
}

pub fn Input.optional_number(self, low: Hundredths, high: Hundredths) -> Hundredths? {
  if @value.is_blank() { none } else { @number(low, high) }
}

pub fn Input.yes_or_no(self) -> Bool {
  match @value.trim().lower_ascii() {
    "yes" => true
    "no" => false
    else => fail @refusal("yes or no")
  }
}

pub fn Input.name(self) -> Name {
  Name.of(copy unicode.trim(@value)) else fail @refusal("a name, without control characters")
}

pub fn Input.season(self) -> Season {
  Season.read(@value) else fail @refusal("months or ranges of them, such as Mar-Apr, Sep")
}
