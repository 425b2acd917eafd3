// A form's boxes, and how what's typed in them is read.
import time { YearMonth }
import ./calendar
import ./plan { Name, Refusal }

// What a form adds or changes. With a position, it changes the item that's there.
pub type Subject = rest(Size?) | past(Name, Size?)

pub data Input { label: Text, value: Text, hint: Text }
pub data Form { subject: Subject, title: Text, inputs: List<Input>, problem: Text = "" }

fn Input.refusal(self, wanted: Str) -> Refusal { Refusal { message: "{@label}: type {wanted}." } }

pub fn Input.date(self) -> YearMonth {
  calendar.parse_date(@value) else fail @refusal("a month and a year, such as Mar 2027")
}

pub fn Input.whole_number(self, low: Int, high: Int) -> Int {
  claim if succeeds { low <= result <= high }

  if @value.trim().to_int() is some(number) and low <= number <= high { return number }
  fail @refusal("a whole number from {low} to {high}")
}
