// Runs the view with no terminal, for the tests of each page.
import extra/term_ui as ui
import extra/tui { Frame }
import ./app { App }
import ./plan { Plan, Step }
import ./sample
import ./view

pub const up = "\x1b[A"
pub const down = "\x1b[B"
pub const right = "\x1b[C"
pub const left = "\x1b[D"
pub const page_up = "\x1b[5~"
pub const page_down = "\x1b[6~"
pub const clear = "\x15"  // Ctrl-U
pub const enter = "\r"
pub const escape = "\x1b"

// The boxes of the settings form, in order.
pub type Setting = start | years | winter | need | floods_in | flood_height

// Returns the keys that change one setting.
pub fn set(box: Setting, value: Str) -> Text { "s{"\t".repeat(Int(box))}{clear}{value}{enter}" }

// Returns the keys that change the Cover box of the crop in this row, if the first is selected.
pub fn set_cover(row: Size, value: Str) -> Text {
  "3{down.repeat(row)}e{"\t".repeat(6)}{clear}{value}{enter}"
}

pub type Screen { pub state: App, pub session: ui.Session }

pub fn open(farm: Plan = sample.farm(2027), size: (Int, Int) = (80, 24)) -> Screen {
  var screen = Screen { state: App.new(farm), session: ui.Session.new(size) }
  _ = screen.render()
  screen
}

pub fn Screen.render(edit self) -> Frame {
  @session.render((edit provider) => with ui.View = edit provider { view.show(edit @state) })
}

// Types the keys, and returns the text that's then on the screen.
pub fn Screen.press(edit self, keys: Str) -> Text {
  @session.send_keys(keys, uses_alt: false)
  @render().text()
}

pub fn Screen.highlighted(edit self) -> Text { ui.highlighted_text(@render()) }

pub fn Screen.lane(self) -> List<Step> { @state.farm.fields[@state.cursor.field].lane }

// Returns the text with one space between its words, however it was padded or wrapped.
pub fn words(shown: Str) -> Text { shown.words().list().join(" ") }
