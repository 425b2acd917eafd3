// Types into the built program, PROGRAM, on a terminal of its own, and checks what it draws.
import exec
import io
import net
import settings
import tasks
import extra/tui

// Types the keys, and plays the program's output on `screen` until that shows `text`.
fn press(terminal: net.Conn, edit screen: tui.Pane, keys: Str, text: Str) {
  terminal.add(keys.bytes)
  while not screen.frame(0).text().contains(text) {
    output = tasks.limit_waits(10s, () => terminal.next()) catch _ { none }
    _ = screen.push(output else panic("it didn't show {text}, but {screen.frame(0).text()}"))
  }
}

fn main() {
  program = settings.program("PROGRAM") else panic("PROGRAM isn't set")
  options = exec.Start {
    input: :terminal,
    output: :terminal,
    rows: 24,
    columns: 80,
    input_permit: exec.any_input(),
  }

  :started(child) = exec.start("{program} farm.json", options) else panic("it didn't start")
  terminal = Exec.stream(child, :input) else panic("it has no terminal")
  var screen = tui.Pane.new(80, 24, 0)
  press(terminal, edit screen, "", "There are no fields yet.")
  press(terminal, edit screen, "t", "Top Field")
  saved = io.read_text("farm.json")
  press(terminal, edit screen, "5", "100 t survives")
  press(terminal, edit screen, "++", "would take 100 t of feed")
  press(terminal, edit screen, "6", "136 t short")
  press(terminal, edit screen, "\x1b[B\x1b[B\r", "in Oct 2029 would take 218 t of feed")
  press(terminal, edit screen, "p", "ready to print")
  if io.read_text("farm.json") != saved { panic("the flood changed the plan") }

  press(
    terminal,
    edit screen,
    "3{"\x1b[B".repeat(7)}e\t\t\t\t\t\t\x15yes\r1",
    "Nov 2029 - Feb 2030",
  )
  press(terminal, edit screen, "\x1b[Bac\r", "Held back: Barley from Mar 2027 to Mar 2028")
  press(terminal, edit screen, "uu", "Nov 2029 - Mar 2030")

  io.remove("farm.json")
  press(terminal, edit screen, "s\x15Jan 2028\r", "5 crops became past plantings.")
  moved = io.read_text("farm.json")
  press(terminal, edit screen, "u", "Undone.")
  press(terminal, edit screen, "U", "Redone.")
  if io.read_text("farm.json") != moved { panic("the redo gave another plan") }
  press(terminal, edit screen, "u", "Undone.")
  terminal.add("q".bytes)

  // Read to the end, since it can't end while the terminal's buffer is full.
  while tasks.limit_waits(10s, () => terminal.next()) is not none {}
  if not exec.wait_for_end(child) is :exited(0) { panic("it didn't end cleanly") }
  if io.read_text("farm.json") != saved { panic("it didn't leave the plan as it was") }
  if not io.read_text("floodplain.txt").contains("River Ham") { panic("it didn't print") }
}
