// floodplain FILE [--print]
//
// Plans crop rotations on the terminal, or prints the plan that's in FILE.
import cli
import file_changes
import file_details
import io
import screen_io { ScreenIo }
import system
import terminal
import time
import extra/term_ui as ui
import ./app { App }
import ./other_copy
import ./plan { Plan, Refusal }
import ./report
import ./store
import ./view

// Only the last two of these write, and each replaces a whole file in one step.
claim never uses files except [
  file_changes.snapshot,
  file_details.resolve_link,
  io.is_same_file,
  io.is_within,
  io.stat,
  file_changes.Snapshot.replace_if_unchanged,
  io.save,
]

// Plans crop rotations for fields that flood, and keeps the plan in FILE.
data Options {
  file: cli.File,
  print: Bool,  // print the plan field by field, and exit
}

Options is cli.Cli { file as "FILE", print as "-p --print" }

// How long the program has to finish after a signal such as SIGTERM.
const time_to_stop = 5s

type State { app: App, stored: store.Stored }

// Runs the view, and saves any change to the plan before it's drawn. So there's never any unsaved
// work: a change that can't be saved is taken back.
fn show_and_save(path: Path, edit state: State) {
  // A key that leaves the plan as it was, as a trial flood's do, doesn't save it.
  claim before store.Stored.save(_, _, saved) { saved != (old state).app.farm.value }

  before = copy state.app
  view.show(edit state.app)
  if ui.is_pressed(:char('p'), help: "print") {
    state.app.notice = write_printout(path, state.app.farm.value)
  }

  if state.app.farm == before.farm { return }

  state.stored.save(path, state.app.farm.value) catch e {
    state.app = before
    explanation = recover(path, edit state, e)
    state.app.notice = :problem("Can't save: {explanation}")
  }
}

// Writes the plan as text in the working folder, in place of the last printout.
fn write_printout(plan_path: Path, farm: Plan) -> app.Notice {
  printout: Path = "floodplain.txt"
  {
    if is_same_place(plan_path, printout) {
      return :problem("Can't print to floodplain.txt, since the plan itself is kept there.")
    }

    if store.holds_plan(printout) {
      return :problem("Can't print to floodplain.txt, since another plan is kept there.")
    }

    io.save(printout, report.text(farm))
  } catch e {
    return :problem("Can't print: {e.unquoted()}.")
  }

  :done("The plan is in floodplain.txt, ready to print.")
}

// A new plan has no file yet, so the names that a save would write to are compared as well.
fn is_same_place(first: Path, second: Path) -> Bool {
  io.is_same_file(first, second)
    or io.is_within(file_details.resolve_link(first), file_details.resolve_link(second))
}

// Looks at the file after a save has failed, and returns what to tell the user. Unless it holds a
// plan, the old snapshot stays, and keeps whatever is there from being overwritten.
fn recover(path: Path, edit state: State, cause: io.Error) -> Text {
  reason = if cause.reason is :changed {
    "something else has changed the file"
  } else {
    cause.unquoted()
  }

  as_last_saved = "{reason}. This is the plan as it was last saved."
  found = store.load(path) catch e {
    return match e {
      io.Error(_) => as_last_saved
      Refusal(_) => "the file is damaged, and this is the only good copy. Move the file away, then "
        + "make your change again."
    }
  }

  if found.plan is some(farm) {
    needs_check = farm != state.app.farm.value and other_copy.adopt(edit state.app, farm)
    state.stored = found
    if needs_check { return "{as_last_saved} Check what's selected." }
  } else if state.stored.plan is not none {
    return "{reason}. The file is missing, and this is the only good copy."
  }

  as_last_saved
}

// Takes over the terminal, runs the view until it ends, and then puts the terminal back.
fn run_on_screen(path: Path, edit state: State) -> ui.Ending {
  options = ui.Options { uses_mouse: false, uses_alt: false }
  (ending, received) = terminal.full_screen(time_to_stop, screen => with ScreenIo = screen.io() {
    ui.run(edit state, options, (edit draft, edit provider) => with ui.View = edit provider {
      show_and_save(path, edit draft)
    })
  })

  // If a signal stopped the program, it exits by that signal once main has returned.
  if received is some(signal) { Signals.exit_with_signal(signal) }
  ending
}

fn print_plan(saved: Plan?) -> u8 {
  farm = saved else return io.report(1, "floodplain: there's no such file to print")
  io.write_stdout(report.text(farm)) catch e { return io.report(1, "floodplain: can't print: {e}") }
  0
}

fn main() -> u8 {
  options = cli.read<Options>("floodplain") catch e { return cli.report(e) }
  path = options.file.path()
  stored = store.load(path) catch e {
    reason = match e {
      io.Error(error) => error.unquoted()
      Refusal(refusal) => refusal.message
    }

    return io.report(1, "floodplain: can't read the plan: {system.unquoted_line(reason)}")
  }

  if options.print { return print_plan(stored.plan) }

  farm = stored.plan else Plan { start: time.date(Clock.now()).year_month() }
  var state = State { app: App.new(farm), stored }
  ending = run_on_screen(path, edit state) catch e {
    return io.report(1, "floodplain: can't use the terminal: {e}")
  }

  match ending {
    :quit => 0
    :interrupted => 130  // as a shell reports Ctrl-C
  }
}
