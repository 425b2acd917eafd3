// floodplain FILE [--print]
//
// Plans crop rotations on the terminal, or prints the plan that's in FILE.
import cli
import io
import screen_io { ScreenIo }
import system
import terminal
import time
import extra/term_ui as ui
import ./app { App }
import ./plan { Plan }
import ./report
import ./store
import ./view

// Plans crop rotations for fields that flood, and keeps the plan in FILE.
data Options {
  file: cli.File,
  print: Bool,  // print the plan field by field, and exit
}

Options is cli.Cli { file as "FILE", print as "-p --print" }

// How long the program has to finish after a signal such as SIGTERM.
const time_to_stop = 5s

// Takes over the terminal, runs the view until it ends, and then puts the terminal back.
fn run_on_screen(edit app: App) -> ui.Ending {
  (ending, received) = terminal.full_screen(time_to_stop, screen => with ScreenIo = screen.io() {
    ui.run(edit app, (edit draft, edit provider) => with ui.View = edit provider {
      view.show(edit draft)
    })
  })

  // If a signal stopped the program, it exits by that signal once main has returned.
  if received is some(signal) { Signals.exit_with_signal(signal) }
  ending
}

fn print_plan(saved: Plan?) -> u8 {
  farm = saved else return io.report(1, "floodplain: there's no such file to print")
  io.write_stdout(report.text(farm)) catch e { return io.report(1, "floodplain: can't print: {e}") }
  0
}

fn main() -> u8 {
  options = cli.read<Options>("floodplain") catch e { return cli.report(e) }
  path = options.file.path()
  stored = store.load(path) catch refusal {
    return io.report(1, "floodplain: can't read the plan: {system.unquoted_line(refusal.message)}")
  }

  if options.print { return print_plan(stored.plan) }

  var app = App.new(stored.plan else Plan { start: time.date(Clock.now()).year_month() })
  ending = run_on_screen(edit app) catch e {
    return io.report(1, "floodplain: can't use the terminal: {e}")
  }

  match ending {
    :quit => 0
    :interrupted => 130  // as a shell reports Ctrl-C
  }
}
