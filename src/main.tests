// These tests run the real main on a simulated machine.
import extra/tui
import server/scenarios {
  CommandResult, HostProcess, becomes_true, read_file, run_command, start_command,
}
import ./sample

const saved_sample = store.encode(sample.farm(2027))

// Runs a scene on a machine that has the sample farm in farm.json.
fn with_farm(scene: fn()) {
  scenarios.run(main, autostart: false, files: [("farm.json", saved_sample)], scene)
}

fn screen(process: HostProcess) -> Text {
  var pane = tui.Pane.new(80, 24, 0)
  _ = pane.push(process.terminal_output().bytes)
  pane.frame(0).text()
}

// Types the keys, and waits for the screen to show the text.
fn press(process: HostProcess, keys: Str, expected: Str) {
  process.type_text(keys)
  expect becomes_true(5s, () => screen(process).contains(expected))
}

fn open(file: Str = "farm.json") -> HostProcess {
  process = start_command(file, has_terminal: true)
  press(process, "", "Floodplain")
  process
}

fn quit(process: HostProcess) {
  process.type_text("q")
  expect process.wait_for_exit(5s) == 0
}

test "q quits, and Ctrl-C isn't a success" with scenarios {
  with_farm(() => {
    quit(open())
    process = open()
    process.type_text("\x03")
    expect process.wait_for_exit(5s) == 130
  })
}

test "--print needs no terminal, and the planner does" with scenarios {
  with_farm(() => {
    expect run_command("farm.json --print")
      == CommandResult { stdout: report.text(sample.farm(2027)) }
    expect run_command("other.json --print")
      == CommandResult { exit_code: 1, stderr: "floodplain: there's no such file to print\n" }
    refused = run_command("farm.json")
    expect refused.exit_code == 1 and refused.stderr.contains("can't use the terminal")
  })
}

test "a file that isn't a plan is left alone" with scenarios {
  with_farm(() => {
    scenarios.write_file("list.txt", "twine, nails")
    process = start_command("list.txt", has_terminal: true)
    expect process.wait_for_exit(5s) == 1 and read_file("list.txt") == "twine, nails"
    expect run_command("list.txt -p").stderr.starts_with("floodplain: can't read the plan: ")
  })
}
