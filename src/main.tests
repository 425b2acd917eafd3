// These tests run the real main on a simulated machine.
import file_details
import json
import system { FakeDisk }
import extra/tui
import server/scenarios {
  CommandResult, HostProcess, becomes_true, read_file, run_command, start_command,
}
import ./edits { Action, Presses }
import ./farms
import ./sample
import ./screens { clear, down, escape, right, up }
import ./selection { Page }

const saved_sample = store.encode(sample.farm(2027))

// Runs a scene on a machine that has the sample farm in farm.json.
fn with_farm(scene: fn()) {
  scenarios.run(main, autostart: false, files: [("farm.json", saved_sample)], scene)
}

fn screen(process: HostProcess) -> Text {
  var pane = tui.Pane.new(80, 24, 0)
  _ = pane.push(process.terminal_output().bytes)
  pane.frame(0).text()
}

// Types the keys, and waits for the screen to show the text.
fn press(process: HostProcess, keys: Str, expected: Str) {
  process.type_text(keys)
  expect becomes_true(5s, () => screen(process).contains(expected))
}

fn open(file: Str = "farm.json") -> HostProcess {
  process = start_command(file, has_terminal: true)
  press(process, "", "1 Lanes")
  process
}

fn quit(process: HostProcess) {
  process.type_text("q")
  expect process.wait_for_exit(5s) == 0
}

test "q quits, and Ctrl-C isn't a success" with scenarios {
  with_farm(() => {
    quit(open())
    process = open()
    process.type_text("\x03")
    expect process.wait_for_exit(5s) == 130
  })
}

test "--print needs no terminal, and the planner does" with scenarios {
  with_farm(() => {
    expect run_command("farm.json --print")
      == CommandResult { stdout: report.text(sample.farm(2027)) }
    expect run_command("other.json --print")
      == CommandResult { exit_code: 1, stderr: "floodplain: there's no such file to print\n" }
    refused = run_command("farm.json")
    expect refused.exit_code == 1 and refused.stderr.contains("can't use the terminal")
  })
}

test "a file that isn't a plan is left alone" with scenarios {
  with_farm(() => {
    scenarios.write_file("list.txt", "twine, nails")
    process = start_command("list.txt", has_terminal: true)
    expect process.wait_for_exit(5s) == 1 and read_file("list.txt") == "twine, nails"
    expect run_command("list.txt -p").stderr.starts_with("floodplain: can't read the plan: ")
  })
}

fn saved_plan() -> Plan {
  json.decode<Plan>(read_file("farm.json") else panic("the file is missing"))
}

test "each change is saved at once, and so is an undo" with scenarios {
  with_farm(() => {
    process = open()
    press(process, "x", "Removed.")
    expect saved_plan().fields[0].past.is_empty()
    press(process, "u", "Undone.")
    expect read_file("farm.json") == saved_sample
  })
}

test "a cover is saved, undone and redone, and has its dates in the next session" with scenarios {
  with_farm(() => {
    process = open()
    press(process, screens.set_cover(7, "yes") + "1", "Nov 2029 - Feb 2030")
    expect saved_plan() == farms.covered_sample()
    press(process, "u", "Nov 2029 - Mar 2030")
    expect read_file("farm.json") == saved_sample
    press(process, "U", "Redone.")
    quit(process)
    press(open(), down.repeat(3), "Oct 2028 - Apr 2029")
  })
}

test "a crop isn't saved until its new family's form is accepted" with scenarios {
  with_farm(() => {
    scenarios.write_file("farm.json", saved_sample.trim())  // Any save would add a newline.
    process = open()
    press(process, "3e\t{clear}Cereal\r", "months from harvest")
    expect read_file("farm.json") == saved_sample.trim()
    press(process, "{escape}1", "! too soon")
    expect read_file("farm.json") == saved_sample.trim()
    press(process, "3e\t{clear}Grain\r60\r4", "60 months")
    expect saved_plan().crop("Wheat").family == "Grain"
  })
}

test "an undo on the Flood page can be redone after a trial, and each is saved" with scenarios {
  with_farm(() => {
    var smaller = sample.farm(2027)
    _ = smaller.fields.remove(0)
    process = open()
    press(process, "2x", "Removed.")
    press(process, "5u", "Undone. Press U to redo.")
    expect screen(process).contains("Top Field") and read_file("farm.json") == saved_sample
    press(process, "{up}U", "Redone.")
    expect not screen(process).contains("Top Field") and saved_plan() == smaller

    process.type_text("U")
    expect becomes_true(5s, () => not screen(process).contains("Redone."))
    expect saved_plan() == smaller
    press(process, "u", "Top Field")
    expect read_file("farm.json") == saved_sample
  })
}

test "a change that can't be saved is taken back, and can be tried again" with scenarios {
  with_farm(() => {
    process = open()
    scenarios.set_disk_fault(:full)
    press(process, "x", "Can't save: ")
    expect screen(process).contains("past  Wheat") and read_file("farm.json") == saved_sample
    scenarios.set_disk_fault(:ok)
    press(process, "x", "Removed.")
    expect saved_plan().fields[0].past.is_empty()
  })
}

test "what could be redone outlasts an edit or a redo that can't be saved" with scenarios {
  with_farm(() => {
    process = open()
    press(process, "xu", "Undone.")
    scenarios.write_file("farm.json", "half an edit")
    press(process, each("U", "2x"), "the file is damaged")
    scenarios.remove_file("farm.json")
    press(process, "U", "Redone.")
    expect saved_plan() == without_past_wheat()
  })
}

test "a redo can't erase another copy's work" with scenarios {
  with_farm(() => {
    (first, second) = (open(), open())
    press(first, "2xu", "Undone.")
    press(second, "x", "Removed.")
    press(first, "U", "something else has changed the file")
    press(first, "U5", "A flood to")
    expect saved_plan() == without_past_wheat()
  })
}

test "of two copies that change the file at once, one wins and the other is told" with scenarios {
  with_farm(() => {
    copies = [open(), open()]
    press(copies[1], down, "▸Church Piece")
    if each(false, true) { scenarios.remove_file("farm.json") }
    for process in copies { process.type_text("x") }

    expect becomes_true(5s, () => {
      copies.any(process => screen(process).contains("Removed."))
        and copies.any(process => screen(process).contains("something else has changed the file"))
    })

    expect saved_plan().fields.count(field => field.past.is_empty()) == 1
  })
}

test "a copy that was behind goes on from the other's plan" with scenarios {
  with_farm(() => {
    (first, second) = (open(), open())
    press(first, "x", "Removed.")
    press(second, "x", "something else has changed the file")
    press(second, "{down}x", "Removed.")
    expect saved_plan().fields.map(field => field.past.size) == [0, 0, 1, 1]
  })
}

const check_selection = "Check what's selected."

test "after a refused x, the next x removes the same field" with scenarios {
  with_farm(() => {
    (first, second) = (open(), open())
    press(first, screens.set(:years, "5"), "Dec 2031")
    press(second, "2{down.repeat(3)}x", "Can't save")
    expect not screens.words(screen(second)).contains(check_selection)
    press(second, "x", "Removed.")

    var expected = Plan { ..sample.farm(2027), years: 5 }
    expected.fields.truncate(3)
    expect saved_plan() == expected
  })
}

test "a refused x keeps its field, or says that it's gone and selects the first" with scenarios {
  (removed, title) = each(
    (0, "Long Meadow: 8 ha, 3.2 m high (2 of 3)"),
    (2, "Top Field: 6 ha, 14.5 m high (1 of 3)"),
  )
  with_farm(() => {
    (first, second) = (open(), open())
    press(first, "2{down.repeat(removed)}x", "Removed.")
    press(second, "2{down.repeat(2)}x", "Can't save")
    expect screens.words(screen(second)).contains(check_selection) == (removed == 2)
    press(second, "1", title)
  })
}

test "a refused save keeps the trial flood, and tries it on the other copy's plan" with scenarios {
  with_farm(() => {
    (first, second) = (open(), open())
    press(first, "2{down.repeat(3)}x", "Removed.")
    press(second, "5e{clear}Oct 2029\t{clear}4\r", "would take 218 t of feed.")
    press(second, screens.set(:need, "300"), "Can't save")

    shown = screens.words(screen(second))
    expect shown.contains("A flood to 4 m in Oct 2029 would take 128 t of feed.")
    expect not shown.contains(check_selection) and saved_plan().need == 250
  })
}

// Changes a setting after another copy has saved its plan, and returns the interface as that leaves
// it.
fn refused_change(mine: App, theirs: Plan) -> App {
  io.save("farm.json", store.encode(mine.farm.value))
  var state = State { app: mine, stored: store.load("farm.json") }
  io.save("farm.json", store.encode(theirs))

  var session = ui.Session.new((80, 24))
  session.send_keys(screens.set(:need, "1"), uses_alt: false)
  _ = session.render((edit provider) => with ui.View = edit provider {
    show_and_save("farm.json", edit state)
  })

  expect state.app.farm.value == theirs and store.load("farm.json").plan == theirs
  expect state.app.page == mine.page and state.app.dialog is none and not state.app.can_undo()
  state.app
}

fn asks_to_check(state: App) -> Bool {
  state.notice is some(:problem(message)) and message.ends_with(check_selection)
}

// What each row of a page's list is called.
fn names(farm: Plan, page: Page) -> List<Text> {
  match page {
    :lanes | :fields => farm.fields.map(field => "{field.name}")
    :crops => farm.crops.map(crop => "{crop.name}")
    :families => farm.families.map(family => "{family.name}")
    :flood => []
    :risk => List.filled_by(farm.years, i => "{farm.start.year + i}")
  }
}

test "whatever another copy has done, what was selected stays so, or the farmer is told" (
  presses: [Presses; 4],
  actions: [(Page, Action); 8],
) with Fs, Disk, FileInfo, FileControl = FakeDisk.new() {
  var other = screens.open()
  for i, key in ["1", "3", "4", "6"] { _ = other.press(key + Action.fall(presses[i]).keys(0)) }
  var mine = copy other.state
  for number, (page, action) in actions { _ = other.press("{page.key}{action.keys(number)}") }
  (was, now) = (copy mine.farm.value, other.state.farm.value)
  if now == was { return }

  for page in Page.all {
    mine.page = page
    shown = refused_change(mine, now)
    var needs_check = false
    for list in [Page.fields, :crops, :families, :risk] {
      found = names(now, list).find(names(was, list)[edits.selected(mine, list)[0]])
      expect edits.selected(shown, list) == [found else 0]
      if list == page { needs_check = found is none }
    }

    (before, after) = (was.fields[mine.cursor.field], now.fields.get(shown.cursor.field))
    has_row = after is some(field)
      and field.name == before.name
      and mine.cursor.slot < field.past.size + field.lane.size
    expect shown.cursor.slot == if has_row { mine.cursor.slot } else { 0 }
    if page == :lanes {
      needs_check = not has_row or after?.past != before.past or after?.lane != before.lane
    }

    expect asks_to_check(shown) == needs_check
  }
}

test "a name is found again in any place or capitals, and an empty list has none to lose"
    with Fs, Disk, FileInfo, FileControl = FakeDisk.new() {
  var theirs = sample.farm(2027)
  theirs.fields[1].name = "CHURCH PIECE"
  theirs.replace_crop(1, plan.Crop { ..theirs.crops[1], name: "barley" })
  theirs.replace_family(1, plan.Family { name: "legumes", gap_months: 1 })
  theirs.fields.reverse()
  theirs.crops.reverse()
  theirs.families.reverse()

  (page, position) = each((Page.fields, 2), (Page.crops, 6), (Page.families, 4))
  var screen = screens.open(), empty = screens.open(Plan { start: theirs.start })
  _ = screen.press("{page.key}{down}")
  _ = empty.press("{page.key}")
  for (mine, expected) in [(screen.state, position), (empty.state, 0)] {
    shown = refused_change(mine, theirs)
    expect edits.selected(shown, page) == [expected] and not asks_to_check(shown)
  }
}

test "a file that's damaged meanwhile isn't overwritten" with scenarios {
  with_farm(() => {
    process = open()
    scenarios.write_file("farm.json", "half an edit")
    press(process, "x", "Can't save: ")
    press(process, "x{down}", "▸Church Piece")
    expect read_file("farm.json") == "half an edit"
  })
}

const damaged = "Can't save: the file is damaged, and this is the only good copy. "
  + "Move the file away, then make your change again."

fn without_past_wheat() -> Plan {
  var farm = sample.farm(2027)
  farm.fields[0].remove_past(0)
  farm
}

test "a file that's cut short is reported, and made anew once it's moved away" with scenarios {
  with_farm(() => {
    process = open()
    scenarios.write_file("farm.json", saved_sample.first_bytes(100))
    press(process, "x", "Can't save: ")
    expect screens.words(screen(process)).contains(damaged)
    expect screen(process).contains("past  Wheat")
    expect read_file("farm.json") == saved_sample.first_bytes(100)

    scenarios.remove_file("farm.json")
    press(process, "x", "Removed.")
    expect not screen(process).contains("past  Wheat") and saved_plan() == without_past_wheat()
  })
}

test "a file that's deleted is made anew by the next edit" with scenarios {
  with_farm(() => {
    process = open()
    scenarios.remove_file("farm.json")
    press(process, "x", "Removed.")
    expect saved_plan() == without_past_wheat()
  })
}

test "a folder in the file's place has to be moved away too" with scenarios {
  with_farm(() => {
    process = open()
    scenarios.remove_file("farm.json")
    scenarios.write_file("farm.json/list.txt", "twine, nails")
    press(process, "x", "the file is damaged")
    expect read_file("farm.json/list.txt") == "twine, nails"
  })
}

// What befalls the plan's file between two edits.
type Fate = untouched | deleted | cut_to(u8) | breaks_a_rule | holds_another_plan

fn Fate.befall(self, other: Plan) {
  match self {
    :untouched => {}
    :deleted => if read_file("farm.json") is not none { scenarios.remove_file("farm.json") }
    :cut_to(size) => scenarios.write_file("farm.json", saved_sample.first_bytes(size))
    :breaks_a_rule =>
      scenarios.write_file("farm.json", saved_sample.replace(`"sow": "Kale"`, `"sow": "Oats"`))
    :holds_another_plan => scenarios.write_file("farm.json", store.encode(other))
  }
}

test "whatever befalls the file, an edit leaves the plan in it or says that it's the only copy" (
  turns: [(Fate, Bool); 5],
) with scenarios {
  with_farm(() => {
    process = open()
    var farm = sample.farm(2027)
    for turn, (fate, is_disk_full) in turns {
      other = Plan { ..sample.farm(2027), years: 5 + turn }
      fate.befall(other)
      found = read_file("farm.json")
      shown = remove_first_slot(process, is_disk_full)

      if fate is :holds_another_plan { farm = other }
      is_damaged = found is some(text) and text != store.encode(farm)
      if is_damaged or is_disk_full or fate is :holds_another_plan {
        expect read_file("farm.json") == found and shown.contains("Can't save: ")
      } else {
        edit field = farm.fields[0]
        if field.past.is_empty() { _ = field.lane.remove(0) } else { field.remove_past(0) }
        expect saved_plan() == farm and shown.contains("Removed.")
      }

      expect shown.contains(damaged) == is_damaged
      expect shown.contains("the only good copy") == (read_file("farm.json") != store.encode(farm))
    }
  })
}

// Returns the words that are then on the screen.
fn remove_first_slot(process: HostProcess, is_disk_full: Bool) -> Text {
  if is_disk_full { scenarios.set_disk_fault(:full, optional: true) }
  process.type_text("x")
  scenarios.wait(1s)
  scenarios.set_disk_fault(:ok)
  screens.words(screen(process))
}

test "after a crash, a power cut or a disk error, the plan is the old one or the new one"
    with scenarios {
  with_farm(() => {
    process = open()
    simulate(() => {
      process.type_text("xq")
      _ = process.wait_for_exit(1m)
    })

    expect saved_plan() == sample.farm(2027) or saved_plan() == without_past_wheat()
  })
}

test "a trial flood leaves the file as it was" with scenarios {
  with_farm(() => {
    // Any save would add a newline at the end, so this shows that nothing is written at all.
    scenarios.write_file("farm.json", saved_sample.trim())
    process = open()
    press(process, "5++{right}", "A flood to 4.8 m in Feb 2027 would take 100 t")
    quit(process)
    expect read_file("farm.json") == saved_sample.trim()
  })
}

test "trying a year's worst flood leaves the file as it was" with scenarios {
  with_farm(() => {
    scenarios.write_file("farm.json", saved_sample.trim())
    process = open()
    press(process, "6{down}{down}\r+", "A flood to 5 m in Oct 2029")
    press(process, "6", "Flood height: 4 m")
    quit(process)
    expect read_file("farm.json") == saved_sample.trim()
  })
}

test "a file from before the Risk page prints and floods as it did, and only a change saves it"
    with scenarios {
  with_farm(() => {
    scenarios.write_file("farm.json", farms.file_before_risk)
    expect run_command("farm.json --print").stdout.bytes == farms.printout_before_risk
    process = open()
    press(process, down.repeat(3), "River Ham: 10 ha")
    expect not screen(process).contains("at risk")
    press(process, "5", "A flood to 2.8 m in Jan 2027 would take 100 t of feed.")
    press(process, "6", "Press s to set a flood height.")
    expect screens.words(screen(process)).contains(
      "2027 284.75 t - - 284.75 t - 2028 403 t - - 403 t - 2029 332 t - - 332 t - "
        + "2030 236 t - - 236 t -"
    )
    expect scenarios.read_file_bytes("farm.json") == farms.file_before_risk

    press(process, screens.set(:flood_height, "4"), "Flood height: 4 m")
    expect saved_plan() == Plan { ..farms.tender_sample(), need: 0 }
  })
}

test "a file from before covers prints as it did, and its pages leave it alone" with scenarios {
  with_farm(() => {
    scenarios.write_file("farm.json", farms.file_before_covers)
    expect saved_plan() == sample.farm(2027)
    expect run_command("farm.json --print").stdout.bytes == farms.printout_before_covers
    process = open()
    for (key, shown) in [
      ("2", "Area"),
      ("3", "Sown in"),
      ("4", "Gap"),
      ("5", "A flood to"),
      ("6", "Margin"),
      ("1", "Top Field: 6 ha"),
    ] {
      press(process, key, shown)
    }

    quit(process)
    expect scenarios.read_file_bytes("farm.json") == farms.file_before_covers
  })
}

test "p writes the plan as text, or says why it can't" with scenarios {
  with_farm(() => {
    process = open()
    press(process, "5p", "ready to print")
    expect read_file("floodplain.txt") == report.text(sample.farm(2027))
    scenarios.set_disk_fault(:full)
    press(process, "p", "Can't print: ")
  })
}

test "a printout replaces the last one" with scenarios {
  with_farm(() => {
    scenarios.write_file("floodplain.txt", report.text(sample.farm(2020)))
    press(open(), "p", "ready to print")
    expect read_file("floodplain.txt") == report.text(sample.farm(2027))
  })
}

test "a printout never replaces the plan" with scenarios {
  with_farm(() => {
    scenarios.write_file("floodplain.txt", saved_sample)
    press(open("./floodplain.txt"), "p", "Can't print to floodplain.txt")
    expect read_file("floodplain.txt") == saved_sample
  })
}

test "a printout doesn't take the file of a plan that's still to be saved" with scenarios {
  with_farm(() => {
    process = open("floodplain.txt")
    press(process, "p", "Can't print to floodplain.txt")
    press(process, "t", "Top Field")
  })
}

test "a printout doesn't replace another farm's plan" with scenarios {
  with_farm(() => {
    scenarios.write_file("floodplain.txt", saved_sample)
    press(open(), "p", "Can't print to floodplain.txt")
    expect read_file("floodplain.txt") == saved_sample
  })
}

// How the plan's file and floodplain.txt are related.
type Layout = apart | same_name | roundabout_name | plan_is_link | printout_is_link

// Makes any link that the layout has, and returns the plan's path.
fn Layout.arrange(self) -> Path {
  io.make_folders("plans")
  match self {
    :apart => return "plans/floodplain.txt"
    :same_name => return "floodplain.txt"
    :roundabout_name => return "plans/../floodplain.txt"
    :plan_is_link => file_details.make_symlink("floodplain.txt", "farm.json")
    :printout_is_link => file_details.make_symlink("farm.json", "floodplain.txt")
  }

  "farm.json"
}

test "after printing, a plan reads as it did and can be saved, wherever it's kept"
    with Fs, Disk, FileInfo, FileControl = FakeDisk.new() {
  (layout, is_saved, is_the_one_printed) = (each(Layout.all), each(true, false), each(true, false))
  path = layout.arrange()
  if is_saved { io.save(path, saved_sample) }
  var stored = store.load(path)

  notice = write_printout(if is_the_one_printed { path } else { "other.json" }, sample.farm(2030))

  // Another plan that has no file yet can't be known of, and has nothing to lose.
  if is_saved or is_the_one_printed {
    expect store.load(path).plan == stored.plan
    expect stored.save(path, sample.farm(2028)) succeeds
  }

  is_in_the_way = layout != :apart and (is_saved or is_the_one_printed)
  expect (notice is :problem(_)) == is_in_the_way
  if not is_in_the_way {
    expect io.read_text("floodplain.txt") == report.text(sample.farm(2030))
  }
}

test "a new plan gets its file at the first change" with scenarios {
  with_farm(() => {
    process = open("new.json")
    press(process, "p", "ready to print")
    expect read_file("new.json") is none
    press(process, "t", "Top Field")
    quit(process)
    press(open("new.json"), "", "Top Field")
  })
}
