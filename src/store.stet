// Keeps a plan in a JSON file.
import file_changes { Snapshot }
import io
import json
import ./plan { Plan, Refusal }

// What the file held when it was last read or written. There's no plan if there was no file.
pub type Stored { snapshot: Snapshot, pub readonly plan: Plan? }

// Fails with a Refusal if what's there isn't a valid plan, and an io.Error if it can't be read.
pub fn load(path: Path) -> Stored {
  snapshot = file_changes.snapshot(path) catch e {
    if e.reason is :is_folder | :not_file { fail Refusal { message: e.unquoted() } }
    fail e
  }

  contents = snapshot.bytes else return Stored { snapshot, plan: none }
  Stored { snapshot, plan: decode(contents) }
}

pub fn holds_plan(path: Path) -> Bool {
  // Reading a pipe would wait for a writer.
  if io.stat(path)?.kind is not some(:file) { return false }

  contents = file_changes.snapshot(path).bytes else return false
  _ = decode(contents) catch _ { return false }
  true
}

// Replaces the file in one step, unless someone else has changed it since it was read.
pub fn Stored.save(edit self, path: Path, farm: Plan) {
  contents = encode(farm)
  @snapshot.replace_if_unchanged(path, contents) catch io.Error { reason: :changed, .. } {
    // A file that has gone is made anew. This fails in the same way if anything is in its place.
    Snapshot { bytes: none }.replace_if_unchanged(path, contents)
  }

  @snapshot = Snapshot { bytes: contents.into_bytes() }
  @plan = farm
}

fn decode(contents: [u8]) -> Plan {
  farm = json.decode_saved<Plan>(contents) catch e { fail Refusal { message: "{e}" } }
  farm.check()
  farm
}

pub fn encode(farm: Plan) -> Text { json.pretty(json.encode(farm)) + "\n" }
