// Keeps a plan in a JSON file.
import file_changes { Snapshot }
import json
import ./plan { Plan, Refusal }

// What the file held when it was last read or written. There's no plan if there was no file.
pub type Stored { snapshot: Snapshot, pub readonly plan: Plan? }

pub fn load(path: Path) -> Stored {
  snapshot = file_changes.snapshot(path) catch e { fail Refusal { message: e.unquoted() } }
  contents = snapshot.bytes else return Stored { snapshot, plan: none }
  farm = decode(contents)
  Stored { snapshot, plan: farm }
}

fn decode(contents: [u8]) -> Plan {
  farm = json.decode_saved<Plan>(contents) catch e { fail Refusal { message: "{e}" } }
  farm.check()
  farm
}

pub fn encode(farm: Plan) -> Text { json.pretty(json.encode(farm)) + "\n" }
