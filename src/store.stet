// Keeps each machine's history in a file of its own, FOLDER/MACHINE.json.
import io
import json
import ./machine { Machine }
import ./name { MachineName }

pub type Problem = damaged(MachineName, why: Text) | misplaced(MachineName, owner: MachineName)

pub fn Problem.message(self) -> Text {
  match self {
    :damaged(name, why) => "{name}.json can't be read: {why}"
    :misplaced(name, owner) => "{name}.json has the history of another machine, {owner}"
  }
}

// Applies a change, all or nothing, while other runs wait. Returns what was saved.
pub fn change<E>(
  folder: Path,
  machine_name: MachineName,
  apply: readonly fn(edit Machine) fails E,
) -> Machine {
  var changed = Machine.new(machine_name)
  io.make_folders(folder)
  io.update("{folder}/{machine_name}.json", contents => {
    changed = if contents is some(saved) {
      decode(machine_name, saved)
    } else {
      Machine.new(machine_name)
    }

    apply(edit changed)
    (json.encode(changed) + "\n").into_bytes()
  })

  changed
}

// The name is checked, since a file may have been copied, or the disk may ignore case.
fn decode(machine_name: MachineName, saved: [u8]) -> Machine {
  claim if succeeds { result.name == machine_name }

  found = json.decode_saved<Machine>(saved) catch e { fail Problem.damaged(machine_name, "{e}") }
  if found.name != machine_name { fail Problem.misplaced(machine_name, found.name) }
  found
}
