// Keeps each machine's history in a file of its own, FOLDER/MACHINE.json.
import io
import json
import ./machine { Machine }
import ./name { MachineName, Name }

pub type Problem =
  | empty
  | missing(MachineName)
  | damaged(MachineName, why: Text)
  | misplaced(MachineName, owner: MachineName)
  | repeated(MachineName, benchmark: Name, build: Name)

pub fn Problem.message(self) -> Text {
  match self {
    :empty => "nothing has been recorded in this history folder"
    :missing(name) => "nothing has been recorded for the machine {name}"
    :damaged(name, why) => "{name}.json can't be read: {why}"
    :misplaced(name, owner) => "{name}.json has the history of another machine, {owner}"
    :repeated(name, benchmark, build) =>
      "{name}.json lists the build {build} of {benchmark} more than once"
  }
}

// Returns the machines that have a history, and fails if none has.
pub fn machine_names(folder: Path) -> List<MachineName> {
  files = io.list_names(folder) catch io.Error { reason: :missing, .. } { fail Problem.empty }
  names = files.filter_map(file => MachineName.of(try file.strip_suffix(".json")))
  if names.is_empty() { fail Problem.empty }
  names
}

pub fn load(folder: Path, machine_name: MachineName) -> Machine {
  saved = io.read(file_of(folder, machine_name)) catch io.Error { reason: :missing, .. } {
    fail Problem.missing(machine_name)
  }

  decode(machine_name, saved)
}

// Edits a history, all or nothing, while other runs wait. Returns what was saved, and what `apply`
// returned for it.
pub fn update<R, E>(
  folder: Path,
  machine_name: MachineName,
  apply: readonly fn(edit Machine) -> R fails E,
) -> (Machine, R) {
  claim io.update.calls.size <= 1

  var updated = Machine.new(machine_name), answer: R? = none
  io.make_folders(folder)
  io.update(file_of(folder, machine_name), contents => {
    updated = if contents is some(saved) {
      decode(machine_name, saved)
    } else {
      Machine.new(machine_name)
    }

    answer = some(apply(edit updated))
    (json.encode(updated) + "\n").into_bytes()
  })

  (updated, answer else panic("an update calls its function"))
}

fn file_of(folder: Path, machine_name: MachineName) -> Path { "{folder}/{machine_name}.json" }

// The name is checked, since a file may have been copied, or the disk may ignore case.
fn decode(machine_name: MachineName, saved: [u8]) -> Machine {
  claim if succeeds { result.name == machine_name }
  claim if succeeds {
    every _, history in result.benchmarks { history.has_each_build_once() }
  }

  found = json.decode_saved<Machine>(saved) catch e { fail Problem.damaged(machine_name, "{e}") }
  if found.name != machine_name { fail Problem.misplaced(machine_name, found.name) }
  for benchmark, history in found.benchmarks {
    if history.repeated_build() is some(build) {
      fail Problem.repeated(machine_name, benchmark, build)
    }
  }

  found
}
