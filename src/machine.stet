// All the history of one machine. Nothing in the program combines two of these.
import json { Json }
import ./name { MachineName, Name }
import ./run { Run }
import ./series { Reason, Series }

pub type Machine { pub readonly name: MachineName, pub readonly benchmarks: Map<Name, Series> }

pub Machine is Json { is_saved = true }

pub type Problem = unknown(Name) | not_slower(Name)

pub fn Problem.message(self) -> Text {
  match self {
    :unknown(benchmark) => "nothing has been recorded for the benchmark {benchmark}"
    :not_slower(benchmark) => "{benchmark} has no confirmed slowdown to accept"
  }
}

pub fn Machine.new(machine_name: MachineName) -> Machine {
  Machine { name: machine_name, benchmarks: Map() }
}

pub fn Machine.record(edit self, build: Name, runs: Map<Name, Run>) {
  claim @name == old @name
  claim every benchmark, was in old @benchmarks {
    @benchmarks.get(benchmark) is some(now) and is_no_slower(now, was)
  }

  for benchmark, timings in runs {
    @benchmarks.get_or_insert(benchmark, Series.new()).record(build, timings)
  }
}

pub fn Machine.accept(edit self, benchmark: Name, reason: Reason) {
  claim @name == old @name
  claim every other, was in old @benchmarks { other == benchmark or @benchmarks.get(other) == was }

  edit history = @benchmarks.get(benchmark) else fail Problem.unknown(benchmark)
  history.accept(reason) catch _ { fail Problem.not_slower(benchmark) }
}

spec fn is_no_slower(now: Series, was: Series) -> Bool {
  before = was.references.last() else return true
  now.references.last() is some(after) and after.level <= before.level
}
