// All the history of one machine. Nothing in the program combines two of these.
import json { Json }
import ./name { MachineName, Name }
import ./run { Run }
import ./series { Series }

pub type Machine { pub readonly name: MachineName, pub readonly benchmarks: Map<Name, Series> }

pub Machine is Json { is_saved = true }

pub data UnknownBenchmark { name: Name }

pub fn Machine.new(machine_name: MachineName) -> Machine {
  Machine { name: machine_name, benchmarks: Map() }
}

pub fn Machine.record(edit self, build: Name, runs: Map<Name, Run>) {
  claim @name == old @name
  claim every benchmark, was in old @benchmarks {
    @benchmarks.get(benchmark) is some(now) and is_no_slower(now, was)
  }

  for benchmark, timings in runs {
    @benchmarks.get_or_insert(benchmark, Series.new()).record(build, timings)
  }
}

spec fn is_no_slower(now: Series, was: Series) -> Bool {
  before = was.references.last() else return true
  now.references.last() is some(after) and after.level <= before.level
}
