// All the history of one machine. Nothing in the program combines two of these.
import json { Json }
import ./name { MachineName, Name }
import ./run { Run }
import ./series { NewReason, Series }

pub type Machine { pub readonly name: MachineName, pub readonly benchmarks: Map<Name, Series> }

pub Machine is Json { is_saved = true }

pub type Problem = unknown(Name) | unknown_builds | not_slower(Name)

pub fn Problem.message(self) -> Text {
  match self {
    :unknown(benchmark) => "nothing has been recorded for the benchmark {benchmark}"
    :unknown_builds => "nothing has been recorded for any of those builds on this machine"
    :not_slower(benchmark) => "{benchmark} has no confirmed slowdown to accept"
  }
}

pub fn Machine.new(machine_name: MachineName) -> Machine {
  Machine { name: machine_name, benchmarks: Map() }
}

// True if some benchmark has timings for one of these builds.
pub fn Machine.has_any_build(self, names: Set<Name>) -> Bool {
  @benchmarks.any((_, history) => history.builds.any(build => names.has(build.name)))
}

// How many of these runs `record` would ignore, because it has them already.
pub fn Machine.count_retries(self, build: Name, runs: Map<Name, Run>) -> Int {
  runs.count((benchmark, timings) => {
    @benchmarks.get(benchmark) is some(history) and history.has_run(build, timings)
  })
}

pub fn Machine.record(edit self, build: Name, runs: Map<Name, Run>) {
  claim @name == old @name
  claim every benchmark, was in old @benchmarks {
    @benchmarks.get(benchmark) is some(now) and is_no_slower(now, was)
  }

  // Each run goes to its own benchmark, and the benchmarks that aren't named are left alone.
  claim every benchmark, timings in runs {
    @benchmarks.get(benchmark) is some(now) and has_run(now, build, timings)
  }

  claim every other: Name {
    runs.has(other) or @benchmarks.get(other) == (old @benchmarks).get(other)
  }

  // No earlier run is lost, and no build gets a second place.
  claim every benchmark, was in old @benchmarks {
    @benchmarks.get(benchmark) is some(now) and now.keeps_runs_of(was)
  }

  claim every benchmark, now in @benchmarks {
    now.has_each_build_once()
      or ((old @benchmarks).get(benchmark) is some(was) and not was.has_each_build_once())
  }

  for benchmark, timings in runs {
    @benchmarks.get_or_insert(benchmark, Series.new()).record(build, timings)
  }
}

pub fn Machine.replace(edit self, build: Name, runs: Map<Name, Run>) {
  claim @name == old @name
  claim every benchmark, was in old @benchmarks {
    @benchmarks.get(benchmark) is some(now) and is_no_slower(now, was)
  }

  // Each run replaces its own benchmark's build, and the other benchmarks are left alone.
  claim every benchmark, timings in runs {
    @benchmarks.get(benchmark) is some(now)
      and now.is_replacement_of((old @benchmarks).get(benchmark) else Series.new(), build, timings)
  }

  claim every other: Name {
    runs.has(other) or @benchmarks.get(other) == (old @benchmarks).get(other)
  }

  // No build gets a second place.
  claim every benchmark, now in @benchmarks {
    now.has_each_build_once()
      or ((old @benchmarks).get(benchmark) is some(was) and not was.has_each_build_once())
  }

  for benchmark, timings in runs {
    @benchmarks.get_or_insert(benchmark, Series.new()).replace(build, timings)
  }
}

pub fn Machine.accept(edit self, benchmark: Name, reason: NewReason) {
  claim @name == old @name
  claim every other, was in old @benchmarks { other == benchmark or @benchmarks.get(other) == was }
  claim succeeds == ((old @benchmarks).get(benchmark) is some(was) and was.slowdown() is not none)
  claim if succeeds {
    (old @benchmarks).get(benchmark) is some(was)
      and @benchmarks.get(benchmark) is some(now)
      and now.builds == was.builds
      and now.references.last() is some(added)
      and added.level == was.slowdown()?.level
      and added.cause is :accepted(acceptance)
      and acceptance.reason == reason
  }

  edit history = @benchmarks.get(benchmark) else fail Problem.unknown(benchmark)
  history.accept(reason) catch _ { fail Problem.not_slower(benchmark) }
}

spec fn has_run(history: Series, build: Name, timings: Run) -> Bool {
  history.builds.any(each => each.name == build and series.runs_of(each).has(timings))
}

spec fn is_no_slower(now: Series, was: Series) -> Bool {
  before = was.references.last() else return true
  now.references.last() is some(after) and after.level <= before.level
}
