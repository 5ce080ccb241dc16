// All the history of one machine. Nothing in the program combines two of these.
import json { Json }
import ./name { MachineName, Name }
import ./run { Run }
import ./series { NewReason, Series }

pub type Machine { pub readonly name: MachineName, pub readonly benchmarks: Map<Name, Series> }

pub Machine is Json { is_saved = true }

pub type Problem = unknown(Name) | unknown_builds | not_slower(Name)

pub fn Problem.message(self) -> Text {
  match self {
    :unknown(benchmark) => "nothing has been recorded for the benchmark {benchmark}"
    :unknown_builds => "nothing has been recorded for any of those builds on this machine"
    :not_slower(benchmark) => "{benchmark} has no confirmed slowdown to accept"
  }
}

pub fn Machine.new(machine_name: MachineName) -> Machine {
  Machine { name: machine_name, benchmarks: Map() }
}

// True if some benchmark has timings for one of these builds.
pub fn Machine.has_any_build(self, names: Set<Name>) -> Bool {
  @benchmarks.any((_, history) => history.builds.any(build => names.has(build.name)))
}

// What a run does to the runs that its build has already.
pub type Mode = add | replace

// Gives each benchmark its run. Returns how many of the runs were ignored as retries.
pub fn Machine.record(edit self, build: Name, runs: Map<Name, Run>, mode: Mode) -> Int {
  claim @name == old @name
  claim every benchmark, was in old @benchmarks {
    @benchmarks.get(benchmark) is some(now) and is_no_slower(now, was)
  }

  // The benchmarks that aren't named are left alone.
  claim every other: Name {
    runs.has(other) or @benchmarks.get(other) == (old @benchmarks).get(other)
  }

  // No build gets a second place.
  claim every benchmark, now in @benchmarks {
    now.has_each_build_once()
      or ((old @benchmarks).get(benchmark) is some(was) and not was.has_each_build_once())
  }

  // An added run goes to its own benchmark, and no earlier run is lost.
  claim if mode is :add {
    every benchmark, timings in runs {
      @benchmarks.get(benchmark) is some(now) and has_run(now, build, timings)
    }
  }

  claim if mode is :add {
    every benchmark, was in old @benchmarks {
      @benchmarks.get(benchmark) is some(now) and now.keeps_runs_of(was)
    }
  }

  // A replacing run takes the place of its own benchmark's build, and is never a retry.
  claim if mode is :replace {
    every benchmark, timings in runs {
      @benchmarks.get(benchmark) is some(now)
        and now.is_replacement_of(
          (old @benchmarks).get(benchmark) else Series.new(),
          build,
          timings,
        )
    }
  }

  claim if mode is :replace { result == 0 }

  var retries = 0
  for benchmark, timings in runs {
    edit history = @benchmarks.get_or_insert(benchmark, Series.new())
    match mode {
      :add => {
        if history.has_run(build, timings) { retries += 1 }
        history.record(build, timings)
      }
      :replace => history.replace(build, timings)
    }
  }

  retries
}

pub fn Machine.accept(edit self, benchmark: Name, reason: NewReason) {
  claim @name == old @name
  claim every other, was in old @benchmarks { other == benchmark or @benchmarks.get(other) == was }
  claim succeeds == ((old @benchmarks).get(benchmark) is some(was) and was.slowdown() is not none)
  claim if succeeds {
    (old @benchmarks).get(benchmark) is some(was)
      and @benchmarks.get(benchmark) is some(now)
      and now.builds == was.builds
      and now.references.last() is some(added)
      and added.level == was.slowdown()?.level
      and added.cause is :accepted(acceptance)
      and acceptance.reason == reason
  }

  edit history = @benchmarks.get(benchmark) else fail Problem.unknown(benchmark)
  history.accept(reason) catch _ { fail Problem.not_slower(benchmark) }
}

spec fn has_run(history: Series, build: Name, timings: Run) -> Bool {
  history.builds.any(each => each.name == build and series.runs_of(each).has(timings))
}

spec fn is_no_slower(now: Series, was: Series) -> Bool {
  before = was.references.last() else return true
  now.references.last() is some(after) and after.level <= before.level
}
