// Writes saved histories for the tests. Times are in microseconds, and builds are named b1, b2 and
// so on. These types are apart from the program's, so a change to the saved form fails the tests.
import json { Json }
import server/scenarios { write_file }

data SavedMachine { name: Text, benchmarks: Map<Text, SavedSeries> }

pub data SavedSeries {
  builds: List<SavedBuild>,
  references: List<SavedReference>,
  noise: Int,
  noise_ceiling: Int?,
}

pub data SavedBuild { name: Text, first_run: List<Int> }
pub data SavedReference { level: Int, builds_seen: Int, cause: SavedCause, ceiling: Int? }
pub type SavedCause = first | improved | accepted(SavedAcceptance)
pub data SavedAcceptance { reason: Text, slowdown: SavedSlowdown }
pub data SavedSlowdown { level: Int, shape: Text?, first_build: Text?, last_build: Text? }

SavedMachine is Json

// A build's one run, or none if the benchmark wasn't measured in that build.
pub type Timings = [Int; 3]?

pub fn write_history(benchmarks: [(Text, SavedSeries)], machine: Str = "ci") {
  saved = SavedMachine { name: machine, benchmarks: Map.of_pairs(benchmarks) }
  write_file(".creepwatch/{machine}.json", json.encode(saved))
}

// The noise and its ceiling are in millionths.
pub fn saved_series(
  runs: [Timings],
  references: [SavedReference],
  noise: Int = 0,
  noise_ceiling: Int = 0,
) -> SavedSeries {
  var builds = List<SavedBuild>()
  for at, timings in runs {
    first_run = (timings else continue).map(picoseconds)
    builds.push(SavedBuild { name: "b{at + 1}", first_run })
  }

  SavedSeries { builds, references, noise, noise_ceiling }
}

// The form that was saved before there were ceilings.
pub fn without_ceilings(series: SavedSeries) -> SavedSeries {
  references = series.references.map(reference => SavedReference { ..reference, ceiling: none })
  SavedSeries { ..series, references, noise_ceiling: none }
}

// This many builds, whose timings are all this time.
pub fn flat(builds: Int, time: Int) -> List<Timings> { List.filled(builds, some([time; 3])) }

pub fn first(level: Int, ceiling: Int? = none) -> SavedReference {
  SavedReference {
    level: picoseconds(level),
    builds_seen: 5,
    cause: :first,
    ceiling: picoseconds(ceiling else level),
  }
}

pub fn improved(level: Int, builds_seen: Int) -> SavedReference {
  SavedReference { ..first(level), builds_seen, cause: :improved }
}

// With no `step_at`, the slowdown was a reference kept from older timings.
pub fn accepted(level: Int, builds_seen: Int, reason: Str, step_at: Text?) -> SavedReference {
  slowdown = SavedSlowdown {
    level: picoseconds(level),
    shape: if step_at is none { none } else { "step" },
    first_build: step_at,
    last_build: step_at,
  }

  cause = SavedCause.accepted(SavedAcceptance { reason, slowdown })
  SavedReference { ..first(level), builds_seen, cause }
}

fn picoseconds(microseconds: Int) -> Int { microseconds * 1_000_000 }

// Steps to 120ms, which was accepted with a zero-width space as its reason, and then to 150ms.
pub fn write_unreadable_acceptance() {
  runs = flat(5, 100_000) + flat(3, 120_000) + flat(3, 150_000)
  references = [first(100_000), accepted(120_000, 8, "\u{200b}", step_at: "b6")]
  write_history([("sort", saved_series(runs, references))])
}
