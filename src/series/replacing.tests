// Tests replacing a build, with examples and then against a slow model.
import random
import ../samples { add_builds, add_run, anchored, exactly, recorded }

test "a replaced build keeps its place, and has just the new run" {
  var history = anchored([1500, 1010])
  history.record("b6", exactly(1600))
  history.replace("b6", exactly(each(990, 1500, 1600)))
  expect history.builds.map(build => build.timings().size) == List.filled(7, 3)
  history.replace("b6", exactly(990))
  expect history == anchored([990, 1010])
}

const early_runs: List<Run> = List.filled_by(8, at => [900 + 7 * at, 1000 + at * at, 1101])

test "replacing a build that's new records it as usual" {
  var history = recorded(early_runs[..each(0..early_runs.size)]), usual = copy history
  history.replace("next", [1000, 1050, 1100])
  usual.record("next", [1000, 1050, 1100])
  expect history == usual
}

test "after a replacement, the noise isn't relearned until the next new build" {
  var history = recorded(early_runs[..each(5, 8)])
  before = (history.noise, history.noise_ceiling)
  for number in 1..=history.builds.size { history.replace("b{number}", exactly(1)) }
  expect (history.noise, history.noise_ceiling) == before and history.noise > 0
  add_builds(edit history, [1])
  expect (history.noise, history.noise_ceiling) == (0, 0)
}

test "a reference follows a correction of any of its five builds, and of no other" {
  var history = anchored([800, 800, 800, 800, 800, 800])
  for number in [6, 10] { history.record("b{number}", List.filled(5, 700_000)) }
  number = each(5, 7, 8, 9, 11)
  history.replace("b{number}", exactly(750))
  expect history.levels() == [1000, if 6 <= number <= 10 { 750 } else { 800 }]
}

test "a reference that's no longer in force isn't corrected" {
  var history = anchored([800, 800, 800, 800, 800])
  before = copy history.references
  for number in 1..=5 { history.replace("b{number}", exactly(900)) }
  expect history.references == before
}

test "a correction that would be slower leaves the reference, until that's accepted" {
  var history = anchored(List.filled(each(0, 5), 800) + [1200, 1200, 1200])
  before = copy history.references
  seen = before[before.size - 1].builds_seen
  for number in seen - 4..=seen { history.replace("b{number}", exactly(1200)) }
  expect history.references == before and history.finding() == :slower

  history.accept("the first timings had the wrong flags")
  expect history.levels().last() == 1200
}

test "a correction lowers the reference as far as one timing allows, and its ceiling as two do" {
  var history = Series.new()
  add_builds(edit history, [1100, 1100, 1100, 1000, 1000, 1100, 1100, 1100])
  history.replace("b1", [1_000_000, 1_000_000, 1_100_000])
  expect history.levels() == [1100] and history.finding() == :steady
  history.replace("b1", exactly(1000))
  expect history.levels() == [1000] and history.finding() == :likely_slower
  history.replace("b2", exactly(1000))
  expect history.levels() == [1000] and history.finding() == :slower

  // Neither rises again.
  history.replace("b2", [1, 1_100_000, 9_000_000])
  expect history.levels() == [1000] and history.finding() == :slower
}

test "a correction lowers a ceiling, even if the reference is lower already" {
  var history = recorded([[1, 1_000_000, 1_300_000]] + [1000, 1000, 1300, 1300].map(exactly))
  expect (history.levels(), history.references[0].ceiling) == ([1000], 1_300_000)
  for build in ["b4", "b5", "b1"] { history.replace(build, exactly(1100)) }
  expect (history.levels(), history.references[0].ceiling) == ([1000], 1_100_000)
}

// A slow model of replacing a build, from README.md's words. It shares no rule with the code.
data Model { builds: List<Build>, references: List<Reference> }

fn middle(times: [Int]) -> Int { times.sorted()[(times.size - 1) / 2] }

fn level_of(runs: [Run]) -> Int { middle(runs.map(timings => middle(timings))) }

// These runs, for each way to make one timing as slow as can be.
fn with_each_stray(runs: [Run]) -> List<List<Run>> {
  var ways = List<List<Run>>()
  for at, timings in runs {
    for position in 0..timings.size {
      var changed = copy runs
      changed[at][position] = 1_000_000_000
      ways.push(changed)
    }
  }

  ways
}

// The highest that this many changed timings could take the median of these runs.
fn highest_with(strays: Int, runs: [Run]) -> Int {
  if strays == 0 { return level_of(runs) }

  levels = with_each_stray(runs).map(changed => highest_with(strays - 1, changed))
  levels.max() else panic("it has some")
}

fn Model.five_before(self, seen: Size) -> List<Run> {
  @builds[seen - 5..seen].map(build => build.timings())
}

fn are_all_fast(runs: [Run], level: Int, deviation: Int) -> Bool {
  runs.all(
    timings => 1_000_000 * level > (1_000_000 + max(20_000, 2 * deviation)) * middle(timings)
  )
}

fn Model.replace(edit self, build_name: Name, timings: Run, deviation: Int) {
  for edit build in @builds {
    if build.name == build_name { (build.first_run, build.reruns) = (timings, []) }
  }

  was = @references.pop() else return
  basis = @builds[was.builds_seen - 5..was.builds_seen].map(build => build.name)
  var now = copy was
  if was.cause is :first | :improved and basis.has(build_name) {
    runs = @five_before(was.builds_seen)
    now.level = min(was.level, highest_with(1, runs))
    now.ceiling = min(was.ceiling else was.level, highest_with(2, runs))
  }

  @references.push(now)

  later = @builds[now.builds_seen..].map(build => build.timings())
  has_five = later.size >= 5
    and with_each_stray(later.last_items(5)).all(runs => are_all_fast(runs, now.level, deviation))
  has_six = later.size >= 6 and are_all_fast(later.last_items(6), now.level, deviation)
  if has_five or has_six {
    runs = @five_before(@builds.size)
    (level, ceiling) = (level_of(runs), highest_with(1, runs))
    @references.push(Reference { level, builds_seen: @builds.size, cause: :improved, ceiling })
  }
}

// Mostly near this time, and otherwise a fifth off, as on a busy machine or with the wrong flags.
fn drawn_run(edit rng: random.Rng, nanoseconds: Int) -> Run {
  level = nanoseconds * [10, 10, 10, 10, 8, 12][rng.below(6)]
  List.filled_by(3 + rng.below(2), _ => {
    if rng.chance(0.1) { [1, 5_000_000][rng.below(2)] } else { level * (99 + rng.below(3)) + 1 }
  })
}

test "replacing agrees with a slow model, and doing it twice is doing it once" (seed: u16) {
  set_time_limit(120s)
  var rng = random.new(seed), history = Series.new(), time = 1000
  for _ in 0..30 {
    if rng.chance(0.15) { time = 400 + 200 * rng.below(6) }
    add_run(edit history, drawn_run(edit rng, time))
    if rng.chance(0.3) {
      history.accept("why not") catch _ {}
    }

    recent = history.builds.last_items(12).map(build => build.name)
    if rng.chance(0.3) {
      history.record(recent[rng.below(recent.size)], drawn_run(edit rng, time))
    }

    (build_name, timings) = (recent[rng.below(recent.size)], drawn_run(edit rng, time))
    (estimate, ceiling) = (history.noise, history.noise_ceiling)
    var model = Model { builds: history.builds, references: history.references }
    model.replace(build_name, timings, max(estimate, ceiling))
    for _ in 0..2 {
      history.replace(build_name, timings)
      expect Model { builds: history.builds, references: history.references } == model
      expect (history.noise, history.noise_ceiling) == (estimate, ceiling)
    }
  }
}
