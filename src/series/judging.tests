// Tests which slowdowns are reported, and then which builds they name.
import random
import ../report
import ../samples { add_builds, add_run, anchored, exactly, recorded }

test "a creep of 1% a build is caught, though no build is far from the last" {
  expect anchored([1010, 1020, 1030, 1040]).finding() == :maybe_slower
  expect anchored([1010, 1020, 1030, 1040, 1050]).finding() == :slower
}

test "an alarm stands for as long as the slowdown does" {
  history = anchored(List.filled(200, 1100))
  expect history.finding() == :slower and history.levels() == [1000]
}

test "a reverted slowdown with round timings is reported when it lands again" {
  (good, slow) = (List.filled<Run>(5, [99, 100, 101]), List.filled<Run>(25, [100, 150, 200]))
  expect recorded(good + good + slow + good + slow[..4]).finding() == :slower
}

test "a slowdown is reported though each cold timing is just twice the others" {
  history = recorded(
    List.filled<Run>(each(10, 40), [20, 10, 10]) + List.filled<Run>(each(30, 100), [38, 19, 19])
  )
  expect history.finding() == :slower
}

test "a slowdown names its builds" {
  expect anchored([1000, 1200, 1200, 1200]).slowdown()
    == Slowdown { level: 1_200_000, shape: :step, first_build: "b7", last_build: "b7" }
  expect anchored([1010, 1020, 1030, 1040, 1050]).slowdown()
    == Slowdown { level: 1_040_000, shape: :drift, first_build: "b6", last_build: "b10" }
}

test "a large step isn't blamed for the slowdowns that came after it" {
  expect anchored(List.filled(7, 1500) + List.filled(8, 1800)).slowdown()
    == Slowdown { level: 1_800_000, shape: :drift, first_build: "b6", last_build: "b13" }
  expect anchored(List.filled_by(16, at => 1300 + 10 * at)).slowdown()
    == Slowdown { level: 1_430_000, shape: :drift, first_build: "b6", last_build: "b21" }
}

test "a step that was mostly fixed isn't blamed for the next one" {
  expect anchored(List.filled(3, 2000) + List.filled(20, 1030) + List.filled(5, 2000)).slowdown()
    == Slowdown { level: 2_000_000, shape: :drift, first_build: "b6", last_build: "b33" }
}

test "a step among the first five builds is traced back there" {
  var history = Series.new()
  add_builds(edit history, [1000, 1000, 1000] + List.filled(5, 1500))
  expect history.slowdown()?.first_build == "b4"
}

// The reference of 1000 has its five builds replaced with these, and three more come at `level`.
fn blamed_after_replacing(times: [Int; 5], level: Int) -> Name? {
  var history = anchored(List.filled(3, level))
  for at, time in times { history.replace("b{at + 1}", exactly(time)) }
  (history.slowdown() else panic("it's slower")).first_build
}

test "a build is still named if one of the five isn't slow, or the level is slow against them" {
  expect blamed_after_replacing([1021, 1500, 1500, 1500, 1500], 1500) is none
  expect blamed_after_replacing([1020, 1500, 1500, 1500, 1500], 1500) == "b1"
  expect blamed_after_replacing([1500; 5], each(1100, 1530)) is none
  expect blamed_after_replacing([1500; 5], 1531) == "b1"
}

// All five of a reference's builds are measured again, and turn out to be as slow as those since.
test "a build is only blamed if the benchmark is slower than its reference's builds" (seed: u16) {
  var rng = random.new(seed)
  var history = match each("first", "improved", "accepted") {
    "first" => anchored([])
    "improved" => anchored(List.filled(5, 500))
    else => {
      var slower = anchored(List.filled(3 + rng.below(3), 1200))
      slower.accept("checks bounds")
      slower
    }
  }

  (level, is_replaced) = (1300 + rng.below(1000), rng.chance(0.5))
  for build in copy history.builds.last_items(5) {
    timings: Run = List.filled(4, level * (995 + rng.below(11)))
    if is_replaced {
      history.replace(build.name, timings)
    } else {
      history.record(build.name, timings)
    }
  }

  for _ in 0..3 + rng.below(5) {
    add_run(edit history, List.filled(3, level * (995 + rng.below(11))))
  }

  history.accept("measured again")
  expect not report.describe_reference(history, history.references.size - 1).contains("build")
}
