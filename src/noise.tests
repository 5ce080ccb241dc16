import random

// Forty builds of five timings. The deviations are fractions, and `level` gives each build's time.
fn history(between: F64, within: F64, level: fn(Int) -> F64) -> List<Run> {
  var rng = random.new(1)
  List.filled_by(40, at => {
    time = level(at) * (1.0 + between * rng.normal())
    List.filled_by(5, _ => (time * (1.0 + within * rng.normal())).to_int() else panic("it fits"))
  })
}

fn noise_of(builds: [Run]) -> Noise { learn(builds).estimate }

test "noise between builds is learned" {
  expect 15_000 < noise_of(history(0.02, 0.0, _ => 1e9)) < 30_000
}

test "with under 39 builds, noise within them is learned, even if the medians happen to agree" {
  expect 50_000 < noise_of(List.filled(38, [901, 1000, 1103])) < 150_000
}

test "with 39 builds, the same medians have the same noise, however their timings spread" {
  tight = history(each(0.0, 0.005, 0.02), 0.0, _ => 1e9)[..each(39, 40)].map(run.median)
  spread_out: List<Run> = tight.map(median => [median / 2, median, 2 * median + 1])
  expect noise_of(spread_out) == noise_of(tight.map(median => [median, median, median]))
}

test "a step or a drift isn't noise" {
  expect noise_of(history(0.001, 0.001, at => if at < 20 { 1e9 } else { 2e9 })) < 2000
  expect noise_of(history(0.001, 0.001, at => 1e9 * F64(1.01).powi(at))) < 2000
}

test "a stray timing or a stray build isn't noise" {
  var builds = history(0.001, 0.001, at => if at == 9 { 5e9 } else { 1e9 })
  builds[30][2] = each(1, 9_000_000_000_000)
  expect noise_of(builds) < 2000
}

test "a coarse timer's tick is noise, but timings that never vary have none" {
  expect noise_of(List.filled(40, [1000, 1000, 1000, 1000, 1100])) == 55_000
  expect noise_of(List.filled(40, [1000, 1000, 1000])) == 0
}

test "a stray timing doesn't hide a coarse timer's tick" {
  var builds: List<Run> = List.filled(each(10, 40), [1000, 1000, 1100])
  builds[each(0..10)][each(0..3)] = each(1, 1003, 10_030)
  expect noise_of(builds) == 55_000
}

test "with 39 builds, runs that look coarser than the timer have just its tick" {
  builds = List.filled<Run>(each(33, 34), [1000, 1000, 3000]) + List.filled(5, [1000, 1000, 1100])
  expect noise_of(builds) == if builds.size < 39 { 550_000 } else { 55_000 }
}

test "a tick is measured from the faster of the two timings, unless that's a stray" {
  expect noise_of(List.filled(40, [5, 6, 6])) == 110_000
  expect noise_of(List.filled(40, [1, 1000, 1000])) < 1000
}

test "any timings give a noise in range" (first: Run, second: Run, rest: List<Run>) {
  _ = learn([first, second] + rest)
}

test "the most extreme timings give a noise in range" {
  huge = Int.max_value()
  expect noise_of([[1, 1, 1], [huge, huge, huge], [1, 1, 1], [huge, 1, huge], [1, 1, huge]])
    > million
}

test "one stray build among the first five isn't noise" {
  var builds: List<Run> = List.filled(5, [1000, 1000, 1000])
  builds[each(0..5)] = [9000, 9000, 9000]
  expect noise_of(builds) == 0
}

test "the ceiling covers the estimate with any one timing replaced" (seed: u16) {
  var rng = random.new(seed)
  tick = [1, 10, 100][rng.below(3)]
  builds: List<Run> = List.filled_by(5 + rng.below(6), _ => {
    List.filled_by(3 + rng.below(3), _ => 1000 + tick * rng.below(1 + 100 / tick))
  })

  learned = learn(builds)
  for at, timings in builds {
    for position in 0..timings.size {
      var others = copy builds
      others[at][position] = [1, 1000 + rng.below(101), 10_003][rng.below(3)]
      expect noise_of(others) <= learned.ceiling
      expect learned.estimate <= learn(others).ceiling
    }
  }
}

test "the ceiling covers a stray that decides whether the timer is coarse" {
  var builds: List<Run> = List.filled(40, [1000, 1000, 1100])
  builds[0][2] = 1101
  builds[1][2] = 1101
  expect noise_of(builds) == 55_000
  builds[2][2] = 1101
  expect learn(builds) == Learned { estimate: 550, ceiling: 55_000 }
}

test "the ceiling is the estimate if no one timing could move anything" {
  learned = learn(history(0.02, 0.0, _ => 1e9))
  expect learned.ceiling == learned.estimate
}

test "with many builds, the ceiling is within a third of the estimate, even with a stray" {
  var builds = history(0.02, each(0.002, 0.01, 0.05), _ => 1e9)
  builds[30][2] = each(1, 9_000_000_000_000)
  learned = learn(builds)
  expect 3 * learned.ceiling <= 4 * learned.estimate
}
