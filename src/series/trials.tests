// These tests try many seeded histories, since the rules can only be right most of the time.
import random
import ../run { Run }
import ../series { Series, Slowdown }
import ../samples { add_builds, add_run, anchored, noisy_run, recorded }

// Returns how many builds it takes to raise an alarm, or none if 100 don't.
fn first_alarm(next_run: fn(Int) -> Run) -> Int? {
  var history = Series.new()
  for number in 1..=100 {
    add_run(edit history, next_run(number))
    if history.finding() == :slower { return number }
  }

  none
}

fn first_alarms(deviation: F64, time: fn(Int) -> F64) -> List<Int> {
  var rng = random.new(7), alarms = List<Int>()
  for _ in 0..100 {
    if first_alarm(number => noisy_run(edit rng, time(number), deviation)) is some(number) {
      alarms.push(number)
    }
  }

  alarms
}

// Noise alone passes.

test "noise alone seldom raises an alarm in 100 builds" {
  set_time_limit(120s)
  expect first_alarms(each(0.005, 0.02, 0.1), _ => 1000.0).size <= 3
}

test "noise alone seldom names a slowdown, or leaves a doubt" {
  set_time_limit(120s)
  deviation = each(0.005, 0.02, 0.1)
  var rng = random.new(7), named = 0, doubts = 0
  for _ in 0..100 {
    var history = Series.new(), is_named = false
    for _ in 0..100 {
      add_run(edit history, noisy_run(edit rng, 1000.0, deviation))
      finding = history.finding() else continue
      if finding.is_slowdown() { is_named = true }
      if not finding.is_calm() { doubts += 1 }
    }

    if is_named { named += 1 }
  }

  expect named <= 3 and doubts <= 200
}

test "timings that vary only within a run seldom name a slowdown" {
  set_time_limit(120s)
  timings = each(3, 5, 10)
  var rng = random.new(7), named = 0
  for _ in 0..100 {
    var history = Series.new(), is_named = false
    for _ in 0..100 {
      add_run(edit history, List.filled_by(timings, _ => {
        (1e9 * (0.05 * rng.normal()).exp()).to_int() else panic("it fits")
      }))

      if history.slowdown() is not none { is_named = true }
    }

    if is_named { named += 1 }
  }

  expect named <= 3
}

test "a coarse timer seldom raises an alarm" {
  var rng = random.new(7), alarms = 0
  for _ in 0..100 {
    alarm = first_alarm(_ => List.filled_by(5, _ => if rng.chance(0.4) { 1100 } else { 1000 }))
    if alarm is not none { alarms += 1 }
  }

  expect alarms <= 3
}

test "a coarse timer keeps its allowance after 40 builds, even with cold timings" (seed: u16) {
  set_time_limit(120s)
  var rng = random.new(seed), history = Series.new()
  for number in 1..=60 {
    median = if number <= 50 { 1000 } else { 1100 }
    add_run(edit history, [1000, median, 1100 + 100 * rng.below(30)])
    expect history.finding() is none | some(:steady)
  }
}

// Steps and creep are caught in noise.

test "a step of 10% in 1% of noise is confirmed at its third build" {
  alarms = first_alarms(0.01, number => if number > 20 { 1100.0 } else { 1000.0 })
  expect alarms.size == 100 and alarms.count(number => number == 23) >= 95
}

test "a creep of 1% a build in 2% of noise is caught within 20 builds" {
  alarms = first_alarms(0.02, number => 1000.0 * F64(1.01).powi(max(number - 20, 0)))
  expect alarms.count(number => 20 < number <= 40) >= 97
}

test "a creep of 0.1% a build in 1% of noise is caught within 70 builds" {
  alarms = first_alarms(0.01, number => 1000.0 * F64(1.001).powi(max(number - 20, 0)))
  expect alarms.count(number => 20 < number <= 90) >= 97
}

// A build is up to 3% off this time, and each of its three timings up to 3% off the build.
fn bounded_run(edit rng: random.Rng, nanoseconds: Int) -> Run {
  level = nanoseconds * (970 + rng.below(61))
  List.filled_by(3, _ => level * (970 + rng.below(61)) / 1000)
}

// With few builds the noise's ceiling is wide, so an early step may only be "slower?" at first.
test "a lasting step of 20% or more keeps its alarm, however early it came" {
  set_time_limit(120s)
  start = each(6, 8, 12, 21)
  var rng = random.new(start)
  for _ in 0..100 {
    slow = 1200 + rng.below(100)
    var history = Series.new()
    for number in 1..=60 {
      add_run(edit history, bounded_run(edit rng, if number < start { 1000 } else { slow }))
      if number > 30 { expect history.finding() == :slower }
    }
  }
}

// Timings that are cold, erratic, spread out or round don't hide a slowdown.

// Each run has two timings within 0.5% of this time, and a cold one that's up to 11 times as slow.
fn add_cold_builds(edit history: Series, edit rng: random.Rng, count: Int, nanoseconds: Int) {
  for _ in 0..count {
    var timings: Run = List.filled_by(3, _ => nanoseconds * (995 + rng.below(11)))
    timings[rng.below(3)] = nanoseconds * (1100 + rng.below(9900))
    add_run(edit history, timings)
  }
}

test "cold timings don't hide a step from any kind of reference" (seed: u16) {
  var rng = random.new(seed), history = Series.new()
  match each("first", "improved", "accepted") {
    "first" => add_cold_builds(edit history, edit rng, 10, 1000)
    "improved" => {
      add_cold_builds(edit history, edit rng, 10, 1200)
      add_cold_builds(edit history, edit rng, 6, 1000)
      expect history.references[1].cause is :improved
    }
    else => {
      add_cold_builds(edit history, edit rng, 10, 800)
      add_cold_builds(edit history, edit rng, 3 + rng.below(4), 1000)
      history.accept("checks bounds")
    }
  }

  add_cold_builds(edit history, edit rng, rng.below(4), 1000)
  add_cold_builds(edit history, edit rng, 3, 1100 + rng.below(200))
  expect history.finding() == :slower
}

test "a slowdown that's erratic isn't learned as noise" {
  var history = anchored([]), rng = random.new(7)
  for _ in 0..100 { add_builds(edit history, [1100 + rng.below(2000)]) }
  expect history.finding() == :slower
}

test "an erratic slowdown isn't learned as noise when the timings vary too" {
  var rng = random.new(7), alarms = 0
  for _ in 0..20 {
    history = recorded(List.filled_by(80, at => {
      noisy_run(edit rng, if at < 20 { 1000.0 } else { 1100.0 + 2000.0 * rng.float() }, 0.01)
    }))

    if history.finding() == :slower { alarms += 1 }
  }

  expect alarms == 20
}

// These timings are in microseconds, and each is moved by up to `jitter` millionths of itself.
fn add_jittered(edit history: Series, edit rng: random.Rng, jitter: Int, timings: [Int; 3]) {
  add_run(
    edit history,
    timings.map(time => time * (1_000_000 - jitter + rng.below(2 * jitter + 1))),
  )
}

test "a reverted slowdown is reported when it lands again" (seed: u16) {
  set_time_limit(120s)
  jitter = each(0, 5000)
  (good, slow) = ([99_000, 100_000, 101_000], [110_000, 151_000, 200_000])
  var rng = random.new(seed), history = Series.new()
  for number in 1..=140 {
    is_slow = 10 < number <= 35 or number > 40
    add_jittered(edit history, edit rng, jitter, if is_slow { slow } else { good })
    if number >= 40 {
      expect history.yardstick() is some(usual) and usual.noise < 10_000
    }

    if number >= 44 {
      expect history.finding() == :slower
      expect history.slowdown()
        is some(Slowdown { shape: some(:step), first_build: some("b41"), .. })
    }
  }
}

test "a creep is reported though its timings spread out as it goes" (seed: u16) {
  set_time_limit(120s)
  jitter = each(0, 5000)
  var rng = random.new(seed), history = Series.new()
  for number in 1..=210 {
    k = max(number - 10, 0)
    add_jittered(edit history, edit rng, jitter, [98_000, 100_000 + 500 * k, 102_000 + 1000 * k])
    if number >= 40 {
      expect history.yardstick() is some(usual) and usual.noise < 10_000
    }

    if number >= 60 { expect history.finding() == :slower }
  }

  slowdown = history.slowdown() else panic("it's slower")
  expect slowdown.shape == :drift and slowdown.last_build == "b210"

  // Jitter blurs where it began, but the range has every build that's 2% slower.
  if jitter == 0 { expect slowdown.first_build == "b11" }
  expect history.builds[..14].any(build => build.name == slowdown.first_build)
}

// A run of three, five or seven timings with this median. The others are evenly spaced, down to
// `below` thousandths of it and up to `above`.
fn spread_run(median: Int, side: Int, below: Int, above: Int) -> Run {
  List.filled_by(2 * side + 1, at => {
    median + median * (at - side) * (if at < side { below } else { above }) / (1000 * side) + at
  })
}

// Each stretch of builds is good or slow, and flat or creeping, and has a spread of its own.
test "from b40, a lasting slowdown in smooth medians is reported, however timings spread" (
  seed: u16,
) {
  set_time_limit(120s)
  var rng = random.new(seed), history = Series.new(), level = 1_000_000_000
  side = 1 + rng.below(3)
  while history.builds.size < 80 {
    (below, above, creep) = (rng.below(900), rng.below(3000), rng.below(2) * rng.below(6))
    for _ in 0..5 + rng.below(25) {
      level += level * creep / 1000
      median = level + level * (rng.below(10_001) - 5000) / 1_000_000
      add_run(edit history, spread_run(median, side, below, above))
      reference = (history.yardstick() else continue).reference
      if history.builds.size >= 40
          and history.builds.last_items(3).all(build => 100 * build.median() > 105 * reference) {
        expect history.slowdown() is not none
      }
    }

    if rng.chance(0.6) {
      level = 1_000_000_000 + rng.below(2) * rng.below(1_000_000_000)
    }
  }
}

// Every timing is a multiple of half the median, as if the timer were that coarse.
fn round_run(edit rng: random.Rng, median: Int) -> Run {
  [median / 2 * (1 + rng.below(2)), median, median / 2 * (3 + rng.below(6))]
}

// The two levels have no large factor in common, so no coarse timer could give both.
test "from b40, round timings don't hide a slowdown that the timer can show" (seed: u16) {
  set_time_limit(120s)
  var rng = random.new(seed), history = Series.new()
  (good, slow) = (2 * 1009, 2 * (1100 + rng.below(900)))
  for _ in 0..5 + rng.below(40) { add_run(edit history, round_run(edit rng, good)) }
  for _ in 0..rng.below(30) { add_run(edit history, round_run(edit rng, slow)) }
  for _ in 0..5 + rng.below(10) { add_run(edit history, round_run(edit rng, good)) }
  for count in 1..=60 {
    add_run(edit history, round_run(edit rng, slow))
    if history.builds.size >= 44 and count >= 6 { expect history.slowdown() is not none }
  }
}
