import random

// Forty builds of five timings. The deviations are fractions, and `level` gives each build's time.
fn history(between: F64, within: F64, level: fn(Int) -> F64) -> List<Run> {
  var rng = random.new(1)
  List.filled_by(40, at => {
    time = level(at) * (1.0 + between * rng.normal())
    List.filled_by(5, _ => (time * (1.0 + within * rng.normal())).to_int() else panic("it fits"))
  })
}

test "noise between builds is learned" {
  expect 15_000 < learn(history(0.02, 0.0, _ => 1e9)) < 30_000
}

test "noise within builds is learned, even if the medians happen to agree" {
  expect 50_000 < learn(List.filled(40, [901, 1000, 1103])) < 150_000
}

test "a step or a drift isn't noise" {
  expect learn(history(0.001, 0.001, at => if at < 20 { 1e9 } else { 2e9 })) < 2000
  expect learn(history(0.001, 0.001, at => 1e9 * F64(1.01).powi(at))) < 2000
}

test "a stray timing or a stray build isn't noise" {
  var builds = history(0.001, 0.001, at => if at == 9 { 5e9 } else { 1e9 })
  builds[30][2] = each(1, 9_000_000_000_000)
  expect learn(builds) < 2000
}

test "a coarse timer's tick is noise, but timings that never vary have none" {
  expect learn(List.filled(40, [1000, 1000, 1000, 1000, 1100])) == 55_000
  expect learn(List.filled(40, [1000, 1000, 1000])) == 0
}

test "a stray timing doesn't hide a coarse timer's tick" {
  var builds: List<Run> = List.filled(10, [1000, 1000, 1100])
  builds[each(0..10)][each(0..3)] = each(1, 1003, 10_030)
  expect learn(builds) == 55_000
}

test "a tick is measured from the faster of the two timings, unless that's a stray" {
  expect learn(List.filled(40, [5, 6, 6])) == 110_000
  expect learn(List.filled(40, [1, 1000, 1000])) < 1000
}

test "any timings give a noise in range" (first: Run, second: Run, rest: List<Run>) {
  _ = learn([first, second] + rest)
}

test "the most extreme timings give a noise in range" {
  huge = Int.max_value()
  expect learn([[1, 1, 1], [huge, huge, huge], [1, 1, 1], [huge, 1, huge], [1, 1, huge]]) > million
}
