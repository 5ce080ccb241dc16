import random

// Five builds at the reference of 1000 come first, so the first of these has position 5.
fn onset(times: [Timing], level: Timing) -> (Shape, Int, Int) {
  medians: List<Timing> = List.filled(5, 1000) + times
  found = locate(medians, Yardstick { reference: 1000, noise: 0 }, level)
  (found.shape, found.first, found.last)
}

test "a step is blamed on one build" {
  expect onset([1000, 1200, 1200, 1200], 1200) == (:step, 6, 6)
}

test "a stray build on either side doesn't move a step" {
  expect onset([5000, 1000, 1200, 1200, 1200], 1200) == (:step, 7, 7)
  expect onset([1200, 1200, 1000, 1200, 1200], 1200) == (:step, 5, 5)
}

test "a slowdown that was fixed isn't blamed for a later one" {
  expect onset([2000, 2000, 2000, 2000, 1000, 1000, 1100, 1100, 1100], 1100) == (:step, 11, 11)
}

test "a drift runs from its first build to the latest" {
  expect onset([1000, 1010, 1020, 1030, 1040, 1050], 1040) == (:drift, 6, 10)
}

test "a drift that has ended leaves out the builds since" {
  expect onset([1010, 1020, 1030] + List.filled(10, 1040), 1040) == (:drift, 5, 8)
}

test "two steps are both in the range" {
  expect onset([1050, 1050, 1050] + List.filled(10, 1500), 1500) == (:drift, 5, 8)
}

// Up to six stairs, which end in a slowdown. A fall that's brief may be stray builds, so unless the
// stairs only rise, each lasts for five builds or more.
fn stairs(edit rng: random.Rng) -> List<Timing> {
  var heights: List<Timing> = List.filled_by(rng.below(6), _ => 1000 + rng.below(800))
  heights.push(1030 + rng.below(800))
  is_rising = rng.chance(0.5)
  if is_rising { heights.sort() }

  shortest = if is_rising { 1 } else { 5 }
  heights.flat_map(height => List.filled(shortest + rng.below(8), height))
    + List.filled(2, heights[heights.size - 1])
}

test "the builds outside the range have no part in the slowdown" (seed: u16) {
  var rng = random.new(seed)
  times = stairs(edit rng)
  level = times[times.size - 1]
  (_, first, last) = onset(times, level)

  // It's at the reference just before the range, and at its level from the end of the range on.
  medians: List<Timing> = List.filled(5, 1000) + times
  expect medians[first - 1] <= 1020
  for median in medians[last..] { expect 1021 * median >= 1000 * level }
}

// Locates the slowdown in 200 seeded histories with 1% of noise, which first changes at
// position 20.
fn noisy_onsets(builds: Size, level: F64, slowdown: fn(Int) -> F64) -> List<Onset> {
  var rng = random.new(3)
  List.filled_by(200, _ => {
    medians = List.filled_by(builds, at => {
      micros(1.0 + 0.01 * rng.normal() + if at < 20 { 0.0 } else { slowdown(at - 19) })
    })

    locate(medians, Yardstick { reference: micros(1.0), noise: 10_000 }, micros(1.0 + level))
  })
}

fn micros(time: F64) -> Timing { (time * 1e6).to_int() else panic("it fits") }

test "a large step in noise is blamed on the right build" {
  expect noisy_onsets(23, 0.1, _ => 0.1).count(found => found.first == found.last == 20) >= 195
}

test "a large step in noise is still blamed on the right build long afterwards" {
  expect noisy_onsets(300, 0.1, _ => 0.1).count(found => found.first == found.last == 20) >= 195
}

test "a small step in noise is within the range" {
  expect noisy_onsets(30, 0.04, _ => 0.04).count(found => found.first <= 20 <= found.last) >= 185
}

test "a drift in noise is seldom blamed on one build" {
  onsets = noisy_onsets(26, 0.05, builds => 0.01 * F64(builds))
  expect onsets.count(found => found.shape == :drift and 14 <= found.first <= 23) >= 185
}
