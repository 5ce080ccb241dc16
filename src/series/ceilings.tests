// Tests what the ceilings are for: that one stray timing raises no alarm and tightens no reference.
// Examples come first, and then generated histories.
import random
import ../samples { add_builds, add_run, anchored, exactly, recorded }

const mostly_100: Run = [100_000, 100_000, 110_000]
const mostly_110: Run = [100_000, 110_000, 110_000]

test "with a coarse timer, a stray in an earlier build raises no alarm" {
  var runs = List.filled(10, mostly_100) + List.filled(3, mostly_110)
  expect recorded(runs).finding() == :steady
  runs[7][2] = 1_003_000
  expect recorded(runs).finding() == :steady
}

test "with a coarse timer, a stray in an earlier build doesn't lower the reference" {
  var runs = List.filled(10, mostly_110) + List.filled(5, mostly_100)
  expect recorded(runs).levels() == [110]
  runs[7][2] = 1_003_000
  expect recorded(runs).levels() == [110]
}

test "with a fine timer, a stray in an earlier build raises no alarm" {
  var runs: List<Run> = [
    [1011, 954, 996],
    [1029, 959, 971],
    [1006, 985, 992],
    [977, 960, 970],
    [973, 980, 978],
    [1058, 1053, 1015],
    [1051, 1061, 1018],
    [1039, 1035, 1056],
    [990, 1068, 1063],
    [1048, 1054, 1054],
  ]
  expect recorded(runs[..each(5..=10)]).finding() == :steady
  runs[7][1] = 10_000
  expect recorded(runs).finding() == :likely_slower
}

test "a stray that moves the first reference raises no alarm" {
  var runs =
    [exactly(100), exactly(100), [100_000, 110_000, 110_000]] + List.filled(20, exactly(110))
  expect recorded(runs).finding() == :steady
  runs[2][2] = 1
  expect recorded(runs).finding() == :likely_slower
}

test "a stray that moves an accepted level raises no alarm" {
  last_timing = each(1_300_000, 1)
  var history = anchored([1200, 1300])
  add_run(edit history, [1_201_000, 1_301_000, last_timing])
  history.accept("checks bounds")
  add_builds(edit history, List.filled(5, 1300))
  expect history.finding() == if last_timing == 1 { :likely_slower } else { :steady }
}

test "a stray that ends the calm doesn't freeze the noise that an alarm is judged by" {
  // The machine gets noisier from b6 on, and that's first learned after b10.
  var runs: List<Run> = List.filled(5, [1000, 1000, 1000])
    + List.filled(5, [800, 1000, 1200])
    + List.filled(5, [890, 1090, 1290])
  expect recorded(runs).finding() == :steady
  runs[9][0] = 9000
  expect recorded(runs).finding() == :likely_slower
}

test "a stray isn't the deciding vote for an alarm" {
  var history = anchored([1200, 1200]), disturbed = copy history
  add_run(edit history, [1_000_000, 1_000_000, 1_030_000])
  add_run(edit disturbed, [1_000_000, 9_000_000, 1_030_000])
  expect history.finding() == :maybe_slower
  expect disturbed.finding() == :likely_slower
}

test "a stray doesn't bring back the alarm for a slowdown that has gone" {
  var history = anchored(List.filled(8, 1200) + [1000]), disturbed = copy history
  add_run(edit history, [1_000_000, 1_000_000, 1_030_000])
  add_run(edit disturbed, [1_000_000, 9_000_000, 1_030_000])
  expect history.finding() == :maybe_fixed
  expect disturbed.finding() == :likely_slower
}

test "a fast timing in each build puts off an alarm by just one build" {
  var history = anchored([])
  for number in 1..=60 {
    add_run(edit history, [1_000_000, 1_200_007, 1_300_000])
    if number == 3 { expect history.finding() == :likely_slower }
    if number > 3 { expect history.finding() == :slower }
  }
}

test "a stray isn't the deciding vote for an improvement" {
  var history = anchored([800, 800, 800, 800]), disturbed = copy history
  add_run(edit history, [970_000, 1_000_000, 1_001_000])
  add_run(edit disturbed, [970_000, 1, 1_001_000])
  expect history.levels() == [1000]
  expect disturbed.levels() == [1000]
}

test "a slow timing in each build puts off an improvement by just one build" {
  var history = anchored([])
  for _ in 0..5 { add_run(edit history, [800_000, 800_001, 9_000_000]) }
  expect history.levels() == [1000]
  add_run(edit history, [800_000, 800_001, 9_000_000])
  expect history.levels() == [1000, 800]
}

test "a stray timing in every build changes nothing" (stray: Timing, position: u8) {
  var history = Series.new()
  for at in 0..15 {
    var timings = exactly(1000)
    timings[(position + at) % 3] = stray
    add_run(edit history, timings)
    expect history.finding() is none | some(:steady)
  }

  expect history.levels() == [1000]
}

test "a stray timing can't turn calm into an alarm, even right at the limits" (
  steps: List<u8>,
  stray: Timing,
  position: u8,
  is_rerun: Bool,
) {
  set_time_limit(120s)
  var history = anchored(steps.map(step => 1015 + Int(step % 4) * 4))
  build: Name = if is_rerun { "b{history.builds.size}" } else { "next" }
  var timings: Run = [1_000_000, 1_020_000, 1_500_000], disturbed = copy history
  history.record(build, timings)
  timings[position % 3] = stray
  disturbed.record(build, timings)
  if history.finding() is some(finding) and finding.is_calm() {
    expect disturbed.finding() != :slower
  }
}

// Sixteen builds whose time changes once, by about as much as it takes to be noticed.
fn borderline_runs(edit rng: random.Rng) -> List<Run> {
  (tick, timings) = ([1, 1, 10, 50][rng.below(4)], 3 + rng.below(2))
  (start, change) = (3 + rng.below(8), F64(rng.below(241) - 120))
  List.filled_by(16, at => {
    level = 1000.0 + 10.0 * rng.normal() + if at < start { 0.0 } else { change }
    List.filled_by(timings, _ => {
      tick * (((level + 20.0 * rng.normal()) / F64(tick)).round().to_int() else panic("it fits"))
    })
  })
}

// Records both lists of runs side by side, for as long as their references are set together.
fn expect_stray_decides_nothing(runs: [Run], disturbed_runs: [Run], is_accepting: Bool) {
  var clean = Series.new(), disturbed = Series.new()
  for at, timings in runs {
    was = disturbed.yardstick()
    add_run(edit clean, timings)
    add_run(edit disturbed, disturbed_runs[at])

    // An improvement needs five builds that are fast without the stray.
    if was is some(before) and disturbed.yardstick()?.reference != before.reference {
      limit = 1.0 + max(0.02, 2.0 * noise.as_fraction(clean.noise))
      recent = runs[..at + 1].last_items(6)
      expect recent.count(each => F64(run.median(each)) * limit < F64(before.reference)) >= 5
    }

    if clean.references.size != disturbed.references.size { return }
    if clean.finding() is some(finding) and finding.is_calm() {
      expect disturbed.finding() != :slower
    }

    if is_accepting and clean.slowdown() is not none and disturbed.slowdown() is not none {
      clean.accept("why not")
      disturbed.accept("why not")
      expect clean.yardstick() is some(usual)
        and disturbed.yardsticks() is some(yardsticks)
        and usual.reference <= yardsticks.lenient.reference
    }
  }
}

test "a stray timing in any build neither raises an alarm nor tightens the reference" (seed: u16) {
  set_time_limit(120s)
  var rng = random.new(seed)
  runs = borderline_runs(edit rng)
  for at, timings in runs {
    var others = copy runs
    others[at][rng.below(timings.size)] = [1, 10_003][rng.below(2)]
    for is_accepting in [false, true] {
      expect_stray_decides_nothing(runs, others, is_accepting)
      expect_stray_decides_nothing(others, runs, is_accepting)
    }
  }
}
