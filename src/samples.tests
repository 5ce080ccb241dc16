// Histories for the tests. Times are in nanoseconds, and builds are named b1, b2 and so on.
import random
import ./run { Run }
import ./series { Series }

pub fn exactly(nanoseconds: Int) -> Run { List.filled(3, nanoseconds * 1000) }

pub fn add_run(edit history: Series, timings: Run) {
  history.record("b{history.builds.size + 1}", timings)
}

pub fn add_builds(edit history: Series, times: [Int]) {
  for time in times { add_run(edit history, exactly(time)) }
}

pub fn recorded(runs: [Run]) -> Series {
  var history = Series.new()
  for timings in runs { add_run(edit history, timings) }
  history
}

// Five builds that set a reference of 1000, with no noise, and then these.
pub fn anchored(times: [Int]) -> Series {
  var history = Series.new()
  add_builds(edit history, [1000, 1000, 1000, 1000, 1000])
  add_builds(edit history, times)
  history
}

// A build varies by `deviation`, and its five timings by half as much. One in fifty is a stray.
pub fn noisy_run(edit rng: random.Rng, nanoseconds: F64, deviation: F64) -> Run {
  level = nanoseconds * 1000.0 * (deviation * rng.normal()).exp()
  List.filled_by(5, _ => {
    stray = if rng.chance(0.02) { (2.0 * rng.normal()).exp() } else { 1.0 }
    (level * stray * (deviation / 2.0 * rng.normal()).exp()).ceil().to_int() else panic("it fits")
  })
}
