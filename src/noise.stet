// Learns how much a benchmark varies when nothing has changed.
//
// The sums are on logarithms, so that a difference is a ratio. Each estimate is a median, which a
// few stray timings, stray builds or real steps hardly move.
import sorted
import ./run { Run }
import ./timing { Timing }

pub const million = 1_000_000

// Older builds are forgotten, so that the noise follows the machine.
pub const max_builds = 40

// The standard deviation of a build's median, in millionths of that median. The logarithm of a
// Timing is under 44, which keeps every estimate within this range.
pub type Noise = Int where 0 <= it <= 1000 * million

// Learns from the timings of consecutive builds, oldest first.
pub fn learn(builds: [Run]) -> Noise {
  require builds.size >= 2

  // An estimate from few builds can be far too low, so it's widened until there are more.
  caution = 1.0 + 6.0 / F64(builds.size - 1)
  measured = max(between_builds(builds), middle(builds.map(within_build)))
  deviation = max(measured * caution, from_timer(builds))
  (deviation * F64(million)).round().to_int(0, 1000 * million) else panic("noise is in range")
}

// Goes by the changes from each build to the next, less their usual size. A step then spoils just
// one change and a steady drift none, so neither is learned as noise.
fn between_builds(builds: [Run]) -> F64 {
  levels = builds.map(timings => logarithm(run.median(timings)))
  changes = List.filled_by(levels.size - 1, at => levels[at + 1] - levels[at])
  standard_deviation(changes) / F64(2).sqrt()
}

// The standard error of one build's median.
fn within_build(timings: Run) -> F64 {
  1.2533 * standard_deviation(timings.map(logarithm)) / F64(timings.size).sqrt()
}

// With a coarse timer most medians tie, so the other estimates are 0, though a median can still
// flip by a whole tick. This makes two deviations a little more than one tick.
//
// Each build has its own say, since one stray timing could break a tick that all the others share.
fn from_timer(builds: [Run]) -> F64 {
  var ticks = builds.map(tick_noise)
  ticks.sort_with((a, b) => a < b)
  ticks[(ticks.size - 1) / 2]
}

fn tick_noise(timings: Run) -> F64 {
  // Timings that never vary say nothing about the timer.
  if timings.min() == timings.max() { return 0.0 }

  var tick = 0
  for each in timings { tick = tick.gcd(each) }

  // A flip is measured from its faster side.
  fastest = timings.min() else panic("a run has timings")
  0.55 * F64(tick) / F64(max(run.median(timings) - tick, fastest))
}

// Estimated from the median absolute deviation, as for a normal distribution.
fn standard_deviation(values: [F64]) -> F64 {
  center = middle(values)
  1.4826 * middle(values.map(value => (value - center).abs()))
}

fn middle(values: [F64]) -> F64 {
  quantiles = sorted.quantiles(values, [0.5]) else panic("there are values, and all are numbers")
  quantiles[0]
}

pub fn logarithm(time: Timing) -> F64 { F64(time).ln() }

pub fn as_fraction(millionths: Int) -> F64 { F64(millionths) / F64(million) }
