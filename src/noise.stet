// Learns how much a benchmark varies when nothing has changed.
//
// The sums are on logarithms, so that a difference is a ratio, and in whole millionths, so that
// proofs can follow them. Each estimate is a median, which a few stray timings, stray builds or
// real steps hardly move.
import ./rank
import ./run { Run }
import ./timing { Timing }

pub const million = 1_000_000

// Older builds are forgotten, so that the noise follows the machine.
pub const max_builds = 40

// The standard deviation of a build's median, in millionths of that median. The logarithm of a
// Timing is under 44, which keeps every estimate within this range.
pub type Noise = Int where 0 <= it <= 1000 * million

// A normal distribution's standard deviation is this many times its median absolute deviation.
const normal_scale = 1.4826

// The same for the difference of two builds, which varies more by the square root of 2. This is in
// millionths.
const change_scale = 1_048_357

// What one build says about the noise.
data Sample {
  level: Int,  // The logarithm of its median.
  error: Int,  // The standard error of its median.
  tick: Int,   // The noise that its timer would explain.
}

// Learns from the timings of consecutive builds, oldest first.
pub fn learn(builds: [Run]) -> Noise {
  require builds.size >= 2

  samples = builds.map(sample)
  within = rank.middle(samples.map(each => each.error))
  tick = rank.low_middle(samples.map(each => each.tick))
  combine(builds.size, between_builds(samples), within, tick)
}

fn combine(builds: Int, between: Int, within: Int, tick: Int) -> Noise {
  require builds >= 2

  // An estimate from few builds can be far too low, so it's widened until there are more.
  measured = max(between * change_scale / million, within)
  max(measured + 6 * measured / (builds - 1), tick)
}

// Goes by the changes from each build to the next, less their usual size. A step then spoils just
// one change and a steady drift none, so neither is learned as noise.
fn between_builds(samples: [Sample]) -> Int {
  require samples.size >= 2

  changes = List.filled_by(samples.size - 1, at => samples[at + 1].level - samples[at].level)
  usual = rank.middle(changes)
  rank.middle(changes.map(change => (change - usual).abs()))
}

fn sample(timings: Run) -> Sample {
  levels: List<Int> = timings.map(level_of)
  Sample {
    level: rank.low_middle(levels),
    error: standard_error(levels),
    tick: tick_noise(timings),
  }
}

fn standard_error(levels: [Int]) -> Int {
  require levels.size > 0

  center = rank.middle(levels)
  deviation = normal_scale * F64(rank.middle(levels.map(level => (level - center).abs())))
  (1.2533 * deviation / F64(levels.size).sqrt()).round().to_int() else panic("it's in range")
}

// With a coarse timer most medians tie, so the other estimates are 0, though a median can still
// flip by a whole tick. This makes two deviations a little more than one tick.
//
// Each build has its own say, since one stray timing could break a tick that all the others share.
fn tick_noise(timings: Run) -> Int {
  // Timings that never vary say nothing about the timer.
  if timings.min() == timings.max() { return 0 }

  var tick = 0
  for each in timings { tick = tick.gcd(each) }

  // A flip is measured from its faster side.
  fastest = timings.min() else panic("a run has timings")
  Int(i128(tick) * 550_000 / max(run.median(timings) - tick, fastest))
}

fn level_of(time: Timing) -> Int {
  (logarithm(time) * F64(million)).round().to_int(0, 44 * million) else panic("it's under 44")
}

pub fn logarithm(time: Timing) -> F64 { F64(time).ln() }

pub fn as_fraction(millionths: Int) -> F64 { F64(millionths) / F64(million) }
