// Learns how much a benchmark varies when nothing has changed.
//
// The sums are on logarithms, so that a difference is a ratio, and in whole millionths, so that
// proofs can follow them. Each estimate is a median, which a few stray timings, stray builds or
// real steps hardly move.
part proofs/noise

import ./rank
import ./run { Run }
import ./timing { Timing }

pub const million = 1_000_000

// Older builds are forgotten, so that the noise follows the machine.
pub const max_builds = 40

// With this many builds, their medians alone show how much a median varies. A build is judged by
// the noise of those before it, so this applies from the fortieth.
const enough_builds = max_builds - 1

// The standard deviation of a build's median, in millionths of that median. The logarithm of a
// Timing is under 44, which keeps every estimate within this range.
pub type Noise = Int where 0 <= it <= 1000 * million

// The builds are dealt into this many groups, to find the timer's tick.
const tick_groups = 5

// A normal distribution's standard deviation is this many times its median absolute deviation.
const normal_scale = 1.4826

// The same for the difference of two builds, which varies more by the square root of 2. This is in
// millionths.
const change_scale = 1_048_357

// One stray timing can lower an estimate. So it comes with a ceiling, which is at least what the
// estimate would be with any one timing replaced by any other.
pub data Learned { estimate: Noise, ceiling: Noise }

// The logarithm of a Timing, in millionths.
type Level = Int where 0 <= it <= 44 * million

// What one build says about the noise.
data Sample {
  level: Level,  // The logarithm of its median.
  low: Level,    // The lowest that one timing could take that level.
  high: Level,   // And the highest.
  error: Int,    // The standard error of its median.
  timer: Timer,
}

// What one build says about the timer. `tick` is the longest that could give all of its timings.
data Timer { tick: Timing, fastest: Timing, median: Timing, has_varied: Bool } where tick <= fastest

// Learns from the timings of consecutive builds, oldest first.
pub fn learn(builds: [Run]) -> Learned {
  require builds.size >= 2

  samples = samples_of(builds)
  Learned { estimate: estimate(samples), ceiling: ceiling(samples) }
}

fn estimate(samples: [Sample]) -> Noise {
  require samples.size >= 2
  claim result == estimate_of(samples)

  // With enough builds, if most medians are within `step` of the one before, then only a coarse
  // timer can take the noise over two and a half times that.
  claim every step: Int {
    if samples.size >= 39 and are_mostly_within(least_changes(samples, none), step) {
      2 * result <= 5 * step or result == tick_noise(samples)
    }
  } by {
    smooth_changes_spread_little(least_changes(samples, none), step)
  }

  within = rank.middle(errors(samples))
  combine(samples.size, between_builds(samples, none), within, tick_noise(samples))
}

fn ceiling(samples: [Sample]) -> Noise {
  require samples.size >= 2
  claim result == ceiling_of(samples)

  // One timing can do anything to its own build's error and tick.
  within = rank.highest_middle(errors(samples))
  combine(samples.size, most_between_builds(samples), within, most_tick_noise(samples))
}

fn errors(samples: [Sample]) -> List<Int> { samples.map(each => each.error) }

fn most_between_builds(samples: [Sample]) -> Int {
  require samples.size >= 2
  claim never panics
  claim terminates
  claim every doubted in 0..samples.size { between_builds(samples, doubted) <= result }

  var most = 0
  for doubted in 0..samples.size { most = max(most, between_builds(samples, doubted)) }

  most
}

fn combine(builds: Int, between: Int, within: Int, tick: Int) -> Noise {
  require builds >= 2
  claim result == combined(builds, between, within, tick)

  // An estimate from few builds can be far too low, so it's widened until there are more. The
  // spread within a run backs it up, but only until then, since a slowdown may spread its own
  // timings out.
  measured = max(between * change_scale / million, if builds < enough_builds { within } else { 0 })
  max(measured + 6 * measured / (builds - 1), tick)
}

// Goes by the changes from each build to the next, less their usual size. A step then spoils just
// one change and a steady drift none, so neither is learned as noise.
//
// If a build is doubted, this is the most that it could be wherever one timing took that build.
fn between_builds(samples: [Sample], doubted: Int?) -> Int {
  require samples.size >= 2
  claim never panics
  claim terminates

  spread(least_changes(samples, doubted), greatest_changes(samples, doubted))
}

fn least_changes(samples: [Sample], doubted: Int?) -> List<Int> {
  require samples.size >= 2

  List.filled_by(samples.size - 1, at => low(samples, at + 1, doubted) - high(samples, at, doubted))
}

fn greatest_changes(samples: [Sample], doubted: Int?) -> List<Int> {
  require samples.size >= 2

  List.filled_by(samples.size - 1, at => high(samples, at + 1, doubted) - low(samples, at, doubted))
}

fn low(samples: [Sample], at: Int, doubted: Int?) -> Int {
  if doubted == at { samples[at].low } else { samples[at].level }
}

fn high(samples: [Sample], at: Int, doubted: Int?) -> Int {
  if doubted == at { samples[at].high } else { samples[at].level }
}

// Returns the most that the median absolute deviation could be, of changes within these limits.
fn spread(lows: [Int], highs: [Int]) -> Int {
  require lows.size == highs.size > 0
  proved require are_changes(lows), are_changes(highs)
  claim never panics
  claim terminates

  // One stray build spoils two changes, so of just four, only the closer two can be trusted.
  distances = deviations(lows, highs)
  if lows.size <= 4 { rank.low_middle(distances) } else { rank.middle(distances) }
}

spec fn are_changes(changes: [Int]) -> Bool {
  every change in changes { -44 * million <= change <= 44 * million }
}

// Returns the furthest that each change could be from the middle one.
fn deviations(lows: [Int], highs: [Int]) -> List<Int> {
  require lows.size == highs.size > 0

  (low_center, high_center) = (rank.middle(lows), rank.middle(highs))
  List.filled_by(lows.size, at => max(highs[at] - low_center, high_center - lows[at]))
}

fn samples_of(builds: [Run]) -> List<Sample> {
  claim result.size == builds.size
  claim every at in 0..builds.size { sample(builds[at]) == result[at] }

  builds.map(sample)
}

fn sample(timings: Run) -> Sample {
  claim never panics
  claim terminates

  levels = levels_of(timings)
  center = (levels.size - 1) / 2
  Sample {
    level: rank.nth(levels, center),
    low: rank.nth(levels, center - 1),
    high: rank.nth(levels, center + 1),
    error: standard_error(levels),
    timer: timer_of(timings),
  }
}

fn standard_error(levels: [Int]) -> Int {
  require levels.size > 0, levels.all(level => 0 <= level <= 44 * million)

  center = rank.middle(levels)
  deviation = normal_scale * F64(rank.middle(levels.map(level => (level - center).abs())))
  (1.2533 * deviation / F64(levels.size).sqrt()).round().to_int_clamped(0, 1000 * million)
}

fn timer_of(timings: Run) -> Timer {
  fastest = timings.min() else panic("a run has timings")
  has_varied = timings.max() != fastest
  Timer { tick: common_tick(timings), fastest, median: run.median(timings), has_varied }
}

fn common_tick(times: [Timing]) -> Timing {
  require times.size > 0
  claim every time in times { result <= time }

  var tick = times[0]
  for time in times { tick = tick.gcd(time) }

  tick
}

// With a coarse timer most medians tie, so the other estimates are 0, though a median can still
// flip by a whole tick. This makes two deviations a little more than one tick.
//
// Each build has its own say, since one stray timing could break a tick that all the others share.
fn tick_noise(samples: [Sample]) -> Int {
  require samples.size >= 2

  rank.low_middle(flips(samples, rank.low_middle(longest_ticks(samples))))
}

// The most that it could be if any one timing were replaced.
fn most_tick_noise(samples: [Sample]) -> Int {
  require samples.size >= 2

  rank.highest_low_middle(flips(samples, rank.highest_low_middle(longest_ticks(samples))))
}

// A run such as 100, 150 and 200 may only look coarse. So once there are enough builds, a tick
// can't be longer than one that they share. Each group gives its own limit, and a stray only spoils
// one.
fn longest_ticks(samples: [Sample]) -> List<Int> {
  if samples.size < enough_builds { return List.filled(tick_groups, Int.max_value()) }

  List.filled_by(tick_groups, group => Int(common_tick(ticks_in(samples, group))))
}

fn ticks_in(samples: [Sample], group: Int) -> List<Timing> {
  require 0 <= group < tick_groups <= samples.size

  size = (samples.size - group).ceil_div(tick_groups)
  List.filled_by(size, at => samples[group + at * tick_groups].timer.tick)
}

fn flips(samples: [Sample], longest_tick: Timing) -> List<Int> {
  samples.map(each => flip(each.timer, longest_tick))
}

// The noise that a build's timer would explain.
fn flip(timer: Timer, longest_tick: Timing) -> Int {
  // Timings that never vary don't show that a median can flip.
  if not timer.has_varied { return 0 }

  // A flip is measured from its faster side.
  tick = min(timer.tick, longest_tick)
  Int(i128(tick) * 550_000 / max(timer.median - tick, timer.fastest))
}

fn levels_of(timings: Run) -> List<Int> { timings.map(time => Int(level_of(time))) }

fn level_of(time: Timing) -> Level {
  (logarithm(time) * F64(million)).round().to_int_clamped(0, 44 * million)
}

pub fn logarithm(time: Timing) -> F64 { F64(time).ln() }

pub fn as_fraction(millionths: Int) -> F64 { F64(millionths) / F64(million) }
