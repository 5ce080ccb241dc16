// Finds the builds in which a slowdown came about.
import ./judge { Yardstick }
import ./noise
import ./timing { Timing }

pub type Shape = step | drift

// `first` and `last` are positions of builds, and include both ends.
pub data Onset { shape: Shape, first: Size, last: Size } where first <= last

// A jump between two builds has to be this many deviations before one of them is blamed.
const step_deviations = 4.0

// However quiet a benchmark is, a build within this fraction of a level counts as being at it.
const min_margin = 0.002

// It takes this many builds to show that a drift has ended, or that a slowdown has fallen back.
const min_plateau = 5

// `medians` start with the builds that made the reference, and `level` is where they've got to.
pub fn locate(medians: [Timing], yardstick: Yardstick, level: Timing) -> Onset {
  require medians.size > 0
  claim result.last < medians.size

  base = noise.logarithm(yardstick.reference)
  heights = medians.map(median => noise.logarithm(median) - base)
  rise = noise.logarithm(level) - base
  deviation = noise.as_fraction(yardstick.noise)
  tolerance = noise.as_fraction(yardstick.tolerance(:sharp))

  // A jump isn't the whole slowdown if the builds before it were too slow already, or if those
  // after it were still short of the level.
  low = min(rise / 3.0, tolerance)
  (jump, arrived) = (departure(heights, low), arrival(heights, rise - tolerance))
  if jump > 0
      and arrived <= jump
      and heights[jump] >= rise * 2.0 / 3.0
      and heights[jump] - heights[jump - 1] > step_deviations * deviation {
    return Onset { shape: :step, first: jump, last: jump }
  }

  margin = max(deviation / 2.0, min_margin)
  first = departure(heights, min(margin, low))
  Onset { shape: :drift, first, last: drift_end(heights, first, arrived, rise - margin) }
}

// Returns the position after the last build that was at most this high. To count, such a build
// needs another among the two before it, so that a stray one doesn't move the answer.
fn departure(heights: [F64], limit: F64) -> Size {
  require heights.size > 0
  claim result < heights.size

  for at in reverse 1..heights.size - 1 {
    if heights[at] <= limit and heights[..at].last_items(2).any(height => height <= limit) {
      return at + 1
    }
  }

  0
}

// Returns the position after the last stretch of builds that were all below this height.
fn arrival(heights: [F64], limit: F64) -> Size {
  for at in reverse 1..heights.size {
    if heights[..at].last_items(min_plateau).all(height => height < limit) { return at }
  }

  0
}

// Returns the first of two builds in a row, from `arrived` on, that are at least this high, if the
// benchmark has been there for as long as it took to climb. Otherwise it may still be drifting, so
// this is the latest.
fn drift_end(heights: [F64], first: Size, arrived: Size, limit: F64) -> Size {
  require first < heights.size
  claim first <= result < heights.size

  latest = heights.size - 1
  for at in max(first, arrived)..latest {
    if heights[at] >= limit and heights[at + 1] >= limit {
      return if latest - at >= max(at - first, min_plateau) { at } else { latest }
    }
  }

  latest
}
