// Runs, which are the repeated timings of one benchmark.
import ./rank
import ./timing { Timing }

// With fewer timings than this, a stray one could be the median.
pub const min_timings = 3

pub type Run = List<Timing> where it.size >= min_timings

// The runs are the same, except perhaps for one timing.
pub spec fn differ_by_one(timings: [Timing], others: [Timing], stray: Int) -> Bool {
  timings.size == others.size
    and every at in 0..timings.size { at == stray or timings[at] == others[at] }
}

// Returns the middle timing, or the faster of the middle two, since disturbances mostly add time.
pub fn median(timings: [Timing]) -> Timing {
  require timings.size > 0

  // It's one of the timings, and at least half of them are on each side of it.
  claim timings.has(result)
  claim 2 * timings.count(each => each <= result) >= timings.size
  claim 2 * timings.count(each => each >= result) > timings.size

  timings.sorted()[(timings.size - 1) / 2]
}

// The lowest that the median could be if any one timing were replaced.
pub fn lowest_median(timings: Run) -> Timing {
  claim rank.is_nth(timings, (timings.size - 1) / 2 - 1, result)

  timings.sorted()[(timings.size - 1) / 2 - 1]
}

// And the highest.
pub fn highest_median(timings: Run) -> Timing {
  claim rank.is_nth(timings, (timings.size - 1) / 2 + 1, result)

  timings.sorted()[(timings.size - 1) / 2 + 1]
}

// The same if any two were replaced. Two of three timings could take it anywhere.
pub fn highest_median_with_two(timings: Run) -> Timing {
  claim if timings.size == 3 {
    result == Int.max_value()
  } else {
    rank.is_nth(timings, (timings.size - 1) / 2 + 2, result)
  }

  if timings.size == 3 { Int.max_value() } else { timings.sorted()[(timings.size - 1) / 2 + 2] }
}

expect highest_median_with_two([40, 10, 50, 30, 60, 20]) == 50
expect (lowest_median([40, 10, 30, 20]), highest_median([40, 10, 30, 20])) == (10, 30)
expect median([30, 10, 20]) == 20
expect median([40, 10, 30, 20]) == 20
expect median([10, 9_000_000, 11]) == 11
