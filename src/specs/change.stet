// The terms that change.stet's claims are written in.
part of change

// These are the verdicts in README.md, of which the first that fits applies.
spec fn is_finding_for(base: Base, runs: [Run], found: Finding) -> Bool {
  (usual, lenient) = (base.yardsticks.usual, base.yardsticks.lenient)
  slow = slow_runs(runs, max(usual.reference, base.median), usual.noise)
  if are_enough(slow, runs.size) {
    ceiling = max(lenient.reference, base.highest_median)
    return found
      == if outlasts_a_stray(runs, ceiling, lenient.noise) { :slower } else { :likely_slower }
  }

  if runs.size < 5 and slow >= runs.size - slow { return found is :maybe_slower }
  if 2 * fast_runs(runs, base.median, usual.noise) > runs.size { return found is :maybe_faster }
  found is :steady
}

spec fn are_enough(slow: Int, runs: Int) -> Bool { slow >= 3 and slow > runs - slow }

// Enough runs are slow, whichever one is forgiven a timing.
spec fn outlasts_a_stray(runs: [Run], level: Int, deviation: Int) -> Bool {
  every doubted in runs {
    are_enough(
      slow_runs(runs, level, deviation)
        - Int(is_mostly_slow(doubted, level, 3 * deviation))
        + Int(is_surely_slow(doubted, level, 3 * deviation)),
      runs.size,
    )
  }
}

spec fn slow_runs(runs: [Run], level: Int, deviation: Int) -> Int {
  runs.count(timings => is_mostly_slow(timings, level, 3 * deviation))
}

spec fn fast_runs(runs: [Run], level: Int, deviation: Int) -> Int {
  runs.count(timings => is_half_fast(timings, level, 3 * deviation))
}
