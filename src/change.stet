// Judges a change that isn't in the history, by comparing runs of it with its base.
part proofs/change

import ./judge { Finding, Yardstick, Yardsticks }
import ./name { Name }
import ./rank
import ./run { Run }
import ./series { Base, Series, Stray }
import ./timing { Timing }

// A slowdown takes at least this many slow runs.
const min_slow_runs = 3

// With this many runs, no more are asked for.
const enough_runs = 5

// One benchmark's runs, each from a separate measurement.
pub type Runs = List<Run> where it.size > 0

pub type Verdict =
  | learning(builds: Size)  // There's no reference yet.
  | no_base
  | judged(Base, Finding)

// `history` is none for a benchmark that has never been recorded.
pub fn verdict(history: read Series?, bases: Set<Name>, runs: Runs) -> Verdict {
  claim match result {
    :learning(builds) => builds == (history?.builds.size else 0) < 5
    :no_base => history is some(known) and known.builds.size >= 5 and known.base(bases) is none
    :judged(base, found) => history is some(known)
      and known.builds.size >= 5
      and known.base(bases) == base
      and is_finding_for(base, runs, found)
  }

  // A change is never blamed for a slowdown that its base already had.
  claim if result is :judged(base, :likely_slower | :slower) {
    slow_runs(runs, base.median, 0) >= 3
  }

  known = history else return :learning(0)
  if known.references.is_empty() { return :learning(known.builds.size) }

  base = known.base(bases) else return :no_base
  :judged(base, finding(base, runs))
}

fn finding(base: Base, runs: Runs) -> Finding {
  claim is_finding_for(base, runs, result)
  claim if result.is_slowdown() { slow_runs(runs, base.median, 0) >= 3 }

  yardsticks = baseline(base)
  slow = slow_count(yardsticks.usual, runs)
  proof slow_runs_stay_slow(
    runs,
    base.median,
    0,
    yardsticks.usual.reference,
    yardsticks.usual.noise,
  )
  if is_slowdown(slow, runs.size) {
    is_sure = is_slowdown(slow_count_despite_a_stray(yardsticks.lenient, runs), runs.size)
    return if is_sure { :slower } else { :likely_slower }
  }

  if runs.size < enough_runs and 2 * slow >= runs.size { return :maybe_slower }

  fast = fast_count(Yardstick { ..yardsticks.usual, reference: base.median }, runs)
  if 2 * fast > runs.size { :maybe_faster } else { :steady }
}

fn is_slowdown(slow: Int, runs: Int) -> Bool { slow >= min_slow_runs and 2 * slow > runs }

// The slower of the base and its reference. So a change isn't blamed for a slowdown that the base
// already had, or for a base that was fast by luck.
pub fn baseline(base: Base) -> Yardsticks {
  (usual, lenient) = (base.yardsticks.usual, base.yardsticks.lenient)
  Yardsticks {
    usual: Yardstick { ..usual, reference: max(usual.reference, base.median) },
    lenient: Yardstick { ..lenient, reference: max(lenient.reference, base.highest_median) },
  }
}

pub fn slow_count(yardstick: Yardstick, runs: [Run]) -> Int {
  claim result == slow_runs(runs, yardstick.reference, yardstick.noise)

  runs.count(timings => is_slow(yardstick, timings))
}

fn fast_count(yardstick: Yardstick, runs: [Run]) -> Int {
  claim result == fast_runs(runs, yardstick.reference, yardstick.noise)

  runs.count(timings => is_fast(yardstick, timings))
}

// The fewest runs that are slow, whichever one is forgiven a timing.
fn slow_count_despite_a_stray(yardstick: Yardstick, runs: [Run]) -> Int {
  can_lose_one =
    runs.any(timings => is_slow(yardstick, timings) and not is_surely_slow(yardstick, timings))
  slow_count(yardstick, runs) - Int(can_lose_one)
}

fn is_slow(yardstick: Yardstick, timings: Run) -> Bool {
  claim result == is_mostly_slow(timings, yardstick.reference, yardstick.noise, 0)

  yardstick.is_slow(run.median(timings), :sharp)
}

fn is_surely_slow(yardstick: Yardstick, timings: Run) -> Bool {
  claim result == is_mostly_slow(timings, yardstick.reference, yardstick.noise, 1)

  lowest = run.lowest_median(timings)
  proof slow_rank(
    timings,
    (timings.size - 1) / 2 - 1,
    lowest,
    yardstick.reference,
    3 * yardstick.noise,
  )
  yardstick.is_slow(lowest, :sharp)
}

fn is_fast(yardstick: Yardstick, timings: Run) -> Bool {
  claim result == is_half_fast(timings, yardstick.reference, yardstick.noise)

  yardstick.is_fast(run.median(timings), :sharp)
}

// True if the base is slow against its own reference.
pub fn was_already_slower(base: Base) -> Bool { base.yardsticks.usual.is_slow(base.median, :sharp) }

// The median of the runs' medians.
pub fn median(runs: Runs) -> Timing { run.median(runs.map(timings => run.median(timings))) }

// These are the verdicts in README.md, of which the first that fits applies.
spec fn is_finding_for(base: Base, runs: [Run], found: Finding) -> Bool {
  (usual, lenient) = (base.yardsticks.usual, base.yardsticks.lenient)
  slow = slow_runs(runs, max(usual.reference, base.median), usual.noise)
  if are_enough(slow, runs.size) {
    ceiling = max(lenient.reference, base.highest_median)
    return found
      == if outlasts_a_stray(runs, ceiling, lenient.noise) { :slower } else { :likely_slower }
  }

  if runs.size < 5 and slow >= runs.size - slow { return found is :maybe_slower }
  if 2 * fast_runs(runs, base.median, usual.noise) > runs.size { return found is :maybe_faster }
  found is :steady
}

spec fn are_enough(slow: Int, runs: Int) -> Bool { slow >= 3 and slow > runs - slow }

// Enough runs are slow, whichever one is forgiven a timing.
spec fn outlasts_a_stray(runs: [Run], level: Int, deviation: Int) -> Bool {
  every doubted in runs {
    are_enough(
      slow_runs(runs, level, deviation)
        - Int(is_mostly_slow(doubted, level, deviation, 0))
        + Int(is_mostly_slow(doubted, level, deviation, 1)),
      runs.size,
    )
  }
}

spec fn slow_runs(runs: [Run], level: Int, deviation: Int) -> Int {
  runs.count(timings => is_mostly_slow(timings, level, deviation, 0))
}

spec fn fast_runs(runs: [Run], level: Int, deviation: Int) -> Int {
  runs.count(timings => is_half_fast(timings, level, deviation))
}

// Most timings are over 2% and over three deviations slower, even if `forgiven` of them weren't.
spec fn is_mostly_slow(timings: [Timing], level: Int, deviation: Int, forgiven: Int) -> Bool {
  2 * (timings.count(time => judge.is_slower(time, level, 3 * deviation)) - forgiven) > timings.size
}

// The level is over 2% and over three deviations slower than at least half of the timings.
spec fn is_half_fast(timings: [Timing], level: Int, deviation: Int) -> Bool {
  2 * timings.count(time => judge.is_slower(level, time, 3 * deviation)) >= timings.size
}

// A timing is slow exactly when all those from its rank up are.
proof fn slow_rank(timings: [Timing], position: Int, value: Int, level: Int, millionths: Int) {
  require rank.is_nth(timings, position, value)

  spec slow = timings.count(time => judge.is_slower(time, level, millionths))
  claim judge.is_slower(value, level, millionths) == (slow >= timings.size - position)

  if judge.is_slower(value, level, millionths) {
    prove slow + timings.count(time => time < value) >= timings.size
  }
}

// A run that's slow by a higher level and more noise is slow by these.
proof fn slow_runs_stay_slow(runs: [Run], level: Int, deviation: Int, higher: Int, wider: Int) {
  require 0 <= level <= higher, 0 <= deviation <= wider
  claim slow_runs(runs, level, deviation) >= slow_runs(runs, higher, wider)

  if runs.size > 0 {
    last = runs.size - 1
    slow_runs_stay_slow(runs[..last], level, deviation, higher, wider)
  }
}
