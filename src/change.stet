// Judges a change that isn't in the history, by comparing runs of it with its base.
part proofs/change, specs/change

import ./judge { Finding, Yardstick, Yardsticks, is_half_fast, is_mostly_slow, is_surely_slow }
import ./name { Name }
import ./rank
import ./run { Run }
import ./series { Base, Series, Stray }
import ./timing { Timing }

// A slowdown takes at least this many slow runs.
const min_slow_runs = 3

// With this many runs, no more are asked for.
const enough_runs = 5

// One benchmark's runs, each from a separate measurement.
pub type Runs = List<Run> where it.size > 0

pub type Verdict =
  | learning(builds: Size)  // There's no reference yet.
  | no_base
  | judged(Base, Finding)

// `history` is none for a benchmark that has never been recorded.
pub fn verdict(history: read Series?, bases: Set<Name>, runs: Runs) -> Verdict {
  claim match result {
    :learning(builds) => builds == (history?.builds.size else 0) < 5
    :no_base => history is some(known) and known.builds.size >= 5 and known.base(bases) is none
    :judged(base, found) => history is some(known)
      and known.builds.size >= 5
      and known.base(bases) == base
      and is_finding_for(base, runs, found)
  }

  // A change is never blamed for a slowdown that its base already had.
  claim if result is :judged(base, :likely_slower | :slower) {
    slow_runs(runs, base.median, 0) >= 3
  }

  known = history else return :learning(0)
  if known.references.is_empty() { return :learning(known.builds.size) }

  base = known.base(bases) else return :no_base
  :judged(base, finding(base, runs))
}

fn finding(base: Base, runs: Runs) -> Finding {
  claim is_finding_for(base, runs, result)
  claim if result.is_slowdown() { slow_runs(runs, base.median, 0) >= 3 }

  yardsticks = baseline(base)
  slow = slow_run_count(yardsticks.usual, runs)
  proof slow_runs_stay_slow(
    runs,
    base.median,
    0,
    yardsticks.usual.reference,
    yardsticks.usual.noise,
  )
  if is_slowdown(slow, runs.size) {
    is_sure = is_slowdown(slow_run_count_despite_a_stray(yardsticks.lenient, runs), runs.size)
    return if is_sure { :slower } else { :likely_slower }
  }

  if runs.size < enough_runs and 2 * slow >= runs.size { return :maybe_slower }

  fast = fast_run_count(Yardstick { ..yardsticks.usual, reference: base.median }, runs)
  if 2 * fast > runs.size { :maybe_faster } else { :steady }
}

fn is_slowdown(slow: Int, runs: Int) -> Bool { slow >= min_slow_runs and 2 * slow > runs }

// The slower of the base and its reference. So a change isn't blamed for a slowdown that the base
// already had, or for a base that was fast by luck.
pub fn baseline(base: Base) -> Yardsticks {
  (usual, lenient) = (base.yardsticks.usual, base.yardsticks.lenient)
  Yardsticks {
    usual: Yardstick { ..usual, reference: max(usual.reference, base.median) },
    lenient: Yardstick { ..lenient, reference: max(lenient.reference, base.highest_median) },
  }
}

pub fn slow_run_count(yardstick: Yardstick, runs: [Run]) -> Int {
  claim result == slow_runs(runs, yardstick.reference, yardstick.noise)

  runs.count(timings => is_slow_run(yardstick, timings))
}

fn fast_run_count(yardstick: Yardstick, runs: [Run]) -> Int {
  claim result == fast_runs(runs, yardstick.reference, yardstick.noise)

  runs.count(timings => is_fast_run(yardstick, timings))
}

// The fewest runs that are slow, whichever one is forgiven a timing.
fn slow_run_count_despite_a_stray(yardstick: Yardstick, runs: [Run]) -> Int {
  can_lose_one = runs.any(
    timings => is_slow_run(yardstick, timings) and not is_surely_slow_run(yardstick, timings)
  )
  slow_run_count(yardstick, runs) - Int(can_lose_one)
}

fn is_slow_run(yardstick: Yardstick, timings: Run) -> Bool {
  claim result == is_mostly_slow(timings, yardstick.reference, 3 * yardstick.noise)

  yardstick.is_slow(run.median(timings), :sharp)
}

fn is_surely_slow_run(yardstick: Yardstick, timings: Run) -> Bool {
  claim result == is_surely_slow(timings, yardstick.reference, 3 * yardstick.noise)

  lowest = run.lowest_median(timings)
  proof slow_rank(
    timings,
    (timings.size - 1) / 2 - 1,
    lowest,
    yardstick.reference,
    3 * yardstick.noise,
  )
  yardstick.is_slow(lowest, :sharp)
}

fn is_fast_run(yardstick: Yardstick, timings: Run) -> Bool {
  claim result == is_half_fast(timings, yardstick.reference, 3 * yardstick.noise)

  yardstick.is_fast(run.median(timings), :sharp)
}

// True if the base is slow against its own reference.
pub fn was_already_slower(base: Base) -> Bool { base.yardsticks.usual.is_slow(base.median, :sharp) }

// The median of the runs' medians.
pub fn median(runs: Runs) -> Timing { run.median(runs.map(timings => run.median(timings))) }
