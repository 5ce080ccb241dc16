// Proves that one stray timing can't raise an alarm about a change, and ends with the lemmas that
// change.stet's own claims use.
part of change

// Which timing differs among a change's runs: the position of its run, and its own in that run.
pub data RunStray { run: Int, timing: Int }

// Rule 2: if there's an alarm with a stray in the history, in a run or in both, a slowdown is named
// without it.
pub fn change_is_slower_without_a_stray(
  clean: Series,
  disturbed: Series,
  stray: Stray,
  bases: Set<Name>,
  runs: Runs,
  disturbed_runs: Runs,
  run_stray: RunStray,
) {
  proved require disturbed.covers_every_base(clean, stray), clean.has_each_build_once()
  proved require runs_differ_by(runs, disturbed_runs, run_stray)
  claim if verdict(disturbed, bases, disturbed_runs) is :judged(_, :slower) {
    verdict(clean, bases, runs) is :judged(_, :likely_slower | :slower)
  }

  :judged(base, :slower) = verdict(disturbed, bases, disturbed_runs) else return
  series.base_is_covered(clean, disturbed, stray, bases)
  other = clean.base(bases) else return
  proof one_vote_is_lost_at_most(
    runs,
    disturbed_runs,
    run_stray,
    max(other.yardsticks.usual.reference, other.median),
    other.yardsticks.usual.noise,
    max(base.yardsticks.lenient.reference, base.highest_median),
    base.yardsticks.lenient.noise,
  )
}

spec fn runs_differ_by(runs: [Run], others: [Run], stray: RunStray) -> Bool {
  runs.size == others.size and every at in 0..runs.size {
    run.differ_by_one(runs[at], others[at], if at == stray.run { stray.timing } else { -1 })
  }
}

// The runs that are slow by the ceilings are slow without the stray, except perhaps for its own, if
// that has no timing to spare.
proof fn one_vote_is_lost_at_most(
  runs: [Run],
  others: [Run],
  stray: RunStray,
  level: Int,
  deviation: Int,
  higher: Int,
  wider: Int,
) {
  require runs_differ_by(runs, others, stray), 0 <= level <= higher, 0 <= deviation <= wider

  spec is_deciding = 0 <= stray.run < others.size
    and is_mostly_slow(others[stray.run], higher, 3 * wider)
    and not is_surely_slow(others[stray.run], higher, 3 * wider)
  claim slow_runs(runs, level, deviation) + Int(is_deciding) >= slow_runs(others, higher, wider)

  if runs.size > 0 {
    last = runs.size - 1
    timing = if last == stray.run { stray.timing } else { -1 }
    slow_timings_stay_slow(runs[last], others[last], timing, level, deviation, higher, wider)
    one_vote_is_lost_at_most(runs[..last], others[..last], stray, level, deviation, higher, wider)
  }
}

proof fn slow_timings_stay_slow(
  timings: [Timing],
  others: [Timing],
  stray: Int,
  level: Int,
  deviation: Int,
  higher: Int,
  wider: Int,
) {
  require run.differ_by_one(timings, others, stray), 0 <= level <= higher, 0 <= deviation <= wider
  claim timings.count(time => judge.is_slower(time, level, 3 * deviation))
      + Int(0 <= stray < timings.size)
    >= others.count(time => judge.is_slower(time, higher, 3 * wider))

  if timings.size > 0 {
    last = timings.size - 1
    slow_timings_stay_slow(timings[..last], others[..last], stray, level, deviation, higher, wider)
  }
}

// A timing is slow exactly when all those from its rank up are.
proof fn slow_rank(timings: [Timing], position: Int, value: Int, level: Int, millionths: Int) {
  require rank.is_nth(timings, position, value)

  spec slow = timings.count(time => judge.is_slower(time, level, millionths))
  claim judge.is_slower(value, level, millionths) == (slow >= timings.size - position)

  if judge.is_slower(value, level, millionths) {
    prove slow + timings.count(time => time < value) >= timings.size
  }
}

// A run that's slow by a higher level and more noise is slow by these.
proof fn slow_runs_stay_slow(runs: [Run], level: Int, deviation: Int, higher: Int, wider: Int) {
  require 0 <= level <= higher, 0 <= deviation <= wider
  claim slow_runs(runs, level, deviation) >= slow_runs(runs, higher, wider)

  if runs.size > 0 {
    last = runs.size - 1
    slow_runs_stay_slow(runs[..last], level, deviation, higher, wider)
  }
}
