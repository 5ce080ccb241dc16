// Proves that the ceiling covers any one stray timing, and that smooth medians have little noise.
part of noise

// `others` are the same builds, except for one timing in the build at `stray`.
pub proof fn ceiling_covers_a_stray(builds: [Run], others: [Run], stray: Int, timing: Int) {
  require builds.size == others.size >= 3
  require every at in 0..builds.size {
    if at == stray {
      run.differ_by_one(builds[at], others[at], timing)
    } else {
      builds[at] == others[at]
    }
  }

  claim if learn(builds) returns learned and learn(others) returns other {
    learned.estimate <= other.ceiling
  }

  spec doubted = if 0 <= stray < builds.size { stray } else { 0 }
  level_is_within_limits(builds[doubted], others[doubted], timing)
  samples_are_covered(samples_of(builds), samples_of(others), doubted)
}

proof fn level_is_within_limits(timings: Run, others: Run, stray: Int) {
  require run.differ_by_one(timings, others, stray)
  claim sample(others).low <= sample(timings).level <= sample(others).high

  spec levels = levels_of(timings)
  spec other_levels = levels_of(others)
  spec center = (timings.size - 1) / 2
  rank.ranks_keep_order(
    levels,
    other_levels,
    stray,
    center,
    center + 1,
    sample(timings).level,
    sample(others).high,
  )
  rank.ranks_keep_order(
    other_levels,
    levels,
    stray,
    center - 1,
    center,
    sample(others).low,
    sample(timings).level,
  )
}

spec fn is_covered(samples: [Sample], others: [Sample], stray: Int) -> Bool {
  samples.size == others.size
    and 0 <= stray < samples.size
    and others[stray].low <= samples[stray].level <= others[stray].high
    and every at in 0..samples.size { at == stray or samples[at] == others[at] }
}

// These three are `combine`, `estimate` and `ceiling` without the limits of code's numbers.
spec fn combined(builds: Int, between: Int, within: Int, tick: Int) -> Int {
  measured = max(between * change_scale / million, if builds < enough_builds { within } else { 0 })
  max(measured + 6 * measured / max(builds - 1, 1), tick)
}

spec fn estimate_of(samples: [Sample]) -> Int {
  require 2 <= samples.size <= Size.max_items()

  combined(
    samples.size,
    between_builds(samples, none),
    rank.middle(errors(samples)),
    tick_noise(samples),
  )
}

spec fn ceiling_of(samples: [Sample]) -> Int {
  require 2 <= samples.size <= Size.max_items()

  combined(
    samples.size,
    most_between_builds(samples),
    rank.highest_middle(errors(samples)),
    most_tick_noise(samples),
  )
}

proof fn samples_are_covered(samples: [Sample], others: [Sample], stray: Int) {
  require 3 <= samples.size <= Size.max_items(), is_covered(samples, others, stray)
  claim estimate_of(samples) <= ceiling_of(others)

  changes_are_covered(samples, others, stray)
  prove between_builds(others, stray) <= most_between_builds(others)
  rank.highest_middles_cover_a_stray(errors(samples), errors(others), stray)
  ticks_are_covered(samples, others, stray)
  combined_keeps_order(
    samples.size,
    between_builds(samples, none),
    rank.middle(errors(samples)),
    tick_noise(samples),
    most_between_builds(others),
    rank.highest_middle(errors(others)),
    most_tick_noise(others),
  )
}

proof fn ticks_are_covered(samples: [Sample], others: [Sample], stray: Int) {
  require 3 <= samples.size <= Size.max_items(), is_covered(samples, others, stray)
  claim tick_noise(samples) <= most_tick_noise(others)

  // The stray only changes the limit of its own group.
  spec spoiled = stray % tick_groups
  prove every group in 0..tick_groups {
    if group != spoiled and samples.size >= enough_builds {
      ticks_in(samples, group) == ticks_in(others, group)
    }
  }

  rank.highest_middles_cover_a_stray(longest_ticks(samples), longest_ticks(others), spoiled)
  spec tick = rank.low_middle(longest_ticks(samples))
  spec longer = rank.highest_low_middle(longest_ticks(others))
  prove every each in samples { flip(each.timer, tick) <= flip(each.timer, longer) } by {
    flips_keep_order(each.timer, tick, longer)
  }

  rank.highest_middles_cover_a_stray(flips(samples, tick), flips(others, longer), stray)
}

proof fn flips_keep_order(timer: Timer, tick: Timing, longer: Timing) {
  require tick <= longer
  claim flip(timer, tick) <= flip(timer, longer)
}

proof fn combined_keeps_order(
  builds: Int,
  between: Int,
  within: Int,
  tick: Int,
  other_between: Int,
  other_within: Int,
  other_tick: Int,
) {
  require builds >= 2, between <= other_between, within <= other_within, tick <= other_tick
  claim combined(builds, between, within, tick)
    <= combined(builds, other_between, other_within, other_tick)
}

proof fn changes_are_covered(samples: [Sample], others: [Sample], stray: Int) {
  require samples.size >= 3, is_covered(samples, others, stray)
  claim between_builds(samples, none) <= between_builds(others, stray)

  spread_keeps_order(
    least_changes(samples, none),
    greatest_changes(samples, none),
    least_changes(others, stray),
    greatest_changes(others, stray),
  )
}

// Wider limits don't give a smaller spread.
proof fn spread_keeps_order(lows: [Int], highs: [Int], wide_lows: [Int], wide_highs: [Int]) {
  require lows.size == highs.size > 0
  require rank.is_below(wide_lows, lows, -1), rank.is_below(highs, wide_highs, -1)
  require are_changes(lows), are_changes(highs), are_changes(wide_lows), are_changes(wide_highs)
  claim spread(lows, highs) <= spread(wide_lows, wide_highs)

  rank.middles_keep_order(wide_lows, lows)
  rank.middles_keep_order(highs, wide_highs)
  rank.middles_keep_order(deviations(lows, highs), deviations(wide_lows, wide_highs))
}

spec fn are_mostly_within(changes: [Int], step: Int) -> Bool {
  2 * changes.count(change => -step <= change <= step) > changes.size
}

proof fn smooth_changes_spread_little(changes: [Int], step: Int) {
  require 0 < changes.size <= Size.max_items(),
    are_changes(changes),
    are_mostly_within(changes, step)
  claim 0 <= step and spread(changes, changes) <= 2 * step

  spec distances = deviations(changes, changes)
  near_changes_are_counted(changes, distances, rank.middle(changes), step)

  // Most of the distances are within twice the step, so their middle one is too.
  middle_is_among_most(distances, 0, 2 * step)
}

proof fn middle_is_among_most(values: [Int], low: Int, high: Int) {
  require values.size <= Size.max_items()
  require 2 * values.count(each => low <= each <= high) > values.size
  claim low <= rank.low_middle(values) <= high and low <= rank.middle(values) <= high
}

proof fn near_changes_are_counted(changes: [Int], distances: [Int], center: Int, step: Int) {
  require changes.size == distances.size, -step <= center <= step
  require every at, change in changes { distances[at] == max(change - center, center - change) }
  claim distances.count(each => 0 <= each <= 2 * step)
    >= changes.count(change => -step <= change <= step)

  if changes.size > 0 {
    last = changes.size - 1
    near_changes_are_counted(changes[..last], distances[..last], center, step)
  }
}
