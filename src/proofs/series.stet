// Lemmas that take the claims about a history from its builds' medians to their timings.
part of series

// Medians.

proof fn median_is_unique(build: Build, one: Int, other: Int) {
  require is_median(build, one), is_median(build, other)
  claim one == other
}

proof fn votes_are_backed(builds: [Build], times: [Timing], level: Int) {
  require are_medians(builds, times)
  claim builds.count(build => has_two_slow(build, level))
    >= times.count(time => 100 * time > 102 * level)
  claim builds.count(build => has_two_as_fast(build, level)) >= times.count(time => time <= level)

  if times.size > 0 {
    votes_are_backed(builds[..builds.size - 1], times[..times.size - 1], level)
  }
}

// Slowdowns.

proof fn slow_median(build: Build, median: Int, level: Int, millionths: Int) {
  require is_median(build, median)
  claim is_mostly_slow(all_timings(build), level, millionths)
    == judge.is_slower(median, level, millionths)
}

proof fn slow_lowest_median(build: Build, lowest: Int, level: Int, millionths: Int) {
  require is_beside_median(build, -1, lowest)
  claim if is_surely_slow(all_timings(build), level, millionths) {
    judge.is_slower(lowest, level, millionths)
  }
}

proof fn all_are_slow_alike(
  builds: [Build],
  times: [Timing],
  lowest: [Timing],
  level: Int,
  millionths: Int,
) {
  require are_medians(builds, times), lowest.size == builds.size
  require every at, build in builds { is_beside_median(build, -1, lowest[at]) }
  claim every at, build in builds {
    (not is_mostly_slow(all_timings(build), level, millionths)
        or judge.is_slower(times[at], level, millionths))
      and (not is_surely_slow(all_timings(build), level, millionths)
        or judge.is_slower(lowest[at], level, millionths))
  } by {
    slow_median(build, times[at], level, millionths)
    slow_lowest_median(build, lowest[at], level, millionths)
  }
}

proof fn slow_builds_vote(builds: [Build], times: [Timing], yardstick: Yardstick) {
  require are_medians(builds, times)

  spec level = yardstick.reference
  claim if ends_slow(builds, 3, level, 3 * yardstick.noise)
      or ends_slow(builds, 8, level, 2 * yardstick.noise) {
    yardstick.is_lasting(times)
  }

  prove every at, build in builds {
    if is_mostly_slow(all_timings(build), level, 3 * yardstick.noise) {
      judge.is_slower(times[at], level, 3 * yardstick.noise)
    }
  }

  // The same holds for the sustained rule.
  prove every at, build in builds {
    if is_mostly_slow(all_timings(build), level, 2 * yardstick.noise) {
      judge.is_slower(times[at], level, 2 * yardstick.noise)
    }
  }
}

proof fn spare_votes_outlast_a_stray(
  builds: [Build],
  times: [Timing],
  lowest: [Timing],
  yardstick: Yardstick,
) {
  require are_medians(builds, times), times.size <= judge.max_voters
  require lowest.size == builds.size,
    every at, build in builds { is_beside_median(build, -1, lowest[at]) }

  spec level = yardstick.reference
  spec sharp = 3 * yardstick.noise
  spec sustained = 2 * yardstick.noise
  claim if has_vote_to_spare(builds, level, yardstick.noise) {
    every at in 0..times.size { yardstick.shows_slowdown(times.with_item_at(at, lowest[at])) }
  }

  all_are_slow_alike(builds, times, lowest, level, sharp)
  all_are_slow_alike(builds, times, lowest, level, sustained)
  prove every at in 0..times.size {
    if judge.are_last_slower(times, 4, level, sharp)
        or judge.are_last_slower(times, 9, level, sustained)
        or yardstick.is_lasting(times.with_item_at(at, lowest[at])) {
      yardstick.shows_slowdown(times.with_item_at(at, lowest[at]))
    }
  } by {
    judge.spare_vote_is_enough(yardstick, times, times.with_item_at(at, lowest[at]), at)
  }
}

proof fn surely_slow_builds_are_counted(builds: [Build], lowest: [Timing], yardstick: Yardstick) {
  require lowest.size == builds.size <= judge.max_voters
  require every at, build in builds { is_beside_median(build, -1, lowest[at]) }
  claim surely_slow_count(builds, yardstick.reference, yardstick.noise)
    <= yardstick.slow_count(lowest, :sustained)

  if builds.size > 0 {
    last = builds.size - 1
    slow_lowest_median(builds[last], lowest[last], yardstick.reference, 2 * yardstick.noise)
    surely_slow_builds_are_counted(builds[..last], lowest[..last], yardstick)
  }
}

// Improvements.

proof fn fast_median(build: Build, median: Int, level: Int, millionths: Int) {
  require is_median(build, median), millionths >= 0
  claim is_half_fast(all_timings(build), level, millionths)
    == judge.is_faster(median, level, millionths)
}

proof fn fast_highest_median(build: Build, highest: Int, level: Int, millionths: Int) {
  require is_beside_median(build, 1, highest), millionths >= 0
  claim is_surely_fast(all_timings(build), level, millionths)
    == judge.is_faster(highest, level, millionths)
}

proof fn all_are_fast_alike(
  builds: [Build],
  times: [Timing],
  highest: [Timing],
  level: Int,
  millionths: Int,
) {
  require are_medians(builds, times), highest.size == builds.size, millionths >= 0
  require every at, build in builds { is_beside_median(build, 1, highest[at]) }
  claim every at, build in builds {
    is_half_fast(all_timings(build), level, millionths)
        == judge.is_faster(times[at], level, millionths)
      and is_surely_fast(all_timings(build), level, millionths)
        == judge.is_faster(highest[at], level, millionths)
  } by {
    fast_median(build, times[at], level, millionths)
    fast_highest_median(build, highest[at], level, millionths)
  }
}

proof fn improvement_is_backed(builds: [Build], was: Reference, deviation: Int, level: Int) {
  require has_improved(builds, was, deviation), deviation >= 0
  require any build in builds.last_items(5) { is_median(build, level) }
  claim every build in builds.last_items(5) {
    has_two_fast(build, was.level) and (not is_median(build, level) or level < was.level)
  } by {
    prove is_half_fast(all_timings(build), was.level, 2 * deviation)
    if is_median(build, level) { fast_median(build, level, was.level, 2 * deviation) }
  }

  claim level < was.level
}

// References and their ceilings.

proof fn slower_level_takes_three(basis: [Build], times: [Timing], median: Int, level: Int) {
  require basis.size == 5, are_medians(basis, times)
  require times.count(time => time <= median) >= 3, times.count(time => time >= median) >= 3
  claim (median > level) == (basis.count(build => reaches(build, level + 1, 0)) >= 3)

  medians_are_counted(basis, times, level)
}

proof fn medians_are_counted(builds: [Build], times: [Timing], level: Int) {
  require are_medians(builds, times)
  claim builds.count(build => reaches(build, level + 1, 0)) == times.count(time => time > level)

  if builds.size > 0 {
    last = builds.size - 1
    prove reaches(builds[last], level + 1, 0) == (times[last] > level)
    medians_are_counted(builds[..last], times[..last], level)
  }
}

proof fn medians_reach(build: Build, median: Int, highest: Int, level: Int) {
  require is_median(build, median), is_beside_median(build, 1, highest)
  claim reaches(build, level, 0) == (median >= level)
  claim reaches(build, level, 1) == (highest >= level)

  spec timings = all_timings(build)
  prove timings.count(time => time >= level) + timings.count(time => time < level) == timings.size
  prove if highest >= level {
    timings.count(time => time < level) <= timings.count(time => time < highest)
  }
}

proof fn raised_builds_reach(builds: [Build], times: [Timing], raised: [Timing], level: Int) {
  require are_medians(builds, times), raised.size == builds.size
  require every at, build in builds { is_beside_median(build, 1, raised[at]) }

  spec reaching = times.count(time => time >= level)
  spec nearly = builds.count(build => reaches(build, level, 1))
  claim builds.count(build => reaches(build, level, 0)) == reaching <= nearly
  claim every at in 0..times.size {
    if times[at] < level <= raised[at] { reaching < nearly }
  }

  if builds.size > 0 {
    last = builds.size - 1
    medians_reach(builds[last], times[last], raised[last], level)
    raised_builds_reach(builds[..last], times[..last], raised[..last], level)
  }
}

proof fn reaching_builds_are_counted(
  builds: [Build],
  times: [Timing],
  raised: [Timing],
  raised_twice: [Timing],
  level: Timing,
) {
  require are_medians(builds, times), raised.size == raised_twice.size == builds.size
  require every at, build in builds {
    is_beside_median(build, 1, raised[at]) and is_two_after_median(build, raised_twice[at])
  }

  claim builds.count(build => reaches(build, level, 0)) == times.count(time => time >= level)
  claim builds.count(build => reaches(build, level, 1)) == raised.count(time => time >= level)
  claim builds.count(build => reaches(build, level, 2)) == raised_twice.count(time => time >= level)

  if builds.size > 0 {
    last = builds.size - 1
    medians_reach(builds[last], times[last], raised[last], level)
    spec timings = all_timings(builds[last])
    if timings.size > 3 {
      place_is_reached(timings, timings.size / 2 - 1, raised_twice[last], level)
    }

    reaching_builds_are_counted(
      builds[..last],
      times[..last],
      raised[..last],
      raised_twice[..last],
      level,
    )
  }
}

// `time` is in this place, where the slowest is in place 1.
proof fn place_is_reached(times: [Timing], place: Int, time: Int, level: Int) {
  require rank.is_nth(times, times.size - place, time)
  claim (time >= level) == (times.count(each => each >= level) >= place)
}

proof fn higher_limit_counts_more(times: [Timing], limit: Int, higher: Int) {
  require limit <= higher
  claim times.count(time => time <= limit) <= times.count(time => time <= higher)
}
