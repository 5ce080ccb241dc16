// Lemmas for the chain of proofs in strays.stet.
part of series

// What a stray does to medians.

// The stray's position among the last `count` of `size` builds.
fn Stray.among_last(self, count: Size, size: Size) -> Stray {
  Stray { build: max(@build, -1) - (size - count), timing: @timing }
}

proof fn medians_are_near(
  build: Build,
  other: Build,
  timing: Int,
  median: Int,
  offset: Int,
  time: Int,
) {
  require run.differ_by_one(all_timings(build), all_timings(other), timing)
  require is_median(build, median), is_beside_median(other, offset, time)
  claim if offset == -1 { time <= median }
  claim if offset == 1 { median <= time }

  spec center = (all_timings(build).size - 1) / 2
  if offset == -1 {
    rank.ranks_keep_order(
      all_timings(other),
      all_timings(build),
      timing,
      center - 1,
      center,
      time,
      median,
    )
  }

  if offset == 1 {
    rank.ranks_keep_order(
      all_timings(build),
      all_timings(other),
      timing,
      center,
      center + 1,
      median,
      time,
    )
  }
}

proof fn other_medians_agree(
  builds: [Build],
  others: [Build],
  stray: Stray,
  times: [Timing],
  other_times: [Timing],
) {
  require differ_by(builds, others, stray),
    are_medians(builds, times),
    are_medians(others, other_times)
  claim every at in 0..times.size { at == stray.build or times[at] == other_times[at] } by {
    if at != stray.build {
      prove all_timings(builds[at]) == all_timings(others[at])
      median_is_unique(builds[at], times[at], other_times[at])
    }
  }
}

proof fn all_medians_are_near(
  builds: [Build],
  others: [Build],
  stray: Stray,
  times: [Timing],
  offset: Int,
  beside: [Timing],
) {
  require differ_by(builds, others, stray), are_medians(builds, times)
  require beside.size == others.size,
    every at, build in others { is_beside_median(build, offset, beside[at]) }
  claim every at in 0..times.size {
    (offset != -1 or beside[at] <= times[at]) and (offset != 1 or times[at] <= beside[at])
  } by {
    medians_are_near(
      builds[at],
      others[at],
      if at == stray.build { stray.timing } else { -1 },
      times[at],
      offset,
      beside[at],
    )
  }
}

proof fn fast_builds_stay_fast(
  builds: [Build],
  others: [Build],
  stray: Stray,
  level: Int,
  deviation: Int,
  ceiling: Int,
) {
  require differ_by(builds, others, stray), 0 <= deviation <= ceiling
  claim every at, other in others {
    if is_surely_fast(all_timings(other), level, 2 * ceiling)
        or (at != stray.build and is_half_fast(all_timings(other), level, 2 * ceiling)) {
      is_half_fast(all_timings(builds[at]), level, 2 * deviation)
    }
  } by {
    fast_timings_stay_fast(
      all_timings(builds[at]),
      all_timings(other),
      if at == stray.build { stray.timing } else { -1 },
      level,
      deviation,
      ceiling,
    )
  }
}

proof fn fast_timings_stay_fast(
  timings: [Timing],
  others: [Timing],
  stray: Int,
  level: Int,
  deviation: Int,
  ceiling: Int,
) {
  require run.differ_by_one(timings, others, stray), 0 <= deviation <= ceiling
  claim timings.count(time => judge.is_faster(time, level, 2 * deviation))
      + Int(0 <= stray < timings.size)
    >= others.count(time => judge.is_faster(time, level, 2 * ceiling))

  if timings.size > 0 {
    last = timings.size - 1
    fast_timings_stay_fast(timings[..last], others[..last], stray, level, deviation, ceiling)
  }
}

// The noise's ceiling covers it.

fn learned_noise_is_covered(builds: [Build], others: [Build], stray: Stray) {
  proved require builds.size == others.size >= reference_builds
  claim if differ_by(builds, others, stray) {
    learn_noise(builds).estimate <= learn_noise(others).ceiling
  }

  runs = timings_of(builds.last_items(noise.max_builds))
  other_runs = timings_of(others.last_items(noise.max_builds))
  (learned, other) = (noise.learn(runs), noise.learn(other_runs))
  recent = stray.among_last(runs.size, builds.size)
  prove if differ_by(builds, others, stray) { learned.estimate <= other.ceiling } by {
    noise.ceiling_covers_a_stray(runs, other_runs, recent.build, recent.timing)
  }
}

// If it's calm without the stray, the ceiling is relearned with it.
fn calm_is_seen(clean: Series, disturbed: Series, stray: Stray) {
  proved require not clean.references.is_empty(),
    are_twins(clean, disturbed, stray),
    disturbed.covers(clean)
  claim if clean.finding() is some(:steady | :maybe_faster)
      and disturbed.yardsticks() is some(yardsticks) {
    disturbed.is_calm_at_best(yardsticks.lenient)
  }

  (some(yardstick), some(yardsticks)) = (clean.yardstick(), disturbed.yardsticks()) else return
  (voters, lowest) = (clean.voters(), lowest_medians(disturbed.voting_builds()))
  last = clean.builds.size - 1
  (latest, lowest_latest) = (clean.builds[last].median(), disturbed.builds[last].lowest_median())
  voter = stray.among_last(voters.size, clean.builds.size)
  proof all_medians_are_near(
    clean.recent_builds(),
    disturbed.recent_builds(),
    voter,
    voters,
    -1,
    lowest,
  )
  proof medians_are_near(
    clean.builds[last],
    disturbed.builds[last],
    if last == stray.build { stray.timing } else { -1 },
    latest,
    -1,
    lowest_latest,
  )
  proof judge.calm_stays_calm(yardstick, yardsticks.lenient, voters, lowest, latest, lowest_latest)
}

fn next_noise_is_covered(clean: Series, disturbed: Series, stray: Stray) {
  proved require not clean.references.is_empty(),
    are_twins(clean, disturbed, stray),
    disturbed.covers(clean)
  claim clean.next_noise().estimate <= disturbed.next_noise().ceiling

  _ = stray_raises_no_alarm(clean, disturbed, stray)
  calm_is_seen(clean, disturbed, stray)
  learned_noise_is_covered(clean.builds, disturbed.builds, stray)
  _ = (clean.next_noise(), disturbed.next_noise())
}

// A new reference's ceiling covers it.

fn new_reference_is_covered(builds: [Build], others: [Build], stray: Stray) {
  proved require builds.size == others.size >= reference_builds
  claim if differ_by(builds, others, stray) {
    run.median(medians(builds.last_items(5))) <= highest_level(others.last_items(5))
  }

  (basis, other_basis) = (builds.last_items(5), others.last_items(5))
  (times, other_times) = (medians(basis), medians(other_basis))
  raised = highest_medians(other_basis)
  (level, ceiling) = (run.median(times), highest_with_one_raised(other_times, raised, 3))
  recent = stray.among_last(5, builds.size)
  spec doubted = if 0 <= recent.build < 5 { recent.build } else { 0 }
  prove if differ_by(builds, others, stray) { level <= ceiling } by {
    other_medians_agree(basis, other_basis, recent, times, other_times)
    all_medians_are_near(basis, other_basis, recent, times, 1, raised)
    rank.counts_keep_order(times, other_times.with_item_at(doubted, raised[doubted]), -1, ceiling)
    counts_overlap(times, time => time <= ceiling, time => time >= level)
  }
}

fn slow_level_is_covered(clean: Series, disturbed: Series, stray: Stray) {
  proved require are_twins(clean, disturbed, stray), disturbed.covers(clean)
  claim if clean.slowdown() is some(slowdown) { slowdown.level <= disturbed.highest_slow_level() }

  (some(yardstick), some(yardsticks)) = (clean.yardstick(), disturbed.yardsticks()) else return
  level = (clean.slowdown() else return).level
  voters = clean.voters()
  proof judge.slow_level_is_backed(yardstick, voters, level)

  (basis, other_basis) =
    (clean.voting_builds().last_items(5), disturbed.voting_builds().last_items(5))
  (times, other_times) = (voters.last_items(5), medians(other_basis))
  (lowest, raised) = (lowest_medians(other_basis), highest_medians(other_basis))
  recent = stray.among_last(basis.size, clean.builds.size)
  prove differ_by(basis, other_basis, recent) and are_medians(basis, times)
  proof other_medians_agree(basis, other_basis, recent, times, other_times)
  proof all_medians_are_near(basis, other_basis, recent, times, -1, lowest)
  proof all_medians_are_near(basis, other_basis, recent, times, 1, raised)
  proof judge.votes_keep_order(yardstick, yardsticks.lenient, times, lowest, :sustained)

  place = if yardsticks.lenient.slow_count(lowest, :sustained) >= 4 { 3 } else { 2 }
  prove times.count(time => time >= level) >= place
  ceiling = highest_with_one_raised(other_times, raised, place)
  spec doubted = if 0 <= recent.build < times.size { recent.build } else { 0 }
  prove level <= ceiling by {
    rank.counts_keep_order(times, other_times.with_item_at(doubted, raised[doubted]), -1, ceiling)
    counts_overlap(times, time => time <= ceiling, time => time >= level)
  }
}
