// Proves what one stray timing can't do, by comparing two histories that differ in just that one.
//
// Most of these are ordinary functions that nothing calls. They make the calls that their claims
// are about, since a lemma can't edit a history, or take for granted that a call returns.
part of series

// Which timing differs: the position of its build, and its own among that build's timings.
pub data Stray { build: Int, timing: Int }

// The histories have the same timings except for the stray. Their references may be at different
// levels, but were set after the same build.
spec fn are_twins(one: Series, other: Series, stray: Stray) -> Bool {
  differ_by(one.builds, other.builds, stray)
    and one.references.last()?.builds_seen == other.references.last()?.builds_seen
}

spec fn differ_by(builds: [Build], others: [Build], stray: Stray) -> Bool {
  builds.size == others.size and every at in 0..builds.size {
    run.differ_by_one(
      all_timings(builds[at]),
      all_timings(others[at]),
      if at == stray.build { stray.timing } else { -1 },
    )
  }
}

// This history's ceilings are at least the other's reference and noise.
spec fn Series.covers(self, other: Series) -> Bool {
  @level_ceiling() >= other.level() and max(@noise, @noise_ceiling) >= other.noise
}

// The stray's position among the last `count` of `size` builds.
fn Stray.among_last(self, count: Size, size: Size) -> Stray {
  Stray { build: max(@build, -1) - (size - count), timing: @timing }
}

proof fn medians_are_near(
  build: Build,
  other: Build,
  timing: Int,
  median: Int,
  offset: Int,
  time: Int,
) {
  require run.differ_by_one(all_timings(build), all_timings(other), timing)
  require is_median(build, median), is_beside_median(other, offset, time)
  claim if offset == -1 { time <= median }
  claim if offset == 1 { median <= time }

  spec center = (all_timings(build).size - 1) / 2
  if offset == -1 {
    rank.ranks_keep_order(
      all_timings(other),
      all_timings(build),
      timing,
      center - 1,
      center,
      time,
      median,
    )
  }

  if offset == 1 {
    rank.ranks_keep_order(
      all_timings(build),
      all_timings(other),
      timing,
      center,
      center + 1,
      median,
      time,
    )
  }
}

proof fn other_medians_agree(
  builds: [Build],
  others: [Build],
  stray: Stray,
  times: [Timing],
  other_times: [Timing],
) {
  require differ_by(builds, others, stray),
    are_medians(builds, times),
    are_medians(others, other_times)
  claim every at in 0..times.size { at == stray.build or times[at] == other_times[at] } by {
    if at != stray.build {
      prove all_timings(builds[at]) == all_timings(others[at])
      median_is_unique(builds[at], times[at], other_times[at])
    }
  }
}

proof fn all_medians_are_near(
  builds: [Build],
  others: [Build],
  stray: Stray,
  times: [Timing],
  offset: Int,
  beside: [Timing],
) {
  require differ_by(builds, others, stray), are_medians(builds, times)
  require beside.size == others.size,
    every at, build in others { is_beside_median(build, offset, beside[at]) }
  claim every at in 0..times.size {
    (offset != -1 or beside[at] <= times[at]) and (offset != 1 or times[at] <= beside[at])
  } by {
    medians_are_near(
      builds[at],
      others[at],
      if at == stray.build { stray.timing } else { -1 },
      times[at],
      offset,
      beside[at],
    )
  }
}

// Rule 2: if it's calm without the stray, there's no alarm with it.
pub fn stray_raises_no_alarm(clean: Series, disturbed: Series, stray: Stray) -> Bool {
  proved require are_twins(clean, disturbed, stray), disturbed.covers(clean)
  claim result

  (some(yardstick), some(yardsticks)) = (clean.yardstick(), disturbed.yardsticks()) else return true
  (voters, others) = (clean.voters(), disturbed.voters())
  last = clean.builds.size - 1
  (latest, other_latest) = (clean.builds[last].median(), disturbed.builds[last].median())
  voter = stray.among_last(voters.size, clean.builds.size)
  proof other_medians_agree(clean.recent_builds(), disturbed.recent_builds(), voter, voters, others)
  proof judge.calm_stays_calm(yardstick, yardsticks.lenient, voters, voters, latest, latest)
  proof judge.one_build_cannot_decide(
    yardsticks.lenient, voters, others, voter.build, latest, other_latest,
  )

  clean.finding() is not some(:steady | :maybe_faster)
    or (disturbed.finding() is not some(:slower)
      and disturbed.finding_by_medians() is not some(:slower))
}

// Rule 2: if there's an alarm with the stray, a slowdown is named without it. The most that a stray
// can do is to hide that the very latest build is the first good one after a slowdown.
pub fn alarm_holds_without_a_stray(clean: Series, disturbed: Series, stray: Stray) {
  proved require are_twins(clean, disturbed, stray), disturbed.covers(clean)
  claim if disturbed.finding() is some(:slower) {
    clean.finding() is some(:likely_slower | :slower)
      or (clean.finding() is some(:maybe_fixed)
        and is_mostly_slow(
          all_timings(clean.builds[clean.builds.size - 2]),
          clean.level(),
          2 * clean.noise,
        ))
  }

  (some(yardstick), some(yardsticks)) = (clean.yardstick(), disturbed.yardsticks()) else return
  if disturbed.finding() is not some(:slower) { return }

  (voters, others) = (clean.voters(), disturbed.voters())
  lowest = lowest_medians(disturbed.voting_builds())
  voter = stray.among_last(voters.size, clean.builds.size)
  doubted = if 0 <= voter.build < voters.size { voter.build } else { 0 }
  spec forgiven = others.with_item_at(doubted, lowest[doubted])
  proof other_medians_agree(clean.recent_builds(), disturbed.recent_builds(), voter, voters, others)
  proof all_medians_are_near(
    clean.recent_builds(),
    disturbed.recent_builds(),
    voter,
    voters,
    -1,
    lowest,
  )
  prove yardsticks.lenient.shows_slowdown(forgiven)
  proof judge.slowdown_stays(yardstick, yardsticks.lenient, voters, forgiven)
  prove yardstick.shows_slowdown(voters)

  last = clean.builds.size - 1
  latest = clean.builds[last].median()
  proof median_is_unique(clean.builds[last], latest, voters[voters.size - 1])
  proof slow_median(clean.builds[last - 1], voters[voters.size - 2], clean.level(), 2 * clean.noise)
  _ = clean.finding()
}

// Rule 3: if a record lowers the reference with the stray, then without it five builds since that
// reference are over 2% and over two deviations faster. They're the last five, or the last six
// except for the stray's own.
pub fn stray_confirms_no_improvement(
  clean: Series,
  disturbed: Series,
  stray: Stray,
  build_name: Name,
  timings: Run,
  disturbed_timings: Run,
) -> ProofOnly<Bool> {
  proved require not clean.references.is_empty()
  proved require are_twins(clean, disturbed, stray), disturbed.covers(clean)
  claim result

  var next_clean = copy clean, next_disturbed = copy disturbed
  next_clean.record(build_name, timings)
  next_disturbed.record(build_name, disturbed_timings)
  next_noise_is_covered(clean, disturbed, stray)

  spec is_one_stray = differ_by(next_clean.builds, next_disturbed.builds, stray)
  spec ceiling = max(next_disturbed.noise, next_disturbed.noise_ceiling)
  proof if is_one_stray and next_clean.noise <= ceiling {
    fast_builds_stay_fast(
      next_clean.builds,
      next_disturbed.builds,
      stray,
      disturbed.level(),
      next_clean.noise,
      ceiling,
    )
  }

  is_lowered = next_disturbed.references.size > disturbed.references.size
  proof_only(
    not is_one_stray
      or not is_lowered
      or next_clean.ends_fast(5, disturbed.level(), -1)
      or (clean.references[clean.references.size - 1].builds_seen + 6 <= next_clean.builds.size
        and next_clean.ends_fast(6, disturbed.level(), stray.build))
  )
}

// The same for a replacement, which goes by the reference as it was corrected with the stray.
pub fn replacing_stray_confirms_no_improvement(
  clean: Series,
  disturbed: Series,
  stray: Stray,
  build_name: Name,
  timings: Run,
  disturbed_timings: Run,
) -> ProofOnly<Bool> {
  proved require not clean.references.is_empty(), disturbed.covers_every_base(clean, stray)
  proved require any build in clean.builds { build.name == build_name }
  claim result

  var next_clean = copy clean, next_disturbed = copy disturbed
  next_clean.replace(build_name, timings)
  next_disturbed.replace(build_name, disturbed_timings)
  corrected = next_disturbed.references[disturbed.references.size - 1]

  spec is_one_stray = differ_by(next_clean.builds, next_disturbed.builds, stray)
  proof if is_one_stray {
    fast_builds_stay_fast(
      next_clean.builds,
      next_disturbed.builds,
      stray,
      corrected.level,
      clean.noise,
      max(disturbed.noise, disturbed.noise_ceiling),
    )
  }

  is_lowered = next_disturbed.references.size > disturbed.references.size
  proof_only(
    not is_one_stray
      or not is_lowered
      or next_clean.ends_fast(5, corrected.level, -1)
      or (corrected.builds_seen + 6 <= next_clean.builds.size
        and next_clean.ends_fast(6, corrected.level, stray.build))
  )
}

// In each of the last `count` builds, except perhaps the one at `stray`, half the timings are fast.
spec fn Series.ends_fast(self, count: Int, level: Int, stray: Int) -> Bool {
  0 <= count <= @builds.size and every at in @builds.size - count..@builds.size {
    at == stray or is_half_fast(all_timings(@builds[at]), level, 2 * @noise)
  }
}

proof fn fast_builds_stay_fast(
  builds: [Build],
  others: [Build],
  stray: Stray,
  level: Int,
  deviation: Int,
  ceiling: Int,
) {
  require differ_by(builds, others, stray), 0 <= deviation <= ceiling
  claim every at, other in others {
    if is_surely_fast(all_timings(other), level, 2 * ceiling)
        or (at != stray.build and is_half_fast(all_timings(other), level, 2 * ceiling)) {
      is_half_fast(all_timings(builds[at]), level, 2 * deviation)
    }
  } by {
    fast_timings_stay_fast(
      all_timings(builds[at]),
      all_timings(other),
      if at == stray.build { stray.timing } else { -1 },
      level,
      deviation,
      ceiling,
    )
  }
}

proof fn fast_timings_stay_fast(
  timings: [Timing],
  others: [Timing],
  stray: Int,
  level: Int,
  deviation: Int,
  ceiling: Int,
) {
  require run.differ_by_one(timings, others, stray), 0 <= deviation <= ceiling
  claim timings.count(time => judge.is_faster(time, level, 2 * deviation))
      + Int(0 <= stray < timings.size)
    >= others.count(time => judge.is_faster(time, level, 2 * ceiling))

  if timings.size > 0 {
    last = timings.size - 1
    fast_timings_stay_fast(timings[..last], others[..last], stray, level, deviation, ceiling)
  }
}

fn learned_noise_is_covered(builds: [Build], others: [Build], stray: Stray) {
  proved require builds.size == others.size >= reference_builds
  claim if differ_by(builds, others, stray) {
    learn_noise(builds).estimate <= learn_noise(others).ceiling
  }

  runs = timings_of(builds.last_items(noise.max_builds))
  other_runs = timings_of(others.last_items(noise.max_builds))
  (learned, other) = (noise.learn(runs), noise.learn(other_runs))
  recent = stray.among_last(runs.size, builds.size)
  prove if differ_by(builds, others, stray) { learned.estimate <= other.ceiling } by {
    noise.ceiling_covers_a_stray(runs, other_runs, recent.build, recent.timing)
  }
}

fn new_reference_is_covered(builds: [Build], others: [Build], stray: Stray) {
  proved require builds.size == others.size >= reference_builds
  claim if differ_by(builds, others, stray) {
    run.median(medians(builds.last_items(5))) <= highest_level(others.last_items(5))
  }

  (basis, other_basis) = (builds.last_items(5), others.last_items(5))
  (times, other_times) = (medians(basis), medians(other_basis))
  raised = highest_medians(other_basis)
  (level, ceiling) = (run.median(times), highest_with_one_raised(other_times, raised, 3))
  recent = stray.among_last(5, builds.size)
  spec doubted = if 0 <= recent.build < 5 { recent.build } else { 0 }
  prove if differ_by(builds, others, stray) { level <= ceiling } by {
    other_medians_agree(basis, other_basis, recent, times, other_times)
    all_medians_are_near(basis, other_basis, recent, times, 1, raised)
    rank.counts_keep_order(times, other_times.with_item_at(doubted, raised[doubted]), -1, ceiling)
    counts_overlap(times, time => time <= ceiling, time => time >= level)
  }
}

fn slow_level_is_covered(clean: Series, disturbed: Series, stray: Stray) {
  proved require are_twins(clean, disturbed, stray), disturbed.covers(clean)
  claim if clean.slowdown() is some(slowdown) { slowdown.level <= disturbed.highest_slow_level() }

  (some(yardstick), some(yardsticks)) = (clean.yardstick(), disturbed.yardsticks()) else return
  level = (clean.slowdown() else return).level
  voters = clean.voters()
  proof judge.slow_level_is_backed(yardstick, voters, level)

  (basis, other_basis) =
    (clean.voting_builds().last_items(5), disturbed.voting_builds().last_items(5))
  (times, other_times) = (voters.last_items(5), medians(other_basis))
  (lowest, raised) = (lowest_medians(other_basis), highest_medians(other_basis))
  recent = stray.among_last(basis.size, clean.builds.size)
  prove differ_by(basis, other_basis, recent) and are_medians(basis, times)
  proof other_medians_agree(basis, other_basis, recent, times, other_times)
  proof all_medians_are_near(basis, other_basis, recent, times, -1, lowest)
  proof all_medians_are_near(basis, other_basis, recent, times, 1, raised)
  proof judge.votes_keep_order(yardstick, yardsticks.lenient, times, lowest, :sustained)

  place = if yardsticks.lenient.slow_count(lowest, :sustained) >= 4 { 3 } else { 2 }
  prove times.count(time => time >= level) >= place
  ceiling = highest_with_one_raised(other_times, raised, place)
  spec doubted = if 0 <= recent.build < times.size { recent.build } else { 0 }
  prove level <= ceiling by {
    rank.counts_keep_order(times, other_times.with_item_at(doubted, raised[doubted]), -1, ceiling)
    counts_overlap(times, time => time <= ceiling, time => time >= level)
  }
}

// If it's calm without the stray, the ceiling is relearned with it.
fn calm_is_seen(clean: Series, disturbed: Series, stray: Stray) {
  proved require not clean.references.is_empty(),
    are_twins(clean, disturbed, stray),
    disturbed.covers(clean)
  claim if clean.finding() is some(:steady | :maybe_faster)
      and disturbed.yardsticks() is some(yardsticks) {
    disturbed.is_calm_at_best(yardsticks.lenient)
  }

  (some(yardstick), some(yardsticks)) = (clean.yardstick(), disturbed.yardsticks()) else return
  (voters, lowest) = (clean.voters(), lowest_medians(disturbed.voting_builds()))
  last = clean.builds.size - 1
  (latest, lowest_latest) = (clean.builds[last].median(), disturbed.builds[last].lowest_median())
  voter = stray.among_last(voters.size, clean.builds.size)
  proof all_medians_are_near(
    clean.recent_builds(),
    disturbed.recent_builds(),
    voter,
    voters,
    -1,
    lowest,
  )
  proof medians_are_near(
    clean.builds[last],
    disturbed.builds[last],
    if last == stray.build { stray.timing } else { -1 },
    latest,
    -1,
    lowest_latest,
  )
  proof judge.calm_stays_calm(yardstick, yardsticks.lenient, voters, lowest, latest, lowest_latest)
}

fn next_noise_is_covered(clean: Series, disturbed: Series, stray: Stray) {
  proved require not clean.references.is_empty(),
    are_twins(clean, disturbed, stray),
    disturbed.covers(clean)
  claim clean.next_noise().estimate <= disturbed.next_noise().ceiling

  _ = stray_raises_no_alarm(clean, disturbed, stray)
  calm_is_seen(clean, disturbed, stray)
  learned_noise_is_covered(clean.builds, disturbed.builds, stray)
  _ = (clean.next_noise(), disturbed.next_noise())
}

// What the two rules above require is true of two new histories, and this shows that recording
// keeps it true, for as long as the references are set together.
pub fn recording_keeps_a_stray_covered(
  clean: Series,
  disturbed: Series,
  stray: Stray,
  build_name: Name,
  timings: Run,
  disturbed_timings: Run,
) -> ProofOnly<Bool> {
  proved require are_twins(clean, disturbed, stray), disturbed.covers(clean)
  claim result

  var next_clean = copy clean, next_disturbed = copy disturbed
  next_clean.record(build_name, timings)
  next_disturbed.record(build_name, disturbed_timings)
  if clean.builds.size >= reference_builds { next_noise_is_covered(clean, disturbed, stray) }
  if next_clean.builds.size == next_disturbed.builds.size >= reference_builds {
    learned_noise_is_covered(next_clean.builds, next_disturbed.builds, stray)
    new_reference_is_covered(next_clean.builds, next_disturbed.builds, stray)
  }

  proof_only(not are_twins(next_clean, next_disturbed, stray) or next_disturbed.covers(next_clean))
}

// Accepting a slowdown in both histories keeps it true too.
pub fn accepting_keeps_a_stray_covered(
  clean: Series,
  disturbed: Series,
  stray: Stray,
  reason: NewReason,
) -> ProofOnly<Bool> {
  proved require are_twins(clean, disturbed, stray), disturbed.covers(clean)
  claim result

  var next_clean = copy clean, next_disturbed = copy disturbed
  next_clean.accept(reason) catch _ { return proof_only(true) }
  next_disturbed.accept(reason) catch _ { return proof_only(true) }
  slow_level_is_covered(clean, disturbed, stray)
  proof_only(are_twins(next_clean, next_disturbed, stray) and next_disturbed.covers(next_clean))
}

pub proof fn new_histories_cover_a_stray(stray: Stray) {
  claim are_twins(Series.new(), Series.new(), stray) and Series.new().covers(Series.new())
}
