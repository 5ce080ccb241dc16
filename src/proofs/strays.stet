// Proves what one stray timing can't do, which is rules 2 and 3 of NOTES.md. It compares a `clean`
// history with a `disturbed` one that differs in just that timing, in a chain of two steps:
//
// 1. The disturbed history's ceilings always cover the clean one's references and noise, which is
//    `covers_every_base`. That's true of new histories, and recording, accepting and replacing each
//    keep it true, for as long as the histories stay in step.
// 2. While they cover it, the stray raises no alarm and confirms no improvement. For a history's
//    own verdict it's enough that they cover the reference in force, which is `covers`.
//
// Both steps for a replacement are in proofs/replacing.stet, and proofs/change.stet takes step 2 on
// to `compare`. The terms are in specs/strays.stet, and the lemmas in proofs/stray_lemmas.stet.
//
// Most of these are ordinary functions that nothing calls. They make the calls that their claims
// are about, since a lemma can't edit a history, or take for granted that a call returns.
part of series

// Step 1: the ceilings cover the stray.

pub proof fn new_histories_cover_a_stray(stray: Stray) {
  claim Series.new().covers_every_base(Series.new(), stray) and Series.new().has_each_build_once()
}

// Recording keeps the reference in force covered, and every earlier one too if they were.
pub fn recording_keeps_a_stray_covered(
  clean: Series,
  disturbed: Series,
  stray: Stray,
  build_name: Name,
  timings: Run,
  disturbed_timings: Run,
) -> ProofOnly<Bool> {
  proved require are_twins(clean, disturbed, stray), disturbed.covers(clean)
  claim result

  var next_clean = copy clean, next_disturbed = copy disturbed
  next_clean.record(build_name, timings)
  next_disturbed.record(build_name, disturbed_timings)
  if clean.builds.size >= reference_builds { next_noise_is_covered(clean, disturbed, stray) }
  if next_clean.builds.size == next_disturbed.builds.size >= reference_builds {
    learned_noise_is_covered(next_clean.builds, next_disturbed.builds, stray)
    new_reference_is_covered(next_clean.builds, next_disturbed.builds, stray)
  }

  spec covers_latest =
    not are_twins(next_clean, next_disturbed, stray) or next_disturbed.covers(next_clean)
  spec covers_all = not disturbed.covers_every_base(clean, stray)
    or not are_in_step(next_clean, next_disturbed, stray)
    or next_disturbed.covers_every_base(next_clean, stray)
  proof_only(covers_latest and covers_all)
}

// So does accepting a slowdown in both histories.
pub fn accepting_keeps_a_stray_covered(
  clean: Series,
  disturbed: Series,
  stray: Stray,
  reason: NewReason,
) -> ProofOnly<Bool> {
  proved require are_twins(clean, disturbed, stray), disturbed.covers(clean)
  claim result

  var next_clean = copy clean, next_disturbed = copy disturbed
  next_clean.accept(reason) catch _ { return proof_only(true) }
  next_disturbed.accept(reason) catch _ { return proof_only(true) }
  slow_level_is_covered(clean, disturbed, stray)

  spec covers_latest =
    are_twins(next_clean, next_disturbed, stray) and next_disturbed.covers(next_clean)
  spec covers_all = not disturbed.covers_every_base(clean, stray)
    or next_disturbed.covers_every_base(next_clean, stray)
  proof_only(covers_latest and covers_all)
}

// Step 2: a stray that's covered raises no alarm, and confirms no improvement.

// Rule 2: if it's calm without the stray, there's no alarm with it.
pub fn stray_raises_no_alarm(clean: Series, disturbed: Series, stray: Stray) -> Bool {
  proved require are_twins(clean, disturbed, stray), disturbed.covers(clean)
  claim result

  (some(yardstick), some(yardsticks)) = (clean.yardstick(), disturbed.yardsticks()) else return true
  (voters, others) = (clean.voters(), disturbed.voters())
  last = clean.builds.size - 1
  (latest, other_latest) = (clean.builds[last].median(), disturbed.builds[last].median())
  voter = stray.among_last(voters.size, clean.builds.size)
  proof other_medians_agree(clean.recent_builds(), disturbed.recent_builds(), voter, voters, others)
  proof judge.calm_stays_calm(yardstick, yardsticks.lenient, voters, voters, latest, latest)
  proof judge.one_build_cannot_decide(
    yardsticks.lenient, voters, others, voter.build, latest, other_latest,
  )

  clean.finding() is not some(:steady | :maybe_faster)
    or (disturbed.finding() is not some(:slower)
      and disturbed.finding_by_medians() is not some(:slower))
}

// Rule 2: if there's an alarm with the stray, a slowdown is named without it. The most that a stray
// can do is to hide that the very latest build is the first good one after a slowdown.
pub fn alarm_holds_without_a_stray(clean: Series, disturbed: Series, stray: Stray) {
  proved require are_twins(clean, disturbed, stray), disturbed.covers(clean)
  claim if disturbed.finding() is some(:slower) {
    clean.finding() is some(:likely_slower | :slower)
      or (clean.finding() is some(:maybe_fixed)
        and is_mostly_slow(
          all_timings(clean.builds[clean.builds.size - 2]),
          clean.level(),
          2 * clean.noise,
        ))
  }

  (some(yardstick), some(yardsticks)) = (clean.yardstick(), disturbed.yardsticks()) else return
  if disturbed.finding() is not some(:slower) { return }

  (voters, others) = (clean.voters(), disturbed.voters())
  lowest = lowest_medians(disturbed.voting_builds())
  voter = stray.among_last(voters.size, clean.builds.size)
  doubted = if 0 <= voter.build < voters.size { voter.build } else { 0 }
  spec forgiven = others.with_item_at(doubted, lowest[doubted])
  proof other_medians_agree(clean.recent_builds(), disturbed.recent_builds(), voter, voters, others)
  proof all_medians_are_near(
    clean.recent_builds(),
    disturbed.recent_builds(),
    voter,
    voters,
    -1,
    lowest,
  )

  // The alarm outlasts forgiving the stray, and the clean builds are no faster than that.
  prove yardsticks.lenient.shows_slowdown(forgiven)
  proof judge.slowdown_stays(yardstick, yardsticks.lenient, voters, forgiven)
  prove yardstick.shows_slowdown(voters)

  last = clean.builds.size - 1
  latest = clean.builds[last].median()
  proof median_is_unique(clean.builds[last], latest, voters[voters.size - 1])
  proof slow_median(clean.builds[last - 1], voters[voters.size - 2], clean.level(), 2 * clean.noise)
  _ = clean.finding()
}

// Rule 3: if a record lowers the reference with the stray, then without it five builds since that
// reference are over 2% and over two deviations faster. They're the last five, or the last six
// except for the stray's own.
pub fn stray_confirms_no_improvement(
  clean: Series,
  disturbed: Series,
  stray: Stray,
  build_name: Name,
  timings: Run,
  disturbed_timings: Run,
) -> ProofOnly<Bool> {
  proved require not clean.references.is_empty()
  proved require are_twins(clean, disturbed, stray), disturbed.covers(clean)
  claim result

  var next_clean = copy clean, next_disturbed = copy disturbed
  next_clean.record(build_name, timings)
  next_disturbed.record(build_name, disturbed_timings)
  next_noise_is_covered(clean, disturbed, stray)

  spec is_one_stray = differ_by(next_clean.builds, next_disturbed.builds, stray)
  spec ceiling = max(next_disturbed.noise, next_disturbed.noise_ceiling)
  proof if is_one_stray and next_clean.noise <= ceiling {
    fast_builds_stay_fast(
      next_clean.builds,
      next_disturbed.builds,
      stray,
      disturbed.level(),
      next_clean.noise,
      ceiling,
    )
  }

  is_lowered = next_disturbed.references.size > disturbed.references.size
  proof_only(
    not is_one_stray
      or not is_lowered
      or next_clean.ends_fast(5, disturbed.level(), -1)
      or (clean.references[clean.references.size - 1].builds_seen + 6 <= next_clean.builds.size
        and next_clean.ends_fast(6, disturbed.level(), stray.build))
  )
}

// For rule 2 in `compare`: both histories choose the same base, and its ceilings cover the stray.
pub fn base_is_covered(clean: Series, disturbed: Series, stray: Stray, names: Set<Name>) {
  proved require not disturbed.references.is_empty(), disturbed.covers_every_base(clean, stray)
  proved require clean.has_each_build_once()
  claim if disturbed.base(names) is some(base) {
    clean.base(names) is some(other) and base.covers(other)
  }

  (some(at), some(other_at)) =
    (disturbed.base_position(names), clean.base_position(names)) else return
  prove at == other_at
  (base, other) = (disturbed.base_at(at), clean.base_at(at))
  proof medians_are_near(
    clean.builds[at],
    disturbed.builds[at],
    if at == stray.build { stray.timing } else { -1 },
    other.median,
    1,
    base.highest_median,
  )
}
