// Proves the rules about replacing a build that take two calls to state. Those about a stray timing
// are links in the chain that strays.stet describes.
part of series

// Rule 10: replacing again with the same input changes nothing.
pub fn replacing_twice_is_replacing_once(history: Series, build_name: Name, timings: Run) -> Bool {
  claim result

  var once = copy history
  once.replace(build_name, timings)
  var twice = copy once
  twice.replace(build_name, timings)
  twice == once
}

pub fn new_build_is_recorded_as_usual(history: Series, build_name: Name, timings: Run) -> Bool {
  proved require every build in history.builds { build.name != build_name }
  claim result

  var replaced = copy history, recorded = copy history
  replaced.replace(build_name, timings)
  recorded.record(build_name, timings)
  replaced == recorded
}

// Replacing a build keeps the stray covered, for as long as the histories stay in step. Replacing
// one that's new is recording it, as proved above.
pub fn replacing_keeps_a_stray_covered(
  clean: Series,
  disturbed: Series,
  stray: Stray,
  build_name: Name,
  timings: Run,
  disturbed_timings: Run,
) -> ProofOnly<Bool> {
  proved require disturbed.covers_every_base(clean, stray)
  proved require any build in clean.builds { build.name == build_name }
  claim result

  var next_clean = copy clean, next_disturbed = copy disturbed
  next_clean.replace(build_name, timings)
  next_disturbed.replace(build_name, disturbed_timings)
  prove have_same_names(next_clean.builds, next_disturbed.builds)
  if not clean.references.is_empty() {
    last = clean.references.size - 1
    at = clean.builds.find_where(build => build.name == build_name)
    correction_is_covered(
      next_clean.builds,
      next_disturbed.builds,
      stray,
      at,
      clean.references[last],
      disturbed.references[last],
      next_clean.references[last],
      next_disturbed.references[last],
    )
    new_reference_is_covered(next_clean.builds, next_disturbed.builds, stray)
  }

  proof_only(
    not are_in_step(next_clean, next_disturbed, stray)
      or next_disturbed.covers_every_base(next_clean, stray)
  )
}

// Rule 3, as `stray_confirms_no_improvement` has it for a record. A replacement goes by the
// reference as it was corrected with the stray.
pub fn replacing_stray_confirms_no_improvement(
  clean: Series,
  disturbed: Series,
  stray: Stray,
  build_name: Name,
  timings: Run,
  disturbed_timings: Run,
) -> ProofOnly<Bool> {
  proved require not clean.references.is_empty(), disturbed.covers_every_base(clean, stray)
  proved require any build in clean.builds { build.name == build_name }
  claim result

  var next_clean = copy clean, next_disturbed = copy disturbed
  next_clean.replace(build_name, timings)
  next_disturbed.replace(build_name, disturbed_timings)
  corrected = next_disturbed.references[disturbed.references.size - 1]

  spec is_one_stray = differ_by(next_clean.builds, next_disturbed.builds, stray)
  proof if is_one_stray {
    fast_builds_stay_fast(
      next_clean.builds,
      next_disturbed.builds,
      stray,
      corrected.level,
      clean.noise,
      max(disturbed.noise, disturbed.noise_ceiling),
    )
  }

  is_lowered = next_disturbed.references.size > disturbed.references.size
  proof_only(
    not is_one_stray
      or not is_lowered
      or next_clean.ends_fast(5, corrected.level, -1)
      or (corrected.builds_seen + 6 <= next_clean.builds.size
        and next_clean.ends_fast(6, corrected.level, stray.build))
  )
}

// Rule 3: a correction doesn't lower the reference below the median that its builds have without
// the stray. `clean` is all the builds, as they would be without it.
pub fn stray_tightens_no_correction(
  history: Series,
  build_name: Name,
  timings: Run,
  clean: [Build],
  stray: Stray,
) -> ProofOnly<Bool> {
  proved require not history.references.is_empty(), clean.size == history.builds.size
  claim result

  var next = copy history
  next.replace(build_name, timings)
  last = history.references.size - 1
  (was, now) = (history.references[last], next.references[last])
  seen = was.builds_seen
  median = run.median(medians(clean[..seen].last_items(5)))
  new_reference_is_covered(clean[..seen], next.builds[..seen], stray)
  proof_only(not differ_by(clean, next.builds, stray) or now.level >= min(was.level, median))
}

// A corrected level allows for one timing, and the other's ceiling for that one and the stray.
fn correction_is_covered(
  builds: [Build],
  others: [Build],
  stray: Stray,
  replaced: Int?,
  was: Reference,
  other_was: Reference,
  now: Reference,
  other_now: Reference,
) {
  proved require reference_builds <= was.builds_seen <= builds.size == others.size
  proved require other_was.covers(was)
  proved require follows_builds(now, was, builds, replaced)
  proved require follows_builds(other_now, other_was, others, replaced)
  claim if differ_by(builds, others, stray) { other_now.covers(now) }

  seen = was.builds_seen
  (basis, other_basis) = (builds[..seen].last_items(5), others[..seen].last_items(5))
  (level, ceiling) = (highest_level(basis), highest_level_with_two(other_basis))
  recent = stray.among_last(5, seen)
  prove if differ_by(builds, others, stray) { level <= ceiling } by {
    stray_is_one_more_timing(basis, other_basis, recent, level)
  }
}

// With the stray, at most one build needs one more timing to reach a level.
proof fn stray_is_one_more_timing(builds: [Build], others: [Build], stray: Stray, level: Int) {
  require differ_by(builds, others, stray)

  spec reaching = builds.count(build => reaches(build, level, 0))
  spec nearly = builds.count(build => reaches(build, level, 1))
  spec lost = reaching - others.count(build => reaches(build, level, 0))
  spec nearly_lost = nearly - others.count(build => reaches(build, level, 1))
  claim max(lost, 0) + max(nearly_lost, 0) <= Int(0 <= stray.build < builds.size)
  claim others.count(build => reaches(build, level, 2)) >= nearly

  if builds.size > 0 {
    last = builds.size - 1
    stray_moves_one_timing(
      all_timings(builds[last]),
      all_timings(others[last]),
      if last == stray.build { stray.timing } else { -1 },
      level,
    )
    stray_is_one_more_timing(builds[..last], others[..last], stray, level)
  }
}

proof fn stray_moves_one_timing(timings: [Timing], others: [Timing], stray: Int, level: Int) {
  require run.differ_by_one(timings, others, stray)
  claim timings.count(time => time >= level)
    <= others.count(time => time >= level) + Int(0 <= stray < timings.size)

  if timings.size > 0 {
    stray_moves_one_timing(timings[..timings.size - 1], others[..others.size - 1], stray, level)
  }
}
