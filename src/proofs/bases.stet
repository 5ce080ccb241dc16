// Proves that the ceilings cover one stray timing for any base, however old its reference is.
part of series

// This history has the other's builds, except for the stray. Its references were set after the same
// builds, the same ones were accepted, and its ceilings are at least the other's references and
// noise.
pub spec fn Series.covers_every_base(self, other: Series, stray: Stray) -> Bool {
  are_twins(other, self, stray)
    and @covers(other)
    and have_same_names(other.builds, @builds)
    and cover_references(@references, other.references)
}

spec fn have_same_names(builds: [Build], others: [Build]) -> Bool {
  builds.size == others.size and every at, build in builds { build.name == others[at].name }
}

spec fn cover_references(references: [Reference], others: [Reference]) -> Bool {
  references.size == others.size
    and every at, reference in references { reference.covers(others[at]) }
}

spec fn Reference.covers(self, other: Reference) -> Bool {
  @builds_seen == other.builds_seen
    and (@cause is :accepted(_)) == (other.cause is :accepted(_))
    and max(@level, @ceiling else 0) >= other.level
}

// This base's ceilings are at least the other's median, reference and noise.
pub spec fn Base.covers(self, other: Base) -> Bool {
  @highest_median >= other.median and @yardsticks.lenient.covers(other.yardsticks.usual)
}

pub fn base_is_covered(clean: Series, disturbed: Series, stray: Stray, names: Set<Name>) {
  proved require not disturbed.references.is_empty(), disturbed.covers_every_base(clean, stray)
  proved require clean.has_each_build_once()
  claim if disturbed.base(names) is some(base) {
    clean.base(names) is some(other) and base.covers(other)
  }

  (some(at), some(other_at)) =
    (disturbed.base_position(names), clean.base_position(names)) else return
  prove at == other_at
  (base, other) = (disturbed.base_at(at), clean.base_at(at))
  proof medians_are_near(
    clean.builds[at],
    disturbed.builds[at],
    if at == stray.build { stray.timing } else { -1 },
    other.median,
    1,
    base.highest_median,
  )
}

// What that requires is true of two new histories, and recording, replacing and accepting keep it
// true, for as long as the references are set together.
pub proof fn new_histories_cover_every_base(stray: Stray) {
  claim Series.new().covers_every_base(Series.new(), stray) and Series.new().has_each_build_once()
}

pub fn recording_keeps_every_base_covered(
  clean: Series,
  disturbed: Series,
  stray: Stray,
  build_name: Name,
  timings: Run,
  disturbed_timings: Run,
) -> ProofOnly<Bool> {
  proved require disturbed.covers_every_base(clean, stray)
  claim result

  var next_clean = copy clean, next_disturbed = copy disturbed
  next_clean.record(build_name, timings)
  next_disturbed.record(build_name, disturbed_timings)
  if clean.builds.size >= reference_builds { next_noise_is_covered(clean, disturbed, stray) }
  if next_clean.builds.size == next_disturbed.builds.size >= reference_builds {
    learned_noise_is_covered(next_clean.builds, next_disturbed.builds, stray)
    new_reference_is_covered(next_clean.builds, next_disturbed.builds, stray)
  }

  proof_only(
    not differ_by(next_clean.builds, next_disturbed.builds, stray)
      or next_clean.references.size != next_disturbed.references.size
      or next_disturbed.covers_every_base(next_clean, stray)
  )
}

pub fn replacing_keeps_every_base_covered(
  clean: Series,
  disturbed: Series,
  stray: Stray,
  build_name: Name,
  timings: Run,
  disturbed_timings: Run,
) -> ProofOnly<Bool> {
  proved require disturbed.covers_every_base(clean, stray)
  proved require any build in clean.builds { build.name == build_name }
  claim result

  var next_clean = copy clean, next_disturbed = copy disturbed
  next_clean.replace(build_name, timings)
  next_disturbed.replace(build_name, disturbed_timings)
  prove have_same_names(next_clean.builds, next_disturbed.builds)
  if not clean.references.is_empty() {
    last = clean.references.size - 1
    at = clean.builds.find_where(build => build.name == build_name)
    prove at == disturbed.builds.find_where(build => build.name == build_name)
    correction_is_covered(
      next_clean.builds,
      next_disturbed.builds,
      stray,
      at,
      clean.references[last],
      disturbed.references[last],
      next_clean.references[last],
      next_disturbed.references[last],
    )
    new_reference_is_covered(next_clean.builds, next_disturbed.builds, stray)
  }

  proof_only(
    not differ_by(next_clean.builds, next_disturbed.builds, stray)
      or next_clean.references.size != next_disturbed.references.size
      or next_disturbed.covers_every_base(next_clean, stray)
  )
}

// A corrected level allows for one timing, and the other's ceiling for that one and the stray.
fn correction_is_covered(
  builds: [Build],
  others: [Build],
  stray: Stray,
  replaced: Int?,
  was: Reference,
  other_was: Reference,
  now: Reference,
  other_now: Reference,
) {
  proved require reference_builds <= was.builds_seen <= builds.size == others.size
  proved require other_was.covers(was)
  proved require follows_builds(now, was, builds, replaced)
  proved require follows_builds(other_now, other_was, others, replaced)
  claim if differ_by(builds, others, stray) { other_now.covers(now) }

  seen = was.builds_seen
  (basis, other_basis) = (builds[..seen].last_items(5), others[..seen].last_items(5))
  (level, ceiling) = (highest_level(basis), highest_level_with_two(other_basis))
  recent = stray.among_last(5, seen)
  prove if differ_by(builds, others, stray) { level <= ceiling } by {
    stray_is_one_more_timing(basis, other_basis, recent, level)
  }
}

// With the stray, at most one build needs one more timing to reach a level.
proof fn stray_is_one_more_timing(builds: [Build], others: [Build], stray: Stray, level: Int) {
  require differ_by(builds, others, stray)

  spec reaching = builds.count(build => reaches(build, level, 0))
  spec nearly = builds.count(build => reaches(build, level, 1))
  spec lost = reaching - others.count(build => reaches(build, level, 0))
  spec nearly_lost = nearly - others.count(build => reaches(build, level, 1))
  claim max(lost, 0) + max(nearly_lost, 0) <= Int(0 <= stray.build < builds.size)
  claim others.count(build => reaches(build, level, 2)) >= nearly

  if builds.size > 0 {
    last = builds.size - 1
    stray_moves_one_timing(
      all_timings(builds[last]),
      all_timings(others[last]),
      if last == stray.build { stray.timing } else { -1 },
      level,
    )
    stray_is_one_more_timing(builds[..last], others[..last], stray, level)
  }
}

proof fn stray_moves_one_timing(timings: [Timing], others: [Timing], stray: Int, level: Int) {
  require run.differ_by_one(timings, others, stray)
  claim timings.count(time => time >= level)
    <= others.count(time => time >= level) + Int(0 <= stray < timings.size)

  if timings.size > 0 {
    stray_moves_one_timing(timings[..timings.size - 1], others[..others.size - 1], stray, level)
  }
}

pub fn accepting_keeps_every_base_covered(
  clean: Series,
  disturbed: Series,
  stray: Stray,
  reason: NewReason,
) -> ProofOnly<Bool> {
  proved require disturbed.covers_every_base(clean, stray)
  claim result

  var next_clean = copy clean, next_disturbed = copy disturbed
  next_clean.accept(reason) catch _ { return proof_only(true) }
  next_disturbed.accept(reason) catch _ { return proof_only(true) }
  slow_level_is_covered(clean, disturbed, stray)
  proof_only(next_disturbed.covers_every_base(next_clean, stray))
}
