// The terms for comparing two histories that differ in one stray timing.
part of series

// Which timing differs: the position of its build, and its own among that build's timings.
pub data Stray { build: Int, timing: Int }

spec fn differ_by(builds: [Build], others: [Build], stray: Stray) -> Bool {
  builds.size == others.size and every at in 0..builds.size {
    run.differ_by_one(
      all_timings(builds[at]),
      all_timings(others[at]),
      if at == stray.build { stray.timing } else { -1 },
    )
  }
}

// The histories have the same timings except for the stray. Their references may be at different
// levels, but were set after the same build.
spec fn are_twins(one: Series, other: Series, stray: Stray) -> Bool {
  differ_by(one.builds, other.builds, stray)
    and one.references.last()?.builds_seen == other.references.last()?.builds_seen
}

// This history's ceilings are at least the other's reference and noise.
spec fn Series.covers(self, other: Series) -> Bool {
  @level_ceiling() >= other.level() and max(@noise, @noise_ceiling) >= other.noise
}

// This history has the other's builds, except for the stray. Its references were set after the same
// builds, the same ones were accepted, and its ceilings are at least the other's references and
// noise.
pub spec fn Series.covers_every_base(self, other: Series, stray: Stray) -> Bool {
  are_twins(other, self, stray)
    and @covers(other)
    and have_same_names(other.builds, @builds)
    and cover_references(@references, other.references)
}

// The stray hasn't decided whether a run is ignored as a retry, or whether a reference is set.
spec fn are_in_step(one: Series, other: Series, stray: Stray) -> Bool {
  differ_by(one.builds, other.builds, stray) and one.references.size == other.references.size
}

spec fn have_same_names(builds: [Build], others: [Build]) -> Bool {
  builds.size == others.size and every at, build in builds { build.name == others[at].name }
}

spec fn cover_references(references: [Reference], others: [Reference]) -> Bool {
  references.size == others.size
    and every at, reference in references { reference.covers(others[at]) }
}

spec fn Reference.covers(self, other: Reference) -> Bool {
  @builds_seen == other.builds_seen
    and (@cause is :accepted(_)) == (other.cause is :accepted(_))
    and max(@level, @ceiling else 0) >= other.level
}

// This base's ceilings are at least the other's median, reference and noise.
pub spec fn Base.covers(self, other: Base) -> Bool {
  @highest_median >= other.median and @yardsticks.lenient.covers(other.yardsticks.usual)
}

// In each of the last `count` builds, except perhaps the one at `stray`, half the timings are fast.
spec fn Series.ends_fast(self, count: Int, level: Int, stray: Int) -> Bool {
  0 <= count <= @builds.size and every at in @builds.size - count..@builds.size {
    at == stray or is_half_fast(all_timings(@builds[at]), level, 2 * @noise)
  }
}
