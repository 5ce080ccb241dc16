// The terms that the claims about a history are written in.
part of series

// A build's timings.

pub spec fn runs_of(build: Build) -> [Run] { [build.first_run] + build.reruns }

spec fn all_timings(build: Build) -> [Timing] {
  build.first_run + build.reruns.flat_map(rerun => rerun)
}

// Half of the build's timings are on each side of this one, and so at least two are.
spec fn is_median(build: Build, median: Int) -> Bool {
  timings = all_timings(build)
  timings.size >= 3
    and 2 * timings.count(time => time <= median) >= timings.size
    and 2 * timings.count(time => time >= median) > timings.size
}

spec fn are_medians(builds: [Build], times: [Timing]) -> Bool {
  times.size == builds.size and every at, build in builds { is_median(build, times[at]) }
}

// This timing comes `offset` places after the median.
spec fn is_beside_median(build: Build, offset: Int, time: Int) -> Bool {
  rank.is_nth(all_timings(build), (all_timings(build).size - 1) / 2 + offset, time)
}

// A build of three timings has none there, and so this is the longest that there could be.
spec fn is_two_after_median(build: Build, time: Int) -> Bool {
  if all_timings(build).size == 3 {
    time == Int.max_value()
  } else {
    is_beside_median(build, 2, time)
  }
}

spec fn has_two_fast(build: Build, reference: Int) -> Bool {
  all_timings(build).count(time => 102 * time < 100 * reference) >= 2
}

spec fn has_two_slow(build: Build, reference: Int) -> Bool {
  all_timings(build).count(time => 100 * time > 102 * reference) >= 2
}

spec fn has_two_as_fast(build: Build, reference: Int) -> Bool {
  all_timings(build).count(time => time <= reference) >= 2
}

// A history, and how its builds change.

spec fn Series.level(self) -> Int { @references.last()?.level else 0 }

spec fn Series.level_ceiling(self) -> Int { max(@level(), @references.last()?.ceiling else 0) }

spec fn Series.has_noise(self, learned: Learned) -> Bool {
  @noise == learned.estimate and @noise_ceiling == learned.ceiling
}

// The last ten builds, leaving out any that were there when the reference was set.
spec fn Series.recent_builds(self) -> [Build] {
  reference = @references.last() else return []
  @builds[max(reference.builds_seen, @builds.size - 10)..]
}

// True if each build has one place, and so one vote.
pub spec fn Series.has_each_build_once(self) -> Bool {
  every at in 0..@builds.size {
    every earlier in 0..at { @builds[earlier].name != @builds[at].name }
  }
}

// This has every run of `was`, under the same build, and at most one more build.
pub spec fn Series.keeps_runs_of(self, was: Series) -> Bool {
  opaque

  was.builds.size <= @builds.size <= was.builds.size + 1 and every at, build in was.builds {
    @builds[at].name == build.name and runs_of(build).is_prefix_of(runs_of(@builds[at]))
  }
}

// This has the builds of `was`, except that the one of this name has just this run, or is added.
pub spec fn Series.is_replacement_of(self, was: Series, build_name: Name, timings: Run) -> Bool {
  replaced = Build { name: build_name, first_run: timings, reruns: [] }
  at = was.builds.find_where(build => build.name == build_name)
    else return @builds == was.builds + [replaced]
  @builds == was.builds.with_item_at(at, replaced)
}

// Slowdowns.

spec fn Series.has_lasting_slowdown(self, level: Int, deviation: Int) -> Bool {
  ends_slow(@recent_builds(), 3, level, 3 * deviation)
    or ends_slow(@recent_builds(), 8, level, 2 * deviation)
}

// A lasting slowdown, with a slow build to spare, or else a slow timing to spare in each build.
spec fn has_vote_to_spare(builds: [Build], level: Int, deviation: Int) -> Bool {
  ends_slow(builds, 4, level, 3 * deviation)
    or ends_slow(builds, 9, level, 2 * deviation)
    or ends_surely_slow(builds, 3, level, 3 * deviation)
    or ends_surely_slow(builds, 8, level, 2 * deviation)
}

// In each of the last `count` builds, most timings are slower by over 2% and over `millionths`.
spec fn ends_slow(builds: [Build], count: Int, level: Int, millionths: Int) -> Bool {
  0 <= count <= builds.size and every at in builds.size - count..builds.size {
    is_mostly_slow(all_timings(builds[at]), level, millionths)
  }
}

// And most would still be, if one of them weren't.
spec fn ends_surely_slow(builds: [Build], count: Int, level: Int, millionths: Int) -> Bool {
  0 <= count <= builds.size and every at in builds.size - count..builds.size {
    is_surely_slow(all_timings(builds[at]), level, millionths)
  }
}

spec fn surely_slow_count(builds: [Build], level: Int, deviation: Int) -> Int {
  builds.count(build => is_surely_slow(all_timings(build), level, 2 * deviation))
}

// Each of these five builds is over 2% and over three deviations slower than the reference, and
// this level isn't that much slower than their median.
spec fn are_as_slow(basis: [Build], reference: Int, level: Int, deviation: Int) -> Bool {
  basis.size == 5
    and basis.all(build => is_mostly_slow(all_timings(build), reference, 3 * deviation))
    and not judge.is_slower(level, run.median(medians(basis)), 3 * deviation)
}

// Improvements.

// Five builds since the reference are over two deviations faster with a timing to spare, or six are
// without one.
spec fn has_improved(builds: [Build], reference: Reference, deviation: Int) -> Bool {
  since = builds.size - reference.builds_seen
  (since >= 5 and every at in builds.size - 5..builds.size {
    is_surely_fast(all_timings(builds[at]), reference.level, 2 * deviation)
  })
    or (since >= 6 and every at in builds.size - 6..builds.size {
      is_half_fast(all_timings(builds[at]), reference.level, 2 * deviation)
    })
}

// References and their ceilings.

// A reference's five builds, which are the last five when it was set or accepted.
spec fn basis_of(reference: Reference, builds: [Build]) -> [Build] {
  builds.first_items(reference.builds_seen).last_items(5)
}

// Its level is the median of these five builds, and its ceiling the highest that one timing could
// take that.
spec fn is_made_from(reference: Reference, basis: [Build]) -> Bool {
  basis.size == 5
    and reference.level == run.median(medians(basis))
    and reference.ceiling == highest_level(basis)
}

// If `was` is a first or a lowered reference, and the replaced build is one of its five, then it
// falls to the highest that one timing could take their median, and its ceiling to the highest that
// two could. Each stays if it's lower already, and any other reference is unchanged.
spec fn follows_builds(now: Reference, was: Reference, builds: [Build], replaced: Int?) -> Bool {
  if was.cause is :first | :improved
      and replaced is some(at)
      and was.builds_seen - 5 <= at < was.builds_seen {
    basis = basis_of(was, builds)
    now.builds_seen == was.builds_seen
      and now.cause == was.cause
      and basis.size == 5
      and now.level == min(was.level, highest_level(basis))
      and now.ceiling == min(max(was.level, was.ceiling else 0), highest_level_with_two(basis))
  } else {
    now == was
  }
}

// `count` of these builds have most of their timings at this level or slower, or would have if just
// one timing were different.
spec fn is_within_a_stray(builds: [Build], count: Int, level: Int) -> Bool {
  builds.count(build => reaches(build, level, 0)) >= count - 1
    and builds.count(build => reaches(build, level, 1)) >= count
}

// Three of these builds have most of their timings at this level or slower, or would have if just
// two timings were different.
spec fn is_within_two_strays(builds: [Build], level: Int) -> Bool {
  reaching = builds.count(build => reaches(build, level, 0))
  (reaching >= 2 and builds.count(build => reaches(build, level, 2)) >= 3)
    or (reaching >= 1 and builds.count(build => reaches(build, level, 1)) >= 3)
}

spec fn reaches(build: Build, level: Int, strays: Int) -> Bool {
  timings = all_timings(build)
  2 * (timings.count(time => time >= level) + strays) > timings.size
}
