// Records a run, relearns the noise, and sets a first or a lowered reference.
part of series

// True if the build of this name has this run already, so that recording it would be a retry.
pub fn Series.has_run(self, build_name: Name, timings: Run) -> Bool {
  @builds.first_where(build => build.name == build_name) is some(build) and build.has_run(timings)
}

// Adds a run to the build of this name, which becomes the latest if it's new.
pub fn Series.record(edit self, build_name: Name, timings: Run) {
  // Recording never makes the reference slower, and never rewrites an earlier one.
  claim @references.size >= old @references.size
  claim every at, reference in old @references { @references[at] == reference }
  claim if old @references.last() is some(was) {
    @references.last() is some(now) and now.level <= was.level
  }

  // It sets at most one, which is the median of the last five builds. Three of them have each
  // reached it with two timings.
  claim @references.size <= old @references.size + 1
  claim every reference in @references[old @references.size..] {
    reference.cause is :first | :improved
      and reference.builds_seen == @builds.size
      and is_made_from(reference, @builds.last_items(5))
      and @builds.last_items(5).count(build => has_two_as_fast(build, reference.level)) >= 3
  }

  // To lower one, all five have to come after it, and have two timings over 2% faster.
  claim if old @references.last() is some(was) and @references.size > old @references.size {
    was.builds_seen + 5 <= @builds.size
      and every build in @builds.last_items(5) { has_two_fast(build, was.level) }
  }

  // It's lowered exactly when they're over two deviations faster too, by the ceiling, with a build
  // or a timing to spare.
  claim if old @references.last() is some(was) {
    (@references.size > old @references.size)
      == has_improved(@builds, was, max(@noise, @noise_ceiling))
  }

  // A build that's known already gets no second place, and a new one gets just one.
  claim @builds.size
    == old @builds.size + if (old @builds).any(build => build.name == build_name) { 0 } else { 1 }
  claim @builds.any(build => build.name == build_name)
  claim if (old self).has_each_build_once() { @has_each_build_once() }
  claim every at, build in old @builds {
    @builds[at].name == build.name and (build.name == build_name or @builds[at] == build)
  }

  // The build has the run afterwards, and otherwise just the runs that it had.
  claim @builds.any(build => build.name == build_name and runs_of(build).has(timings))
  claim every at, build in old @builds {
    @builds[at] == build
      or (not runs_of(build).has(timings) and runs_of(@builds[at]) == runs_of(build) + [timings])
  }

  claim every build in @builds[old @builds.size..] { runs_of(build) == [timings] }
  claim @keeps_runs_of(old self)

  // A run is ignored exactly when it's counted as a retry.
  claim (@builds == old @builds) == (old self).has_run(build_name, timings)

  // Only a new build changes the noise, which doesn't rise while there's any sign of a slowdown.
  claim if (old self).finding() is some(finding) and not finding.is_calm() { @noise <= old @noise }
  claim if @builds.size == old @builds.size or @builds.size < reference_builds {
    @noise == old @noise and @noise_ceiling == old @noise_ceiling
  } else if @builds.size == reference_builds {
    @has_noise(learn_noise(@builds))
  } else {
    @has_noise((old self).next_noise())
  }

  if @builds.find_where(build => build.name == build_name) is some(at) {
    edit build = @builds[at]
    if not build.has_run(timings) { build.reruns.push(timings) }
  } else {
    @add_build(Build { name: build_name, first_run: timings })
  }

  @tighten()
}

fn Series.add_build(edit self, take build: Build) {
  // This comes first, so that a build has no say in the noise that it's judged by.
  if not @references.is_empty() {
    learned = @next_noise()
    (@noise, @noise_ceiling) = (learned.estimate, learned.ceiling)
  }

  @builds.push(build)
  if @builds.size == reference_builds {
    learned = learn_noise(@builds)
    (@noise, @noise_ceiling) = (learned.estimate, learned.ceiling)
    @references.push(reference_from(@builds, :first))
  }
}

// The noise only rises while it's calm, so that a slowdown that's erratic can't be explained away.
//
// A stray timing can itself end the calm. So the ceiling is relearned whenever it could have been
// calm without one. Otherwise it can only fall, and the noise falls too, to stay under it.
fn Series.next_noise(self) -> Learned {
  require not @references.is_empty()

  // The ceiling is never wider than the last builds call for, and never widens during an alarm.
  claim result.ceiling <= learn_noise(@builds).ceiling
  claim if @finding() is some(:slower) { result.ceiling <= max(@noise, @noise_ceiling) }

  (some(yardsticks), some(finding)) =
    (@yardsticks(), @finding_by_medians()) else panic("there's a reference")
  learned = learn_noise(@builds)
  could_be_calm = finding is not :slower and @is_calm_at_best(yardsticks.lenient)
  Learned {
    estimate: if finding.is_calm() { learned.estimate } else { min(@noise, learned.estimate) },
    ceiling: if could_be_calm {
      learned.ceiling
    } else {
      min(yardsticks.lenient.noise, learned.ceiling)
    },
  }
}

fn learn_noise(builds: [Build]) -> Learned {
  noise.learn(timings_of(builds.last_items(noise.max_builds)))
}

fn Series.tighten(edit self) {
  if not @is_improved() { return }

  lowered = reference_from(@builds, :improved)
  proof improvement_is_backed(
    @builds,
    @references[@references.size - 1],
    max(@noise, @noise_ceiling),
    lowered.level,
  )
  @references.push(lowered)
}

// Makes a reference from the median of the last builds.
fn reference_from(builds: [Build], take cause: Cause) -> Reference {
  require builds.size >= reference_builds
  claim result.builds_seen == builds.size and result.cause == old cause
  claim is_made_from(result, builds.last_items(5))
  claim any build in builds.last_items(5) { is_median(build, result.level) }
  claim builds.last_items(5).count(build => has_two_as_fast(build, result.level)) >= 3
  claim every other: Timing {
    (result.level > other)
      == (builds.last_items(5).count(build => reaches(build, other + 1, 0)) >= 3)
  }

  basis = builds.last_items(reference_builds)
  times = medians(basis)
  level = run.median(times)
  proof votes_are_backed(basis, times, level)
  prove every other: Timing {
    (level > other) == (basis.count(build => reaches(build, other + 1, 0)) >= 3)
  } by {
    slower_level_takes_three(basis, times, level, other)
  }

  Reference { level, builds_seen: builds.size, cause, ceiling: highest_level(basis) }
}
