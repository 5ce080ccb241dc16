// Judges the latest builds against the reference in force, and describes any slowdown.
part of series

// Returns none until there are enough builds for a reference.
pub fn Series.yardstick(self) -> Yardstick? {
  Yardstick { reference: (try @references.last()).level, noise: @noise }
}

fn Series.yardsticks(self) -> Yardsticks? { @yardsticks_for(try @references.last()) }

// A history that was saved before there were ceilings has none.
fn Series.yardsticks_for(self, reference: Reference) -> Yardsticks {
  Yardsticks {
    usual: Yardstick { reference: reference.level, noise: @noise },
    lenient: Yardstick { reference: reference.highest(), noise: max(@noise, @noise_ceiling) },
  }
}

fn Series.voters(self) -> List<Timing> {
  require not @references.is_empty()
  claim are_medians(@recent_builds(), result)

  medians(@voting_builds())
}

// The builds since the reference was set, as far back as any rule looks.
fn Series.voting_builds(self) -> [Build] {
  require not @references.is_empty()
  claim result == @recent_builds()

  @builds[@references[@references.size - 1].builds_seen..].last_items(judge.max_voters)
}

pub fn Series.finding(self) -> Finding? {
  // A slowdown takes three of the last ten builds, all since the reference was set, that each have
  // two timings over 2% slower than it.
  claim if result is some(:likely_slower | :slower) {
    @references.last() is some(reference)
      and @recent_builds().count(build => has_two_slow(build, reference.level)) >= 3
  }

  // Three slow builds in a row, or eight that are less slow, are always reported.
  claim if @has_lasting_slowdown(@level(), @noise) { result is some(:likely_slower | :slower) }

  // They raise an alarm if they're that slow by the ceilings too, with a vote to spare.
  claim if has_vote_to_spare(@recent_builds(), @level_ceiling(), max(@noise, @noise_ceiling)) {
    result is some(:slower)
  }

  finding = try @finding_by_medians()
  if finding is not :slower { return finding }

  lenient = (try @yardsticks()).lenient
  (voters, lowest) = (@voters(), lowest_medians(@voting_builds()))
  proof spare_votes_outlast_a_stray(@recent_builds(), voters, lowest, lenient)
  if lenient.is_slow_despite_a_stray(voters, lowest) { :slower } else { :likely_slower }
}

// This takes each build at its median, so one timing may have cast the deciding vote.
fn Series.finding_by_medians(self) -> Finding? {
  claim if result is some(:likely_slower | :slower) {
    @references.last() is some(reference)
      and @recent_builds().count(build => has_two_slow(build, reference.level)) >= 3
  }

  claim if @has_lasting_slowdown(@level(), @noise) { result is some(:likely_slower | :slower) }
  claim if @has_lasting_slowdown(@level_ceiling(), max(@noise, @noise_ceiling)) {
    result is some(:slower)
  }

  yardsticks = try @yardsticks()
  voters = @voters()
  proof votes_are_backed(@recent_builds(), voters, yardsticks.usual.reference)
  latest = @builds[@builds.size - 1].median()
  prove if not voters.is_empty() { latest == voters[voters.size - 1] } by {
    median_is_unique(@builds[@builds.size - 1], latest, voters[voters.size - 1])
  }

  proof slow_builds_vote(@recent_builds(), voters, yardsticks.usual)
  proof slow_builds_vote(@recent_builds(), voters, yardsticks.lenient)
  yardsticks.judge(voters, latest)
}

// True if it's calm once each build is forgiven one timing.
fn Series.is_calm_at_best(self, yardstick: Yardstick) -> Bool {
  require not @references.is_empty()

  latest = @builds[@builds.size - 1].lowest_median()
  yardstick.judge(lowest_medians(@voting_builds()), latest).is_calm()
}

fn Series.is_improved(self) -> Bool {
  claim result
    == (@references.last() is some(reference)
      and has_improved(@builds, reference, max(@noise, @noise_ceiling)))

  yardsticks = @yardsticks() else return false
  builds = @voting_builds().last_items(reference_builds + 1)
  (times, highest) = (medians(builds), highest_medians(builds))
  proof all_are_fast_alike(builds, times, highest, @level(), 2 * yardsticks.lenient.noise)
  yardsticks.is_improved(times, highest)
}

// Returns none unless a slowdown is confirmed or likely.
pub fn Series.slowdown(self) -> Slowdown? {
  claim (result is not none) == (@finding() is some(:likely_slower | :slower))
  claim if result is some(slowdown) { slowdown.level > @references[@references.size - 1].level }

  // Its level is the median of the slow builds among the last five since the reference was set.
  claim if result is some(slowdown) {
    judge.is_slow_level(slowdown.level, medians(@voting_builds()), @level(), @noise)
  }

  // It names no build exactly when the reference's own builds are now about as slow.
  claim if result is some(slowdown) {
    basis = basis_of(@references[@references.size - 1], @builds)
    (slowdown.shape is none) == are_as_slow(basis, @level(), slowdown.level, @noise)
  }

  if not (try @finding()).is_slowdown() { return none }
  yardstick = try @yardstick()
  level = yardstick.slow_level(@voters())

  // The slowdown may have begun among the builds that the reference was made from.
  suspects = @builds[@references[@references.size - 1].builds_seen - reference_builds..]
  if is_kept_from_older_timings(suspects[..reference_builds], yardstick, level) {
    return Slowdown { level, shape: none, first_build: none, last_build: none }
  }

  found = onset.locate(medians(suspects), yardstick, level)
  Slowdown {
    level,
    shape: found.shape,
    first_build: suspects[found.first].name,
    last_build: suspects[found.last].name,
  }
}

// A reference doesn't rise when its builds are measured again. This is true if they're all slow
// against it now, and a slowdown's level isn't slow against them.
fn is_kept_from_older_timings(basis: [Build], yardstick: Yardstick, level: Timing) -> Bool {
  require basis.size == reference_builds
  claim result == are_as_slow(basis, yardstick.reference, level, yardstick.noise)

  times = medians(basis)
  prove every at, build in basis {
    is_mostly_slow(all_timings(build), yardstick.reference, 3 * yardstick.noise)
      == judge.is_slower(times[at], yardstick.reference, 3 * yardstick.noise)
  }

  remeasured = Yardstick { ..yardstick, reference: run.median(times) }
  times.all(time => yardstick.is_slow(time, :sharp)) and not remeasured.is_slow(level, :sharp)
}
