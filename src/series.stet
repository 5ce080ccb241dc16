// The history of one benchmark on one machine.
part base
part specs/series
part proofs/series, proofs/bases, proofs/replacing, proofs/strays

import json { Json }
import unicode
import ./judge { Finding, Yardstick, Yardsticks, reference_builds }
import ./name { Name }
import ./noise { Learned, Noise }
import ./onset { Shape }
import ./rank
import ./run { Run }
import ./timing { Timing }

// A build keeps its runs apart, so that one that's sent again can be recognized.
pub data Build { name: Name, first_run: Run, reruns: List<Run> = [] }

pub fn Build.timings(self) -> Run { @first_run + @reruns.flat_map(rerun => rerun) }

fn Build.has_run(self, timings: Run) -> Bool { timings == @first_run or @reruns.has(timings) }

pub fn Build.median(self) -> Timing {
  claim is_median(self, result)

  run.median(@timings())
}

fn Build.lowest_median(self) -> Timing {
  claim is_beside_median(self, -1, result)

  run.lowest_median(@timings())
}

fn Build.highest_median(self) -> Timing {
  claim is_beside_median(self, 1, result)

  run.highest_median(@timings())
}

fn Build.highest_median_with_two(self) -> Timing {
  claim is_two_after_median(self, result)

  run.highest_median_with_two(@timings())
}

// A slowdown, and the range of builds that it came from. It has no range if it's only there because
// the reference was kept from older timings.
pub data Slowdown { level: Timing, shape: Shape?, first_build: Name?, last_build: Name? }
  where (shape is none) == (first_build is none) and (shape is none) == (last_build is none)

// A saved reason may be unreadable, since earlier versions took any that wasn't blank.
pub type Reason = Text where not unicode.trim(it).is_empty(), "can't be blank"

pub type NewReason = Reason where it.char_list().any(is_readable), "must have a letter or a digit"

// Unicode counts a few invisible fillers, such as U+3164, among the letters.
fn is_readable(c: Char) -> Bool {
  (unicode.is_letter(c) or unicode.is_digit(c)) and not unicode.is_default_ignorable(c)
}

pub data Acceptance { reason: Reason, slowdown: Slowdown }

pub type Cause = first | improved | accepted(Acceptance)

pub data NoSlowdown {}

// `builds_seen` is how many builds there were when it was set. Only later ones vote against it.
pub data Reference {
  level: Timing,
  builds_seen: Size,
  cause: Cause,
  ceiling: Timing? = none,  // The most that `level` could be if one timing were different.
}

// A reference that was saved before there were ceilings is its own.
fn Reference.highest(self) -> Timing { max(@level, @ceiling else @level) }

pub type Series {
  pub readonly builds: List<Build> = [],
  pub readonly references: List<Reference> = [],  // The last one is in force.
  noise: Noise = 0,
  noise_ceiling: Noise = 0,  // The most that `noise` could be if one timing were different.
}
  // Wherever the reference got slower, there's an acceptance, and so a reason.
  claim every at in 1..@references.size {
    @references[at].level < @references[at - 1].level or @references[at].cause is :accepted(_)
  }
  claim @references.is_empty() == (@builds.size < reference_builds)
  claim every reference in @references { reference_builds <= reference.builds_seen <= @builds.size }

pub Series is Json

pub fn Series.new() -> Series { Series {} }

// Recording never repeats a build, but a history file that was merged or edited may.
pub fn Series.repeated_build(self) -> Name? {
  claim (result is none) == @has_each_build_once()

  var seen = Set<Str>()
  for at, build in @builds {
    invariant every name: Text {
      seen.has(name) == @builds[..at].any(each => each.name == name)
    }

    if not seen.add(build.name) { return build.name }
  }

  none
}

// Returns none until there are enough builds for a reference.
pub fn Series.yardstick(self) -> Yardstick? {
  Yardstick { reference: (try @references.last()).level, noise: @noise }
}

fn Series.yardsticks(self) -> Yardsticks? { @yardsticks_for(try @references.last()) }

// A history that was saved before there were ceilings has none.
fn Series.yardsticks_for(self, reference: Reference) -> Yardsticks {
  Yardsticks {
    usual: Yardstick { reference: reference.level, noise: @noise },
    lenient: Yardstick { reference: reference.highest(), noise: max(@noise, @noise_ceiling) },
  }
}

pub fn Series.finding(self) -> Finding? {
  // A slowdown takes three of the last ten builds, all since the reference was set, that each have
  // two timings over 2% slower than it.
  claim if result is some(:likely_slower | :slower) {
    @references.last() is some(reference)
      and @recent_builds().count(build => has_two_slow(build, reference.level)) >= 3
  }

  // Three slow builds in a row, or eight that are less slow, are always reported.
  claim if @has_lasting_slowdown(@level(), @noise) { result is some(:likely_slower | :slower) }

  // They raise an alarm if they're that slow by the ceilings too, with a vote to spare.
  claim if has_vote_to_spare(@recent_builds(), @level_ceiling(), max(@noise, @noise_ceiling)) {
    result is some(:slower)
  }

  finding = try @finding_by_medians()
  if finding is not :slower { return finding }

  lenient = (try @yardsticks()).lenient
  (voters, lowest) = (@voters(), lowest_medians(@voting_builds()))
  proof spare_votes_outlast_a_stray(@recent_builds(), voters, lowest, lenient)
  if lenient.is_slow_despite_a_stray(voters, lowest) { :slower } else { :likely_slower }
}

// This takes each build at its median, so one timing may have cast the deciding vote.
fn Series.finding_by_medians(self) -> Finding? {
  claim if result is some(:likely_slower | :slower) {
    @references.last() is some(reference)
      and @recent_builds().count(build => has_two_slow(build, reference.level)) >= 3
  }

  claim if @has_lasting_slowdown(@level(), @noise) { result is some(:likely_slower | :slower) }
  claim if @has_lasting_slowdown(@level_ceiling(), max(@noise, @noise_ceiling)) {
    result is some(:slower)
  }

  yardsticks = try @yardsticks()
  voters = @voters()
  proof votes_are_backed(@recent_builds(), voters, yardsticks.usual.reference)
  latest = @builds[@builds.size - 1].median()
  prove if not voters.is_empty() { latest == voters[voters.size - 1] } by {
    median_is_unique(@builds[@builds.size - 1], latest, voters[voters.size - 1])
  }

  proof slow_builds_vote(@recent_builds(), voters, yardsticks.usual)
  proof slow_builds_vote(@recent_builds(), voters, yardsticks.lenient)
  yardsticks.judge(voters, latest)
}

// Returns none unless a slowdown is confirmed or likely.
pub fn Series.slowdown(self) -> Slowdown? {
  claim (result is not none) == (@finding() is some(:likely_slower | :slower))
  claim if result is some(slowdown) { slowdown.level > @references[@references.size - 1].level }

  // Its level is the median of the slow builds among the last five since the reference was set.
  claim if result is some(slowdown) {
    judge.is_slow_level(slowdown.level, medians(@voting_builds()), @level(), @noise)
  }

  // It names no build exactly when the reference's own builds are now about as slow.
  claim if result is some(slowdown) {
    basis = basis_of(@references[@references.size - 1], @builds)
    (slowdown.shape is none) == are_as_slow(basis, @level(), slowdown.level, @noise)
  }

  if not (try @finding()).is_slowdown() { return none }
  yardstick = try @yardstick()
  level = yardstick.slow_level(@voters())

  // The slowdown may have begun among the builds that the reference was made from.
  suspects = @builds[@references[@references.size - 1].builds_seen - reference_builds..]
  if is_kept_from_older_timings(suspects[..reference_builds], yardstick, level) {
    return Slowdown { level, shape: none, first_build: none, last_build: none }
  }

  found = onset.locate(medians(suspects), yardstick, level)
  Slowdown {
    level,
    shape: found.shape,
    first_build: suspects[found.first].name,
    last_build: suspects[found.last].name,
  }
}

// A reference doesn't rise when its builds are measured again. This is true if they're all slow
// against it now, and a slowdown's level isn't slow against them.
fn is_kept_from_older_timings(basis: [Build], yardstick: Yardstick, level: Timing) -> Bool {
  require basis.size == reference_builds
  claim result == are_as_slow(basis, yardstick.reference, level, yardstick.noise)

  times = medians(basis)
  prove every at, build in basis {
    is_mostly_slow(build, yardstick.reference, 3 * yardstick.noise)
      == judge.is_slower(times[at], yardstick.reference, 3 * yardstick.noise)
  } by {
    slow_median(build, times[at], yardstick.reference, 3 * yardstick.noise)
  }

  remeasured = Yardstick { ..yardstick, reference: run.median(times) }
  times.all(time => yardstick.is_slow(time, :sharp)) and not remeasured.is_slow(level, :sharp)
}

fn Series.voters(self) -> List<Timing> {
  require not @references.is_empty()
  claim are_medians(@recent_builds(), result)

  medians(@voting_builds())
}

// The builds since the reference was set, as far back as any rule looks.
fn Series.voting_builds(self) -> [Build] {
  require not @references.is_empty()
  claim result == @recent_builds()

  @builds[@references[@references.size - 1].builds_seen..].last_items(judge.max_voters)
}

fn medians(builds: [Build]) -> List<Timing> {
  claim are_medians(builds, result)

  builds.map(build => build.median())
}

fn learn_noise(builds: [Build]) -> Learned {
  noise.learn(timings_of(builds.last_items(noise.max_builds)))
}

fn timings_of(builds: [Build]) -> List<Run> {
  claim result.size == builds.size
  claim every at, build in builds { result[at] == all_timings(build) }

  builds.map(build => build.timings())
}

// True if the build of this name has this run already, so that recording it would be a retry.
pub fn Series.has_run(self, build_name: Name, timings: Run) -> Bool {
  @builds.first_where(build => build.name == build_name) is some(build) and build.has_run(timings)
}

// Adds a run to the build of this name, which becomes the latest if it's new.
pub fn Series.record(edit self, build_name: Name, timings: Run) {
  // Recording never makes the reference slower, and never rewrites an earlier one.
  claim @references.size >= old @references.size
  claim every at, reference in old @references { @references[at] == reference }
  claim if old @references.last() is some(was) {
    @references.last() is some(now) and now.level <= was.level
  }

  // It only sets a reference that three of the last five builds have each reached with two timings.
  claim @references.size <= old @references.size + 1
  claim every reference in @references[old @references.size..] {
    reference.builds_seen == @builds.size
      and @builds.last_items(5).count(build => has_two_as_fast(build, reference.level)) >= 3
  }

  // To lower one, all five have to come after it, and have two timings over 2% faster.
  claim if old @references.last() is some(was) and @references.size > old @references.size {
    was.builds_seen + 5 <= @builds.size
      and every build in @builds.last_items(5) { has_two_fast(build, was.level) }
  }

  // It's lowered exactly when they're over two deviations faster too, by the ceiling, with a build
  // or a timing to spare.
  claim if old @references.last() is some(was) {
    (@references.size > old @references.size)
      == has_improved(@builds, was, max(@noise, @noise_ceiling))
  }

  // A build that's known already gets no second place, and a new one gets just one.
  claim @builds.size
    == old @builds.size + if (old @builds).any(build => build.name == build_name) { 0 } else { 1 }
  claim @builds.any(build => build.name == build_name)
  claim if (old self).has_each_build_once() { @has_each_build_once() }
  claim every at, build in old @builds {
    @builds[at].name == build.name and (build.name == build_name or @builds[at] == build)
  }

  // The build has the run afterwards, and otherwise just the runs that it had.
  claim @builds.any(build => build.name == build_name and runs_of(build).has(timings))
  claim every at, build in old @builds {
    @builds[at] == build
      or (not runs_of(build).has(timings) and runs_of(@builds[at]) == runs_of(build) + [timings])
  }

  claim every build in @builds[old @builds.size..] { runs_of(build) == [timings] }
  claim @keeps_runs_of(old self)

  // A run is ignored exactly when it's counted as a retry.
  claim (@builds == old @builds) == (old self).has_run(build_name, timings)

  // Only a new build changes the noise, which doesn't rise while there's any sign of a slowdown.
  claim if (old self).finding() is some(finding) and not finding.is_calm() { @noise <= old @noise }
  claim if @builds.size == old @builds.size or @builds.size < reference_builds {
    @noise == old @noise and @noise_ceiling == old @noise_ceiling
  } else if @builds.size == reference_builds {
    @has_noise(learn_noise(@builds))
  } else {
    @has_noise((old self).next_noise())
  }

  // A new reference is the median of the last five builds.
  claim every reference in @references[old @references.size..] {
    reference.cause is :first | :improved
      and reference.level == run.median(medians(@builds.last_items(5)))
      and reference.ceiling == highest_level(@builds.last_items(5))
  }

  if @builds.find_where(build => build.name == build_name) is some(at) {
    edit build = @builds[at]
    if not build.has_run(timings) { build.reruns.push(timings) }
  } else {
    @add_build(Build { name: build_name, first_run: timings })
  }

  @tighten()
}

// Makes this run the only one of the build of this name, which is recorded as usual if it's new.
pub fn Series.replace(edit self, build_name: Name, timings: Run) {
  // The build has just this run, and every other build is as it was, in the same place.
  claim @is_replacement_of(old self, build_name, timings)
  claim if (old self).has_each_build_once() { @has_each_build_once() }

  // Only the reference in force can change, and neither it nor its ceiling gets slower.
  claim old @references.size <= @references.size <= old @references.size + 1
  claim every at in 0..old @references.size - 1 { @references[at] == (old @references)[at] }
  claim if old @references.last() is some(was) {
    @references.last() is some(now) and now.level <= was.level
  }

  claim if old @references.last() is some(was) {
    @references[old @references.size - 1].highest() <= was.highest()
  }

  // It follows its five builds, and then an improvement on it is confirmed as after any record.
  claim if old @references.last() is some(was) {
    now = @references[old @references.size - 1]
    follows_builds(now, was, @builds, (old @builds).find_where(build => build.name == build_name))
      and (@references.size > old @references.size)
        == has_improved(@builds, now, max(@noise, @noise_ceiling))
  }

  claim every reference in @references[old @references.size..] {
    reference.cause is :first | :improved
      and reference.builds_seen == @builds.size
      and is_made_from(reference, @builds.last_items(5))
  }

  // Whatever level it sets, three of that reference's builds have each reached it with two timings.
  claim every at, reference in @references {
    (old @references).get(at)?.level == reference.level
      or basis_of(reference, @builds).count(build => has_two_as_fast(build, reference.level)) >= 3
  }

  // Only a new build changes the noise.
  claim if @builds.size == old @builds.size {
    @noise == old @noise and @noise_ceiling == old @noise_ceiling
  }

  if @builds.find_where(build => build.name == build_name) is some(at) {
    @builds[at] = Build { name: build_name, first_run: timings }
    @correct_reference(at)
  } else {
    @add_build(Build { name: build_name, first_run: timings })
  }

  @tighten()
}

// Lowers the reference in force, if it was made from the build at this position.
fn Series.correct_reference(edit self, replaced: Int) {
  claim if old @references.last() is some(was) {
    @references.last() is some(now) and follows_builds(now, was, @builds, replaced)
  }

  edit reference = @references.last() else return
  seen = reference.builds_seen
  if reference.cause is :accepted(_) or not (seen - reference_builds <= replaced < seen) { return }

  // Only an acceptance could undo this, so it allows for a stray timing, and the ceiling for
  // another.
  basis = @builds[..seen].last_items(reference_builds)
  reference.ceiling = min(reference.highest(), highest_level_with_two(basis))
  reference.level = min(reference.level, highest_level(basis))
}

fn Series.add_build(edit self, take build: Build) {
  // This comes first, so that a build has no say in the noise that it's judged by.
  if not @references.is_empty() {
    learned = @next_noise()
    (@noise, @noise_ceiling) = (learned.estimate, learned.ceiling)
  }

  @builds.push(build)
  if @builds.size == reference_builds {
    learned = learn_noise(@builds)
    (@noise, @noise_ceiling) = (learned.estimate, learned.ceiling)
    @references.push(reference_from(@builds, :first))
  }
}

// The noise only rises while it's calm, so that a slowdown that's erratic can't be explained away.
//
// A stray timing can itself end the calm. So the ceiling is relearned whenever it could have been
// calm without one. Otherwise it can only fall, and the noise falls too, to stay under it.
fn Series.next_noise(self) -> Learned {
  require not @references.is_empty()

  // The ceiling is never wider than the last builds call for, and never widens during an alarm.
  claim result.ceiling <= learn_noise(@builds).ceiling
  claim if @finding() is some(:slower) { result.ceiling <= max(@noise, @noise_ceiling) }

  (some(yardsticks), some(finding)) =
    (@yardsticks(), @finding_by_medians()) else panic("there's a reference")
  learned = learn_noise(@builds)
  could_be_calm = finding is not :slower and @is_calm_at_best(yardsticks.lenient)
  Learned {
    estimate: if finding.is_calm() { learned.estimate } else { min(@noise, learned.estimate) },
    ceiling: if could_be_calm {
      learned.ceiling
    } else {
      min(yardsticks.lenient.noise, learned.ceiling)
    },
  }
}

// True if it's calm once each build is forgiven one timing.
fn Series.is_calm_at_best(self, yardstick: Yardstick) -> Bool {
  require not @references.is_empty()

  latest = @builds[@builds.size - 1].lowest_median()
  yardstick.judge(lowest_medians(@voting_builds()), latest).is_calm()
}

fn lowest_medians(builds: [Build]) -> List<Timing> {
  claim result.size == builds.size
  claim every at, build in builds { is_beside_median(build, -1, result[at]) }

  builds.map(build => build.lowest_median())
}

fn Series.tighten(edit self) {
  if not @is_improved() { return }

  lowered = reference_from(@builds, :improved)
  proof improvement_is_backed(
    @builds,
    @references[@references.size - 1],
    max(@noise, @noise_ceiling),
    lowered.level,
  )
  @references.push(lowered)
}

fn Series.is_improved(self) -> Bool {
  claim result
    == (@references.last() is some(reference)
      and has_improved(@builds, reference, max(@noise, @noise_ceiling)))

  yardsticks = @yardsticks() else return false
  builds = @voting_builds().last_items(reference_builds + 1)
  (times, highest) = (medians(builds), highest_medians(builds))
  proof all_are_fast_alike(builds, times, highest, @level(), yardsticks.lenient.noise)
  yardsticks.is_improved(times, highest)
}

// Makes a reference from the median of the last builds.
fn reference_from(builds: [Build], take cause: Cause) -> Reference {
  require builds.size >= reference_builds
  claim result.builds_seen == builds.size and result.cause == old cause
  claim result.level == run.median(medians(builds.last_items(5)))
  claim result.ceiling == highest_level(builds.last_items(5))
  claim any build in builds.last_items(5) { is_median(build, result.level) }
  claim builds.last_items(5).count(build => has_two_as_fast(build, result.level)) >= 3
  claim every other: Timing {
    (result.level > other)
      == (builds.last_items(5).count(build => reaches(build, other + 1, 0)) >= 3)
  }

  basis = builds.last_items(reference_builds)
  times = medians(basis)
  level = run.median(times)
  proof votes_are_backed(basis, times, level)
  prove every other: Timing {
    (level > other) == (basis.count(build => reaches(build, other + 1, 0)) >= 3)
  } by {
    slower_level_takes_three(basis, times, level, other)
  }

  Reference { level, builds_seen: builds.size, cause, ceiling: highest_level(basis) }
}

// The most that the median of these five builds could be if any one timing were replaced.
fn highest_level(basis: [Build]) -> Timing {
  require basis.size == reference_builds

  // It's no higher than that, or it would hide slowdowns.
  claim is_within_a_stray(basis, 3, result)

  // And it's no lower than their median.
  claim result >= run.median(medians(basis))
  claim basis.count(build => has_two_as_fast(build, result)) >= 3

  highest = highest_in_place(basis, 3)
  proof votes_are_backed(basis, medians(basis), highest)
  proof counts_overlap(
    medians(basis),
    time => time <= highest,
    time => time >= run.median(medians(basis)),
  )
  highest
}

// The same if any two were replaced, which may be in one build or in two.
fn highest_level_with_two(basis: [Build]) -> Timing {
  require basis.size == reference_builds
  claim every level: Timing { (level <= result) == is_within_two_strays(basis, level) }
  claim result >= highest_level(basis)

  (times, raised) = (medians(basis), highest_medians(basis))
  raised_twice = basis.map(build => build.highest_median_with_two())
  in_one_build = min(nth_slowest(times, 2), nth_slowest(raised_twice, 3))
  in_two_builds = min(nth_slowest(times, 1), nth_slowest(raised, 3))
  prove every level: Timing {
    (level <= max(in_one_build, in_two_builds)) == is_within_two_strays(basis, level)
  } by {
    reaching_builds_are_counted(basis, times, raised, raised_twice, level)
    place_is_reached(times, 1, nth_slowest(times, 1), level)
    place_is_reached(times, 2, nth_slowest(times, 2), level)
    place_is_reached(raised, 3, nth_slowest(raised, 3), level)
    place_is_reached(raised_twice, 3, nth_slowest(raised_twice, 3), level)
  }

  max(in_one_build, in_two_builds)
}

// The most that one timing could make a slowdown's level, which is the median of the slow ones
// among the last five builds. That's the second slowest of three, and the third slowest of four or
// five.
fn Series.highest_slow_level(self) -> Timing {
  require not @references.is_empty()

  // One timing could take two of those builds this high, or three if four are surely slow.
  spec last_five = @recent_builds().last_items(5)
  claim is_within_a_stray(last_five, 2, result)
  claim if surely_slow_count(last_five, @level_ceiling(), max(@noise, @noise_ceiling)) >= 4 {
    is_within_a_stray(last_five, 3, result)
  }

  yardsticks = @yardsticks() else panic("there's a reference")
  basis = @voting_builds().last_items(reference_builds)
  lowest = lowest_medians(basis)
  proof surely_slow_builds_are_counted(basis, lowest, yardsticks.lenient)
  highest_in_place(basis, if yardsticks.lenient.slow_count(lowest) >= 4 { 3 } else { 2 })
}

// Returns the most that the median in this place could be if any one timing were replaced.
fn highest_in_place(builds: [Build], place: Int) -> Timing {
  require 1 <= place <= builds.size
  claim is_within_a_stray(builds, place, result)
  claim medians(builds).count(time => time <= result) > builds.size - place

  (times, raised) = (medians(builds), highest_medians(builds))
  highest = highest_with_one_raised(times, raised, place)
  proof raised_builds_reach(builds, times, raised, highest)
  proof medians_reach(builds[0], times[0], raised[0], times[0])
  highest
}

fn highest_medians(builds: [Build]) -> List<Timing> {
  claim result.size == builds.size
  claim every at, build in builds { is_beside_median(build, 1, result[at]) }

  builds.map(build => build.highest_median())
}

// Returns the most that the time in this place could be, where the slowest is in place 1.
fn highest_with_one_raised(times: [Timing], raised: [Timing], place: Int) -> Timing {
  require 1 <= place <= times.size == raised.size
  claim every at in 0..times.size {
    times.with_item_at(at, raised[at]).count(time => time <= result) > times.size - place
  }

  claim any at in 0..times.size {
    times.with_item_at(at, raised[at]).count(time => time >= result) >= place
  }

  var highest: Timing = 1
  for doubted in 0..times.size {
    // `highest` covers each build that has been doubted so far.
    invariant every at in 0..doubted {
      times.with_item_at(at, raised[at]).count(time => time <= highest) > times.size - place
    }

    invariant highest == 1 or any at in 0..doubted {
      times.with_item_at(at, raised[at]).count(time => time >= highest) >= place
    }

    var changed = copy times
    changed[doubted] = raised[doubted]
    higher = max(highest, nth_slowest(changed, place))
    prove every at in 0..doubted + 1 {
      times.with_item_at(at, raised[at]).count(time => time <= higher) > times.size - place
    } by {
      higher_limit_counts_more(times.with_item_at(at, raised[at]), highest, higher)
      higher_limit_counts_more(changed, nth_slowest(changed, place), higher)
    }

    highest = higher
  }

  highest
}

fn nth_slowest(times: [Timing], place: Int) -> Timing {
  require 1 <= place <= times.size
  claim rank.is_nth(times, times.size - place, result)

  times.sorted()[times.size - place]
}

// Makes the present slowdown's level the reference.
pub fn Series.accept(edit self, reason: NewReason) {
  claim succeeds == ((old self).finding() is some(:likely_slower | :slower))
  claim if fails { self == old self }
  claim @builds == old @builds and @noise == old @noise and @noise_ceiling == old @noise_ceiling
  claim if succeeds {
    @references.last() is some(added)
      and @references == old @references + [added]
      and added.cause is :accepted(acceptance)
      and acceptance.reason == reason
      and acceptance.slowdown == (old self).slowdown()
      and added.level == acceptance.slowdown.level
      and added.builds_seen == @builds.size
      and added.ceiling == (old self).highest_slow_level()
  }

  // The reference only gets slower with a reason that has a letter or a digit.
  claim if succeeds {
    @references.last()?.cause is some(:accepted(acceptance))
      and acceptance.reason.char_list().any(c => unicode.is_letter(c) or unicode.is_digit(c))
  }

  slowdown = @slowdown() else fail NoSlowdown {}
  level = slowdown.level
  cause = Cause.accepted(Acceptance { reason, slowdown })
  ceiling = @highest_slow_level()
  @references.push(Reference { level, builds_seen: @builds.size, cause, ceiling })
}
