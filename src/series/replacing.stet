// Replaces a build's timings, and corrects a reference that was made from them.
part of series

// Makes this run the only one of the build of this name, which is recorded as usual if it's new.
pub fn Series.replace(edit self, build_name: Name, timings: Run) {
  // The build has just this run, and every other build is as it was, in the same place.
  claim @is_replacement_of(old self, build_name, timings)
  claim if (old self).has_each_build_once() { @has_each_build_once() }

  // Only the reference in force can change, and neither it nor its ceiling gets slower.
  claim old @references.size <= @references.size <= old @references.size + 1
  claim every at in 0..old @references.size - 1 { @references[at] == (old @references)[at] }
  claim if old @references.last() is some(was) {
    @references.last() is some(now) and now.level <= was.level
  }

  claim if old @references.last() is some(was) {
    @references[old @references.size - 1].highest() <= was.highest()
  }

  // It follows its five builds, and then an improvement on it is confirmed as after any record.
  claim if old @references.last() is some(was) {
    now = @references[old @references.size - 1]
    follows_builds(now, was, @builds, (old @builds).find_where(build => build.name == build_name))
      and (@references.size > old @references.size)
        == has_improved(@builds, now, max(@noise, @noise_ceiling))
  }

  claim every reference in @references[old @references.size..] {
    reference.cause is :first | :improved
      and reference.builds_seen == @builds.size
      and is_made_from(reference, @builds.last_items(5))
  }

  // Whatever level it sets, three of that reference's builds have each reached it with two timings.
  claim every at, reference in @references {
    (old @references).get(at)?.level == reference.level
      or basis_of(reference, @builds).count(build => has_two_as_fast(build, reference.level)) >= 3
  }

  // Only a new build changes the noise.
  claim if @builds.size == old @builds.size {
    @noise == old @noise and @noise_ceiling == old @noise_ceiling
  }

  if @builds.find_where(build => build.name == build_name) is some(at) {
    @builds[at] = Build { name: build_name, first_run: timings }
    @correct_reference(at)
  } else {
    @add_build(Build { name: build_name, first_run: timings })
  }

  @tighten()
}

// Lowers the reference in force, if it was made from the build at this position.
fn Series.correct_reference(edit self, replaced: Int) {
  claim if old @references.last() is some(was) {
    @references.last() is some(now) and follows_builds(now, was, @builds, replaced)
  }

  edit reference = @references.last() else return
  seen = reference.builds_seen
  if reference.cause is :accepted(_) or not (seen - reference_builds <= replaced < seen) { return }

  // Only an acceptance could undo this, so it allows for a stray timing, and the ceiling for
  // another.
  basis = @builds[..seen].last_items(reference_builds)
  reference.ceiling = min(reference.highest(), highest_level_with_two(basis))
  reference.level = min(reference.level, highest_level(basis))
}
