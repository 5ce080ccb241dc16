// Works out how high a reference could be if one or two timings were different.
part of series

// The most that the median of these five builds could be if any one timing were replaced.
fn highest_level(basis: [Build]) -> Timing {
  require basis.size == reference_builds

  // It's no higher than that, or it would hide slowdowns.
  claim is_within_a_stray(basis, 3, result)

  // And it's no lower than their median.
  claim result >= run.median(medians(basis))
  claim basis.count(build => has_two_as_fast(build, result)) >= 3

  highest = highest_in_place(basis, 3)
  proof votes_are_backed(basis, medians(basis), highest)
  proof counts_overlap(
    medians(basis),
    time => time <= highest,
    time => time >= run.median(medians(basis)),
  )
  highest
}

// The same if any two were replaced, which may be in one build or in two.
fn highest_level_with_two(basis: [Build]) -> Timing {
  require basis.size == reference_builds
  claim every level: Timing { (level <= result) == is_within_two_strays(basis, level) }
  claim result >= highest_level(basis)

  (times, raised) = (medians(basis), highest_medians(basis))
  raised_twice = basis.map(build => build.highest_median_with_two())
  in_one_build = min(nth_slowest(times, 2), nth_slowest(raised_twice, 3))
  in_two_builds = min(nth_slowest(times, 1), nth_slowest(raised, 3))
  prove every level: Timing {
    (level <= max(in_one_build, in_two_builds)) == is_within_two_strays(basis, level)
  } by {
    reaching_builds_are_counted(basis, times, raised, raised_twice, level)
    place_is_reached(times, 1, nth_slowest(times, 1), level)
    place_is_reached(times, 2, nth_slowest(times, 2), level)
    place_is_reached(raised, 3, nth_slowest(raised, 3), level)
    place_is_reached(raised_twice, 3, nth_slowest(raised_twice, 3), level)
  }

  max(in_one_build, in_two_builds)
}

// The most that one timing could make a slowdown's level, which is the median of the slow ones
// among the last five builds. That's the second slowest of three, and the third slowest of four or
// five.
fn Series.highest_slow_level(self) -> Timing {
  require not @references.is_empty()

  // One timing could take two of those builds this high, or three if four are surely slow.
  spec last_five = @recent_builds().last_items(5)
  claim is_within_a_stray(last_five, 2, result)
  claim if surely_slow_count(last_five, @level_ceiling(), max(@noise, @noise_ceiling)) >= 4 {
    is_within_a_stray(last_five, 3, result)
  }

  yardsticks = @yardsticks() else panic("there's a reference")
  basis = @voting_builds().last_items(reference_builds)
  lowest = lowest_medians(basis)
  proof surely_slow_builds_are_counted(basis, lowest, yardsticks.lenient)
  highest_in_place(
    basis,
    if yardsticks.lenient.slow_count(lowest, :sustained) >= 4 { 3 } else { 2 },
  )
}

// Returns the most that the median in this place could be if any one timing were replaced.
fn highest_in_place(builds: [Build], place: Int) -> Timing {
  require 1 <= place <= builds.size
  claim is_within_a_stray(builds, place, result)
  claim medians(builds).count(time => time <= result) > builds.size - place

  (times, raised) = (medians(builds), highest_medians(builds))
  highest = highest_with_one_raised(times, raised, place)
  proof raised_builds_reach(builds, times, raised, highest)
  proof medians_reach(builds[0], times[0], raised[0], times[0])
  highest
}

// Returns the most that the time in this place could be, where the slowest is in place 1.
fn highest_with_one_raised(times: [Timing], raised: [Timing], place: Int) -> Timing {
  require 1 <= place <= times.size == raised.size
  claim every at in 0..times.size {
    times.with_item_at(at, raised[at]).count(time => time <= result) > times.size - place
  }

  claim any at in 0..times.size {
    times.with_item_at(at, raised[at]).count(time => time >= result) >= place
  }

  var highest: Timing = 1
  for doubted in 0..times.size {
    // `highest` covers each build that has been doubted so far.
    invariant every at in 0..doubted {
      times.with_item_at(at, raised[at]).count(time => time <= highest) > times.size - place
    }

    invariant highest == 1 or any at in 0..doubted {
      times.with_item_at(at, raised[at]).count(time => time >= highest) >= place
    }

    var changed = copy times
    changed[doubted] = raised[doubted]
    higher = max(highest, nth_slowest(changed, place))
    prove every at in 0..doubted + 1 {
      times.with_item_at(at, raised[at]).count(time => time <= higher) > times.size - place
    } by {
      higher_limit_counts_more(times.with_item_at(at, raised[at]), highest, higher)
      higher_limit_counts_more(changed, nth_slowest(changed, place), higher)
    }

    highest = higher
  }

  highest
}

fn nth_slowest(times: [Timing], place: Int) -> Timing {
  require 1 <= place <= times.size
  claim rank.is_nth(times, times.size - place, result)

  times.sorted()[times.size - place]
}
