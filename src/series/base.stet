// Finds the build that a change started from, and the reference that goes with it.
part of series

pub data Base {
  name: Name,
  median: Timing,
  highest_median: Timing,  // The highest that one timing could take the median.
  yardsticks: Yardsticks,  // Its reference, with today's noise.
}

// Returns the first of these builds that the benchmark has, or its latest if none is named.
pub fn Series.base(self, names: Set<Name>) -> Base? {
  require not @references.is_empty()
  claim (result is none)
    == (not names.is_empty() and every build in @builds { not names.has(build.name) })
  claim if result is some(base) {
    @base_position(names) is some(at) and @is_chosen(names, at) and @is_base_at(base, at)
  }

  @base_at(try @base_position(names))
}

fn Series.base_position(self, names: Set<Name>) -> Int? {
  require not @references.is_empty()
  claim if result is some(at) { @is_chosen(names, at) }

  if names.is_empty() { return @builds.size - 1 }

  // This takes one pass, since there may be thousands of names as well as of builds.
  at = try @builds.find_min_by(build => names.position(build.name) else names.size)
  if names.has(@builds[at].name) { at } else { none }
}

fn Series.base_at(self, at: Int) -> Base {
  require not @references.is_empty(), 0 <= at < @builds.size
  claim @is_base_at(result, at)

  build = @builds[at]
  Base {
    name: build.name,
    median: build.median(),
    highest_median: build.highest_median(),
    yardsticks: @yardsticks_for(@references[@reference_position(at)]),
  }
}

// The last reference that was set after the build at this position or an earlier one, or else the
// first.
fn Series.reference_position(self, build: Int) -> Int {
  @references.find_last_where(reference => reference.builds_seen - 1 <= build) else 0
}

// The build at this position is named, and no other is named before it. With no names, it's the
// latest.
spec fn Series.is_chosen(self, names: Set<Name>, at: Int) -> Bool {
  if names.is_empty() { return 0 <= at == @builds.size - 1 }

  0 <= at < @builds.size
    and names.position(@builds[at].name) is some(place)
    and every other in @builds {
      names.position(other.name) is not some(other_place) or place <= other_place
    }
}

// This base has the timings of the build at this position, and the reference that goes with it.
spec fn Series.is_base_at(self, base: Base, at: Int) -> Bool {
  (usual, lenient) = (base.yardsticks.usual, base.yardsticks.lenient)
  0 <= at < @builds.size
    and base.name == @builds[at].name
    and is_median(@builds[at], base.median)
    and is_beside_median(@builds[at], 1, base.highest_median)
    and usual.noise == @noise
    and lenient.noise == max(@noise, @noise_ceiling)
    and any chosen, reference in @references {
      (chosen == 0 or reference.builds_seen <= at + 1)
        and every later in chosen + 1..@references.size { @references[later].builds_seen > at + 1 }
        and usual.reference == reference.level
        and lenient.reference == max(reference.level, reference.ceiling else 0)
    }
}
