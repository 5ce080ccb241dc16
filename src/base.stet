// Finds the build that a change started from, and the reference that goes with it.
part of series

pub data Base {
  name: Name,
  median: Timing,
  highest_median: Timing,  // The highest that one timing could take the median.
  yardsticks: Yardsticks,  // Its reference, with today's noise.
}

// Returns the first of these builds that the benchmark has, or its latest if none is named.
pub fn Series.base(self, names: Set<Name>) -> Base? {
  require not @references.is_empty()

  @base_at(try @base_position(names))
}

fn Series.base_position(self, names: Set<Name>) -> Int? {
  require not @references.is_empty()

  if names.is_empty() { return @builds.size - 1 }

  // This takes one pass, since there may be thousands of names as well as of builds.
  at = try @builds.find_min_by(build => names.position(build.name) else names.size)
  if names.has(@builds[at].name) { at } else { none }
}

fn Series.base_at(self, at: Int) -> Base {
  require not @references.is_empty(), 0 <= at < @builds.size

  build = @builds[at]
  Base {
    name: build.name,
    median: build.median(),
    highest_median: build.highest_median(),
    yardsticks: @yardsticks_for(@references[@reference_position(at)]),
  }
}

// The last reference that was set after the build at this position or an earlier one, or else the
// first.
fn Series.reference_position(self, build: Int) -> Int {
  @references.find_last_where(reference => reference.builds_seen - 1 <= build) else 0
}
