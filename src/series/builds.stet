// Reads builds' timings and medians.
part of series

pub fn Build.timings(self) -> Run { @first_run + @reruns.flat_map(rerun => rerun) }

fn Build.has_run(self, timings: Run) -> Bool { timings == @first_run or @reruns.has(timings) }

pub fn Build.median(self) -> Timing {
  claim is_median(self, result)

  run.median(@timings())
}

fn Build.lowest_median(self) -> Timing {
  claim is_beside_median(self, -1, result)

  run.lowest_median(@timings())
}

fn Build.highest_median(self) -> Timing {
  claim is_beside_median(self, 1, result)

  run.highest_median(@timings())
}

fn Build.highest_median_with_two(self) -> Timing {
  claim is_two_after_median(self, result)

  run.highest_median_with_two(@timings())
}

fn timings_of(builds: [Build]) -> List<Run> {
  claim result.size == builds.size
  claim every at, build in builds { result[at] == all_timings(build) }

  builds.map(build => build.timings())
}

fn medians(builds: [Build]) -> List<Timing> {
  claim are_medians(builds, result)

  builds.map(build => build.median())
}

fn lowest_medians(builds: [Build]) -> List<Timing> {
  claim result.size == builds.size
  claim every at, build in builds { is_beside_median(build, -1, result[at]) }

  builds.map(build => build.lowest_median())
}

fn highest_medians(builds: [Build]) -> List<Timing> {
  claim result.size == builds.size
  claim every at, build in builds { is_beside_median(build, 1, result[at]) }

  builds.map(build => build.highest_median())
}
