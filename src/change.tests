import ./samples { add_run, anchored, exactly, recorded }

// Judges these runs against the latest build.
fn finding_for(history: Series, runs: Runs) -> Finding {
  :judged(_, found) = verdict(history, Set(), runs) else panic("it has a reference")
  found
}

fn after(history: Series, times: [Int]) -> Finding { finding_for(history, times.map(exactly)) }

test "a benchmark with no reference is learning, whichever base is named" {
  bases = Set.of<Name>([each("b1", "gone")])
  expect verdict(none, bases, [exactly(2000)]) == :learning(0)
  expect verdict(recorded(List.filled(4, exactly(1000))), bases, [exactly(2000)]) == :learning(4)
}

test "a benchmark that has none of the named builds has no base" {
  expect verdict(anchored([]), Set.of<Name>(["b6"]), [exactly(1000)]) == :no_base
}

test "a slowdown takes three slow runs, and more than half" {
  history = anchored([])
  expect after(history, [1021, 1021, 1021]) == :slower
  expect after(history, [1020, 1020, 1020]) == :steady
  expect after(history, [1021, 1000, 1021, 1000, 1021]) == :slower
  expect after(history, [1021, 1000, 1021, 1000, 1021, 1000]) == :steady
}

test "it's unsure while half of fewer than five runs are slow" {
  history = anchored([])
  expect after(history, [1200, 1000, 1200, 1000][..each(1..=4)]) == :maybe_slower
  expect after(history, [1200, 1000, 1200, 1000, 1000]) == :steady
  expect after(history, [1200, 1000, 1000]) == :steady
}

test "it may be faster if more than half of the runs beat the base" {
  expect after(anchored([]), [980, 980, 1000]) == :maybe_faster
  expect after(anchored([]), [981, 981, 981]) == :steady
  expect after(anchored([]), [900, 1000]) == :steady
  expect after(anchored([1200]), [1100]) == :maybe_faster
  expect after(anchored([800]), [900]) == :steady
}

test "a change isn't blamed for its base's slowdown, but is for adding to it" {
  history = anchored([1200, 1200, 1200])
  expect after(history, [1224, 1224, 1224]) == :steady
  expect after(history, [1225, 1225, 1225]) == :slower
}

test "undoing an improvement passes until that's confirmed" {
  expect after(anchored(List.filled(4, 800)), [1000, 1000, 1000]) == :steady
  expect after(anchored(List.filled(5, 800)), [1000, 1000, 1000]) == :slower
}

const barely_slow: Run = [1_000_000, 1_200_000, 1_200_000]

test "a stray in a run isn't the deciding vote, and only one run is forgiven" {
  expect finding_for(anchored([]), [barely_slow, exactly(1200), exactly(1200)]) == :likely_slower
  expect finding_for(anchored([]), List.filled(4, barely_slow)) == :slower
}

test "an erratic base can hide a slowdown, or keep it from being an alarm" {
  var history = anchored([])
  middle = each(1_000_000, 1_200_000)
  add_run(edit history, [1_000_000, middle, 1_200_000])
  expect after(history, List.filled(5, 1200))
    == if middle == 1_000_000 { :likely_slower } else { :steady }
}

test "the median is that of the runs' medians, and the faster of the middle two" {
  expect median([[1, 40, 41], [10, 10, 10, 10, 10], [20, 20, 99], [30, 30, 30]]) == 20
}
