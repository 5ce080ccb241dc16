// Tests how records set and lower a reference, and add to a build.
import ../samples { add_builds, anchored, exactly }

test "the first five builds set the reference" {
  var history = Series.new()
  add_builds(edit history, [1010, 1, 9000, 1000])
  expect history.finding() is none
  add_builds(edit history, [990])
  expect history.levels() == [1000]
}

test "a confirmed improvement lowers the reference, and losing it is a slowdown" {
  var history = anchored([800, 800, 800, 800])
  expect history.levels() == [1000]
  add_builds(edit history, [800])
  expect history.levels() == [1000, 800] and history.finding() == :steady
  add_builds(edit history, [1000, 1000, 1000])
  expect history.finding() == :slower
}

test "a lowered reference is the median of the last five builds" {
  history = anchored([1000, 961, 1, 910, 920, 900])
  expect reference_from(history.builds, :improved).level == 910_000
}

test "measuring one build many times confirms nothing" {
  var history = anchored([])
  time = each(500, 2000)
  for extra in 0..20 { history.record("b6", exactly(time + extra)) }
  expect history.builds.size == 6 and history.levels() == [1000]
  expect history.finding() == if time == 500 { :maybe_faster } else { :maybe_slower }
}

test "measuring a disturbed build again clears the doubt" {
  var history = anchored([1500])
  history.record("b6", exactly(1000))
  expect history.finding() == :steady
}

test "measuring the reference's builds again doesn't raise it" {
  var history = anchored([])
  for number in 1..=5 { history.record("b{number}", List.filled(9, 2_000_000)) }
  expect history.levels() == [1000]
}

test "a run that's sent again changes nothing" {
  var history = anchored([1500])
  history.record("b6", exactly(1600))
  before = copy history
  history.record("b6", exactly(each(1500, 1600)))
  expect history == before
}
