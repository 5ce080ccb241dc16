// Tests accepting a slowdown.
import ../samples { add_builds, anchored }

test "accepting a slowdown ends the alarm, and the next one starts from there" {
  var history = anchored([1200, 1200, 1200])
  history.accept("checks bounds")
  expect history.levels() == [1000, 1200] and history.finding() == :steady
  add_builds(edit history, [1200, 1300, 1300, 1300])
  expect history.slowdown()?.first_build == "b10"
}

test "only a confirmed slowdown can be accepted" {
  var history = if each(true, false) { anchored([1200, 1200]) } else { Series.new() }
  expect history.accept("too soon") fails NoSlowdown {}
}

test "an accepted level that no one timing could move is its own ceiling" {
  var history = anchored([1100, 1200, 1300, 1400, 1500][..each(3..=5)])
  history.accept("checks bounds")
  add_builds(edit history, List.filled(3, history.levels()[1] + 30))
  expect history.finding() == :slower
}

test "one letter or decimal digit, in any script, makes a reason" {
  expect NewReason.of(each("x", "#7", "é", "ж", "安", "\u{663}", "\u{200b}ok")) is not none
  expect NewReason.of(each("", " ", "?!", "\u{2163}", "\u{1f600}", "\u{115f}\u{ffa0}")) is none
}
