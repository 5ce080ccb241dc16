// Proves the rules about replacing a build that take two calls to state.
part of series

// Rule 11.
pub fn replacing_twice_is_replacing_once(history: Series, build_name: Name, timings: Run) -> Bool {
  claim result

  var once = copy history
  once.replace(build_name, timings)
  var twice = copy once
  twice.replace(build_name, timings)
  twice == once
}

pub fn new_build_is_recorded_as_usual(history: Series, build_name: Name, timings: Run) -> Bool {
  proved require every build in history.builds { build.name != build_name }
  claim result

  var replaced = copy history, recorded = copy history
  replaced.replace(build_name, timings)
  recorded.record(build_name, timings)
  replaced == recorded
}
