// Proves the rules about replacing a build that take two calls to state.
part of series

// Rule 10: replacing again with the same input changes nothing.
pub fn replacing_twice_is_replacing_once(history: Series, build_name: Name, timings: Run) -> Bool {
  claim result

  var once = copy history
  once.replace(build_name, timings)
  var twice = copy once
  twice.replace(build_name, timings)
  twice == once
}

pub fn new_build_is_recorded_as_usual(history: Series, build_name: Name, timings: Run) -> Bool {
  proved require every build in history.builds { build.name != build_name }
  claim result

  var replaced = copy history, recorded = copy history
  replaced.replace(build_name, timings)
  recorded.record(build_name, timings)
  replaced == recorded
}

// Rule 3: a correction doesn't lower the reference below the median that its builds have without
// the stray. `clean` is all the builds, as they would be without it.
pub fn stray_tightens_no_correction(
  history: Series,
  build_name: Name,
  timings: Run,
  clean: [Build],
  stray: Stray,
) -> ProofOnly<Bool> {
  proved require not history.references.is_empty(), clean.size == history.builds.size
  claim result

  var next = copy history
  next.replace(build_name, timings)
  last = history.references.size - 1
  (was, now) = (history.references[last], next.references[last])
  seen = was.builds_seen
  median = run.median(medians(clean[..seen].last_items(5)))
  new_reference_is_covered(clean[..seen], next.builds[..seen], stray)
  proof_only(not differ_by(clean, next.builds, stray) or now.level >= min(was.level, median))
}
