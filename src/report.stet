// Says where benchmarks stand, in words and as an exit code.
import printf
import unicode
import ./change { Runs, Verdict }
import ./judge { Finding, reference_builds }
import ./machine { Machine }
import ./name { Name }
import ./noise { Noise }
import ./series { Base, Series, Slowdown }
import ./timing { Timing }

// These are in order, so that the worst of several is the last.
pub table Outcome | exit_code: u8 {
  fine            | 0
  measure_again   | 3
  alarm           | 1
}

pub fn Outcome.worse(self, other: Outcome) -> Outcome {
  if Int(other) > Int(self) { other } else { self }
}

table outcome_of(finding: Finding?) -> Outcome {
  some(:slower)                             => :alarm
  some(:likely_slower)                      => :measure_again
  some(:maybe_slower) or some(:maybe_fixed) => :measure_again
  some(:steady) or some(:maybe_faster)      => :fine
  none                                      => :fine
}

table label(finding: Finding) -> Str {
  :steady        => "steady"
  :maybe_faster  => "faster?"
  :maybe_slower  => "unsure"
  :maybe_fixed   => "unsure"
  :likely_slower => "slower?"
  :slower        => "SLOWER"
}

pub data Report { text: Text, outcome: Outcome }

// A table of the chosen benchmarks, and then a line for each one that needs attention.
pub fn standings(machine: Machine, is_chosen: fn(Name) -> Bool) -> Report {
  // The exit code is 1 exactly when a chosen benchmark has an alarm.
  claim (result.outcome.exit_code == 1) == any benchmark, history in machine.benchmarks {
    is_chosen(benchmark) and history.finding() is some(:slower)
  }

  // It's 0 exactly when none of them has any sign of a slowdown.
  claim (result.outcome.exit_code == 0) == every benchmark, history in machine.benchmarks {
    not is_chosen(benchmark) or history.finding() is none | some(:steady | :maybe_faster)
  }

  var rows: List<List<Text>> = [
    ["benchmark", "build", "median", "reference", "change", "noise", "verdict"],
  ]
  var remarks = "", outcome = Outcome.fine
  for benchmark, history in machine.benchmarks {
    if not is_chosen(benchmark) { continue }
    rows.push(row(benchmark, history))
    if remark(history) is some(text) { remarks.add("{benchmark}: {text}\n") }
    outcome = outcome.worse(outcome_of(history.finding()))
  }

  table_text = unicode.format_table(rows, [:left, :left, :right, :right, :right, :right])
  Report { text: section(machine, table_text, remarks), outcome }
}

fn section(machine: Machine, table_text: Str, remarks: Str) -> Text {
  gap = if remarks.is_empty() { "" } else { "\n" }
  "machine {machine.name}\n{table_text}{gap}{remarks}"
}

// This is the table in README.md, for a benchmark that has a reference.
spec fn is_verdict_for(exit_code: Int, verdict: Str) -> Bool {
  (exit_code == 0 and (verdict == "steady" or verdict == "faster?"))
    or (exit_code == 1 and verdict == "SLOWER")
    or (exit_code == 3 and (verdict == "unsure" or verdict == "slower?"))
}

fn row(benchmark: Name, history: Series) -> List<Text> {
  // The verdict agrees with the exit code, and "slower?" is for a slowdown that can be accepted.
  claim if history.finding() is some(finding) {
    result.last() is some(verdict)
      and is_verdict_for(outcome_of(finding).exit_code, verdict)
      and (verdict == "slower?") == (finding is :likely_slower)
  }

  latest = history.builds.last() else return [benchmark]
  median = latest.median()
  start: List<Text> = [benchmark, latest.name, timing.format(median)]
  (some(yardstick), some(finding)) = (history.yardstick(), history.finding())
    else return start + ["-", "-", "-", learning(history.builds.size)]

  start + [
    timing.format(yardstick.reference),
    percent_change(yardstick.reference, median),
    noise_percentage(yardstick.noise),
    label(finding),
  ]
}

fn learning(builds: Int) -> Text { "learning ({builds} of {reference_builds})" }

fn noise_percentage(deviation: Noise) -> Text {
  "{(100.0 * noise.as_fraction(deviation)).to_fixed(1)}%"
}

fn remark(history: Series) -> Text? {
  reference = (try history.yardstick()).reference
  if history.slowdown() is some(slowdown) {
    advice = if history.finding() is some(:slower) {
      "Fix it, or accept it."
    } else {
      "One timing could change that. Measure the next build, or accept it."
    }

    return "{shift(reference, slowdown.level)}, {origin(slowdown)}. {advice}"
  }

  // Only other builds can confirm a change, so one more run of this one is enough.
  latest = try history.builds.last()
  request = if latest.reruns.is_empty() {
    "Measure {latest.name} again, or the next build."
  } else {
    "Measure the next build."
  }

  match try history.finding() {
    :maybe_slower => "may be slower. {request}"
    :maybe_fixed => "was slower, and may be fixed. Measure the next build."
    :maybe_faster | :steady | :likely_slower | :slower => improvement(history)
  }
}

// Describes the improvement that the latest build has confirmed, if there is one.
fn improvement(history: Series) -> Text? {
  now = try history.references.last()
  if now.cause is not :improved or now.builds_seen < history.builds.size { return none }
  describe_reference(history, history.references.size - 1)
}

// A table of a change's benchmarks, and then a line for each one that needs attention.
pub fn comparison(machine: Machine, bases: Set<Name>, measured: Map<Name, Runs>) -> Report {
  // The exit code is 1 exactly when one of them has an alarm.
  claim (result.outcome.exit_code == 1) == any benchmark, runs in measured {
    change.verdict(machine.benchmarks.get(benchmark), bases, runs) is :judged(_, :slower)
  }

  // It's 0 exactly when each is learning, or has a base and no sign of a slowdown.
  claim (result.outcome.exit_code == 0) == every benchmark, runs in measured {
    change.verdict(machine.benchmarks.get(benchmark), bases, runs) is :learning(_)
      | :judged(_, :steady | :maybe_faster)
  }

  var rows: List<List<Text>> = [
    ["benchmark", "base", "runs", "median", "vs-base", "vs-reference", "noise", "verdict"],
  ]
  var remarks = "", outcome = Outcome.fine
  names = measured.keys().sorted()
  for at, benchmark in names {
    invariant (outcome is :alarm) == any done in names[..at] {
      measured.get(done) is some(runs)
        and change.verdict(machine.benchmarks.get(done), bases, runs) is :judged(_, :slower)
    }

    invariant (outcome is :fine) == every done in names[..at] {
      measured.get(done) is some(runs)
        and change.verdict(machine.benchmarks.get(done), bases, runs) is :learning(_)
          | :judged(_, :steady | :maybe_faster)
    }

    runs = measured[benchmark]
    verdict = change.verdict(machine.benchmarks.get(benchmark), bases, runs)
    rows.push(comparison_row(benchmark, verdict, runs))
    if comparison_remark(verdict, runs) is some(text) { remarks.add("{benchmark}: {text}\n") }
    outcome = outcome.worse(comparison_outcome(verdict))
  }

  table_text = unicode.format_table(rows, [:left, :left, :right, :right, :right, :right, :right])
  Report { text: section(machine, table_text, remarks), outcome }
}

fn comparison_outcome(verdict: Verdict) -> Outcome {
  match verdict {
    :learning(_) => :fine
    :no_base => :measure_again
    :judged(_, finding) => outcome_of(finding)
  }
}

fn comparison_row(benchmark: Name, verdict: Verdict, runs: Runs) -> List<Text> {
  // The verdict agrees with the exit code, and "slower?" is for a slowdown that's likely.
  claim if verdict is :judged(_, finding) {
    result.last() is some(word)
      and is_verdict_for(comparison_outcome(verdict).exit_code, word)
      and (word == "slower?") == (finding is :likely_slower)
  }

  median = change.median(runs)
  (count, time) = ("{runs.size}", timing.format(median))
  match verdict {
    :learning(builds) => [benchmark, "-", count, time, "-", "-", "-", learning(builds)]
    :no_base => [benchmark, "-", count, time, "-", "-", "-", "no base"]
    :judged(base, finding) => [
      benchmark,
      base.name,
      count,
      time,
      percent_change(base.median, median),
      percent_change(base.yardsticks.usual.reference, median),
      noise_percentage(base.yardsticks.usual.noise),
      label(finding),
    ]
  }
}

fn comparison_remark(verdict: Verdict, runs: Runs) -> Text? {
  match verdict {
    :learning(_) => none
    :no_base => "has none of those builds. Name another base."
    :judged(base, :slower) => slowdown_remark(base, runs)
    :judged(base, :likely_slower) => "{slowdown_remark(base, runs)} One timing could change that."
    :judged(_, :maybe_slower | :maybe_fixed) => "may be slower. Measure another run."
    :judged(base, :steady | :maybe_faster) => if change.was_already_slower(base) {
      "was already slower at {base.name}."
    } else {
      none
    }
  }
}

fn slowdown_remark(base: Base, runs: Runs) -> Text {
  baseline = change.baseline(base).usual
  slow = change.slow_run_count(baseline, runs)
  "{shift(baseline.reference, change.median(runs))}, slow in {slow} of {runs.size} runs."
}

// A table of every build against the reference that it met, and then how each reference came about.
pub fn timeline(history: Series) -> Text {
  var rows: List<List<Text>> = [["build", "timings", "median", "reference", "change"]]
  for at, build in history.builds {
    median = build.median()
    var cells: List<Text> = [build.name, "{build.timings().size}", timing.format(median)]
    if history.references.last_where(each => each.builds_seen <= at) is some(reference) {
      cells += [timing.format(reference.level), percent_change(reference.level, median)]
    }

    rows.push(cells)
  }

  var text = unicode.format_table(rows, [:left, :right, :right, :right, :right])
  if not history.references.is_empty() { text.add("\n") }
  for at, reference in history.references {
    latest = history.builds[reference.builds_seen - 1]
    text.add("after {latest.name}: {describe_reference(history, at)}\n")
  }

  text
}

// Says how the reference at this position came about.
pub fn describe_reference(history: Series, at: Size) -> Text {
  now = history.references[at]
  was = history.references[max(at - 1, 0)]
  basis = history.builds[..now.builds_seen].last_items(reference_builds)
  span = range(basis[0].name, basis[basis.size - 1].name)
  match now.cause {
    :first => "reference set to {timing.format(now.level)} by {span}"
    :improved => "reference lowered, {shift(was.level, now.level)}, confirmed by {span}"
    :accepted(acceptance) => {
      reason = printf.replace_control_chars(acceptance.reason.words().list().join(" "))
      "reference raised, {shift(was.level, now.level)}, for {origin(acceptance.slowdown)}: {reason}"
    }
  }
}

fn shift(from: Timing, to: Timing) -> Text {
  "{timing.format(from)} -> {timing.format(to)} ({percent_change(from, to)})"
}

fn origin(slowdown: Slowdown) -> Text {
  Slowdown { shape: some(shape), first_build: some(first), last_build: some(last), .. } =
    slowdown else return "a reference kept from older timings"
  span = range(first, last)
  match shape {
    :step => "a step at {span}"
    :drift => "a drift over {span}"
  }
}

fn range(first: Name, last: Name) -> Text {
  if first == last { "build {first}" } else { "builds {first} to {last}" }
}

fn percent_change(from: Timing, to: Timing) -> Text {
  percent = (100.0 * F64((to - from).abs()) / F64(from)).to_fixed(1)
  sign = if percent == "0.0" { "" } else if to > from { "+" } else { "-" }
  "{sign}{percent}%"
}

expect percent_change(1000, 1055) == "+5.5%"
expect percent_change(1000, 500) == "-50.0%"
expect percent_change(100_000, 99_999) == "0.0%"
