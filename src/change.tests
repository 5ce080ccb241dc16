import json { Json }
import random
import ./samples { add_run, anchored, exactly, recorded }
import ./series

// Judges these runs against the first of these bases, or with none, against the latest build.
fn finding_for(history: Series, runs: Runs, bases: [Name] = []) -> Finding {
  :judged(_, found) = verdict(history, Set.of(bases), runs) else panic("it has that base")
  found
}

fn after(history: Series, times: [Int]) -> Finding { finding_for(history, times.map(exactly)) }

test "a benchmark with no reference is learning, whichever base is named" {
  bases = Set.of<Name>([each("b1", "gone")])
  expect verdict(none, bases, [exactly(2000)]) == :learning(0)
  expect verdict(recorded(List.filled(4, exactly(1000))), bases, [exactly(2000)]) == :learning(4)
}

test "a benchmark that has none of the named builds has no base" {
  expect verdict(anchored([]), Set.of<Name>(["b6"]), [exactly(1000)]) == :no_base
}

test "a slowdown takes three slow runs, and more than half" {
  history = anchored([])
  expect after(history, [1021, 1021, 1021]) == :slower
  expect after(history, [1020, 1020, 1020]) == :steady
  expect after(history, [1021, 1000, 1021, 1000, 1021]) == :slower
  expect after(history, [1021, 1000, 1021, 1000, 1021, 1000]) == :steady
}

test "it's unsure while half of fewer than five runs are slow" {
  history = anchored([])
  expect after(history, [1200, 1000, 1200, 1000][..each(1..=4)]) == :maybe_slower
  expect after(history, [1200, 1000, 1200, 1000, 1000]) == :steady
  expect after(history, [1200, 1000, 1000]) == :steady
}

test "it may be faster if more than half of the runs beat the base" {
  expect after(anchored([]), [980, 980, 1000]) == :maybe_faster
  expect after(anchored([]), [981, 981, 981]) == :steady
  expect after(anchored([]), [900, 1000]) == :steady
  expect after(anchored([1200]), [1100]) == :maybe_faster
  expect after(anchored([800]), [900]) == :steady
}

test "a change isn't blamed for its base's slowdown, but is for adding to it" {
  history = anchored([1200, 1200, 1200])
  expect after(history, [1224, 1224, 1224]) == :steady
  expect after(history, [1225, 1225, 1225]) == :slower
}

test "undoing an improvement passes until that's confirmed" {
  expect after(anchored(List.filled(4, 800)), [1000, 1000, 1000]) == :steady
  expect after(anchored(List.filled(5, 800)), [1000, 1000, 1000]) == :slower
}

const barely_slow: Run = [1_000_000, 1_200_000, 1_200_000]

test "a stray in a run isn't the deciding vote, and only one run is forgiven" {
  expect finding_for(anchored([]), [barely_slow, exactly(1200), exactly(1200)]) == :likely_slower
  expect finding_for(anchored([]), List.filled(4, barely_slow)) == :slower
}

test "an erratic base can hide a slowdown, or keep it from being an alarm" {
  var history = anchored([])
  middle = each(1_000_000, 1_200_000)
  add_run(edit history, [1_000_000, middle, 1_200_000])
  expect after(history, List.filled(5, 1200))
    == if middle == 1_000_000 { :likely_slower } else { :steady }
}

test "the median is that of the runs' medians, and the faster of the middle two" {
  expect median([[1, 40, 41], [10, 10, 10, 10, 10], [20, 20, 99], [30, 30, 30]]) == 20
}

// A slow model of the verdicts, from README.md's words. It reads a history's saved form.
data Saved {
  builds: List<series.Build>,
  references: List<series.Reference>,
  noise: Int,
  noise_ceiling: Int,
}

Saved is Json

fn middle(times: [Int]) -> Int { times.sorted()[(times.size - 1) / 2] }

// The median for each way to replace one timing with this one.
fn middles_with(times: [Int], stray: Int) -> List<Int> {
  List.filled_by(times.size, at => middle(times[..at] + [stray] + times[at + 1..]))
}

fn is_over(time: Int, level: Int, noise: Int) -> Bool {
  100 * time > 102 * level and 1_000_000 * (time - level) > 3 * noise * level
}

fn are_enough_slow(medians: [Int], level: Int, noise: Int) -> Bool {
  slow = medians.count(time => is_over(time, level, noise))
  slow >= 3 and slow > medians.size - slow
}

// Returns the base's name and the finding, or none if there's no base.
fn model(history: Series, bases: [Name], runs: [Run]) -> (Name, Finding)? {
  saved = json.decode<Saved>(json.encode(history)) catch _ { panic("it was just encoded") }
  names = saved.builds.map(build => build.name)
  base_name = try if bases.is_empty() {
    names.last()
  } else {
    bases.first_where(each => names.has(each))
  }

  at = try names.find(base_name)
  var reference = saved.references[0]
  for each in saved.references {
    if names[..at + 1].has(names[each.builds_seen - 1]) { reference = each }
  }

  timings = saved.builds[at].timings()
  base = middle(timings)
  level = max(reference.level, base)
  ceiling = max(try reference.ceiling, try middles_with(timings, Int.max_value()).max())
  medians = runs.map(each => middle(each))
  holds_by_ceilings = List.filled_by(runs.size, doubted => doubted).all(doubted => {
    middles_with(runs[doubted], 1).all(forgiven => {
      others = medians[..doubted] + medians[doubted + 1..]
      are_enough_slow(others + [forgiven], ceiling, saved.noise_ceiling)
    })
  })

  slow = medians.count(time => is_over(time, level, saved.noise))
  fast = medians.count(time => is_over(base, time, saved.noise))
  if are_enough_slow(medians, level, saved.noise) {
    return (base_name, if holds_by_ceilings { :slower } else { :likely_slower })
  }

  if runs.size < 5 and slow >= runs.size - slow { return (base_name, :maybe_slower) }
  (base_name, if fast > runs.size - fast { :maybe_faster } else { :steady })
}

// Three to five timings within 1% of this time. One in ten is up to 15% off.
fn drawn_run(edit rng: random.Rng, time: Int) -> Run {
  List.filled_by(3 + rng.below(3), _ => {
    time * if rng.chance(0.1) { 850 + rng.below(301) } else { 990 + rng.below(21) }
  })
}

// Twenty builds, whose time now and then steps up or down.
fn drawn_builds(edit rng: random.Rng) -> List<Run> {
  var time = 1000
  List.filled_by(20, _ => {
    if rng.chance(0.15) { time = 900 + rng.below(201) }
    drawn_run(edit rng, time)
  })
}

// One to seven runs of a change, which is near enough to those builds to get any verdict.
fn drawn_change(edit rng: random.Rng) -> Runs {
  time = 950 + rng.below(250)
  List.filled_by(1 + rng.below(7), _ => drawn_run(edit rng, time + rng.below(40)))
}

// Records these builds, and accepts any slowdown at every sixth.
fn maintained(builds: [Run]) -> Series {
  var history = Series.new()
  for at, timings in builds {
    add_run(edit history, timings)
    if at % 6 == 5 and history.slowdown() is not none {
      history.accept("why not") catch _ { panic("there's a slowdown") }
    }
  }

  history
}

test "the verdicts agree with a slow model, in any order of the runs" (seed: u16) {
  var rng = random.new(seed)
  history = maintained(drawn_builds(edit rng))
  for _ in 0..20 {
    bases: List<Name> = List.filled_by(rng.below(4), _ => "b{1 + rng.below(25)}")
    var runs = drawn_change(edit rng)
    expected = model(history, bases, runs)
    rng.shuffle(edit runs)
    match verdict(history, Set.of(bases), runs) {
      :judged(base, found) => expect expected == (base.name, found)
      :no_base => expect expected is none
      :learning(_) => panic("it has a reference")
    }
  }
}

// If a change has an alarm by one history and its runs, the other names a slowdown too.
fn expect_alarms_are_shared(one: Series, runs: Runs, other: Series, other_runs: Runs) {
  for build in one.builds {
    findings = [finding_for(one, runs, [build.name]), finding_for(other, other_runs, [build.name])]
    if findings.has(:slower) { expect findings.all(found => found.is_slowdown()) }
  }
}

test "a stray timing in a run or in the history raises no alarm, whatever the base" (seed: u16) {
  set_time_limit(120s)
  var rng = random.new(seed)
  (builds, runs) = (drawn_builds(edit rng), drawn_change(edit rng))
  clean = maintained(builds)
  stray = each(1, 9_000_000)
  for at in 0..runs.size {
    var others = copy runs
    others[at][rng.below(3)] = stray
    expect_alarms_are_shared(clean, runs, clean, others)
  }

  for at in 0..builds.size {
    var others = copy builds
    others[at][rng.below(3)] = stray
    disturbed = maintained(others)

    // As for builds, a stray may decide whether five fast builds are enough.
    if clean.references.map(each => each.builds_seen)
        == disturbed.references.map(each => each.builds_seen) {
      expect_alarms_are_shared(clean, runs, disturbed, runs)
    }
  }
}

test "the drawn changes get every verdict, against every kind of reference" {
  var rng = random.new(7), seen = Set<Text>()
  for _ in 0..200 {
    history = maintained(drawn_builds(edit rng))
    cause = match history.references[history.references.size - 1].cause {
      :first => "first"
      :improved => "improved"
      :accepted(_) => "accepted"
    }

    for _ in 0..5 {
      seen.add("{cause} {finding_for(history, drawn_change(edit rng))}")
    }
  }

  expect seen.size == 3 * 5
}
