import random
import ./report
import ./samples { add_builds, add_run, anchored, exactly, noisy_run, recorded }

fn Series.levels(self) -> List<Int> { @references.map(reference => reference.level / 1000) }

test "the first five builds set the reference" {
  var history = Series.new()
  add_builds(edit history, [1010, 1, 9000, 1000])
  expect history.finding() is none
  add_builds(edit history, [990])
  expect history.levels() == [1000]
}

test "a creep of 1% a build is caught, though no build is far from the last" {
  expect anchored([1010, 1020, 1030, 1040]).finding() == :maybe_slower
  expect anchored([1010, 1020, 1030, 1040, 1050]).finding() == :slower
}

test "an alarm stands for as long as the slowdown does" {
  history = anchored(List.filled(200, 1100))
  expect history.finding() == :slower and history.levels() == [1000]
}

test "a confirmed improvement lowers the reference, and losing it is a slowdown" {
  var history = anchored([800, 800, 800, 800])
  expect history.levels() == [1000]
  add_builds(edit history, [800])
  expect history.levels() == [1000, 800] and history.finding() == :steady
  add_builds(edit history, [1000, 1000, 1000])
  expect history.finding() == :slower
}

test "a lowered reference is the median of the last five builds" {
  history = anchored([1000, 961, 1, 910, 920, 900])
  expect reference_from(history.builds, :improved).level == 910_000
}

test "measuring one build many times confirms nothing" {
  var history = anchored([])
  time = each(500, 2000)
  for extra in 0..20 { history.record("b6", exactly(time + extra)) }
  expect history.builds.size == 6 and history.levels() == [1000]
  expect history.finding() == if time == 500 { :maybe_faster } else { :maybe_slower }
}

test "measuring a disturbed build again clears the doubt" {
  var history = anchored([1500])
  history.record("b6", exactly(1000))
  expect history.finding() == :steady
}

test "a run that's sent again changes nothing" {
  var history = anchored([1500])
  history.record("b6", exactly(1600))
  before = copy history
  history.record("b6", exactly(each(1500, 1600)))
  expect history == before
}

test "a stray timing in every build changes nothing" (stray: Timing, position: u8) {
  var history = Series.new()
  for at in 0..15 {
    var timings = exactly(1000)
    timings[(position + at) % 3] = stray
    add_run(edit history, timings)
    expect history.finding() is none | some(:steady)
  }

  expect history.levels() == [1000]
}

const mostly_100: Run = [100_000, 100_000, 110_000]
const mostly_110: Run = [100_000, 110_000, 110_000]

test "with a coarse timer, a stray in an earlier build raises no alarm" {
  var runs = List.filled(10, mostly_100) + List.filled(3, mostly_110)
  expect recorded(runs).finding() == :steady
  runs[7][2] = 1_003_000
  expect recorded(runs).finding() == :steady
}

test "with a coarse timer, a stray in an earlier build doesn't lower the reference" {
  var runs = List.filled(10, mostly_110) + List.filled(5, mostly_100)
  expect recorded(runs).levels() == [110]
  runs[7][2] = 1_003_000
  expect recorded(runs).levels() == [110]
}

test "with a fine timer, a stray in an earlier build raises no alarm" {
  var runs: List<Run> = [
    [1011, 954, 996],
    [1029, 959, 971],
    [1006, 985, 992],
    [977, 960, 970],
    [973, 980, 978],
    [1058, 1053, 1015],
    [1051, 1061, 1018],
    [1039, 1035, 1056],
    [990, 1068, 1063],
    [1048, 1054, 1054],
  ]
  expect recorded(runs[..each(5..=10)]).finding() == :steady
  runs[7][1] = 10_000
  expect recorded(runs).finding() == :likely_slower
}

test "a stray that moves the first reference raises no alarm" {
  var runs =
    [exactly(100), exactly(100), [100_000, 110_000, 110_000]] + List.filled(20, exactly(110))
  expect recorded(runs).finding() == :steady
  runs[2][2] = 1
  expect recorded(runs).finding() == :likely_slower
}

test "a stray that moves an accepted level raises no alarm" {
  last_timing = each(1_300_000, 1)
  var history = anchored([1200, 1300])
  add_run(edit history, [1_201_000, 1_301_000, last_timing])
  history.accept("checks bounds")
  add_builds(edit history, List.filled(5, 1300))
  expect history.finding() == if last_timing == 1 { :likely_slower } else { :steady }
}

test "a stray that ends the calm doesn't freeze the noise that an alarm is judged by" {
  // The machine gets noisier from b6 on, and that's first learned after b10.
  var runs: List<Run> = List.filled(5, [1000, 1000, 1000])
    + List.filled(5, [800, 1000, 1200])
    + List.filled(5, [890, 1090, 1290])
  expect recorded(runs).finding() == :steady
  runs[9][0] = 9000
  expect recorded(runs).finding() == :likely_slower
}

test "a stray isn't the deciding vote for an alarm" {
  var history = anchored([1200, 1200]), disturbed = copy history
  add_run(edit history, [1_000_000, 1_000_000, 1_030_000])
  add_run(edit disturbed, [1_000_000, 9_000_000, 1_030_000])
  expect history.finding() == :maybe_slower
  expect disturbed.finding() == :likely_slower
}

test "a stray doesn't bring back the alarm for a slowdown that has gone" {
  var history = anchored(List.filled(8, 1200) + [1000]), disturbed = copy history
  add_run(edit history, [1_000_000, 1_000_000, 1_030_000])
  add_run(edit disturbed, [1_000_000, 9_000_000, 1_030_000])
  expect history.finding() == :maybe_fixed
  expect disturbed.finding() == :likely_slower
}

test "a fast timing in each build puts off an alarm by just one build" {
  var history = anchored([])
  for number in 1..=60 {
    add_run(edit history, [1_000_000, 1_200_007, 1_300_000])
    if number == 3 { expect history.finding() == :likely_slower }
    if number > 3 { expect history.finding() == :slower }
  }
}

test "a stray isn't the deciding vote for an improvement" {
  var history = anchored([800, 800, 800, 800]), disturbed = copy history
  add_run(edit history, [970_000, 1_000_000, 1_001_000])
  add_run(edit disturbed, [970_000, 1, 1_001_000])
  expect history.levels() == [1000]
  expect disturbed.levels() == [1000]
}

test "a slow timing in each build puts off an improvement by just one build" {
  var history = anchored([])
  for _ in 0..5 { add_run(edit history, [800_000, 800_001, 9_000_000]) }
  expect history.levels() == [1000]
  add_run(edit history, [800_000, 800_001, 9_000_000])
  expect history.levels() == [1000, 800]
}

test "a slowdown names its builds" {
  expect anchored([1000, 1200, 1200, 1200]).slowdown()
    == Slowdown { level: 1_200_000, shape: :step, first_build: "b7", last_build: "b7" }
  expect anchored([1010, 1020, 1030, 1040, 1050]).slowdown()
    == Slowdown { level: 1_040_000, shape: :drift, first_build: "b6", last_build: "b10" }
}

test "a large step isn't blamed for the slowdowns that came after it" {
  expect anchored(List.filled(7, 1500) + List.filled(8, 1800)).slowdown()
    == Slowdown { level: 1_800_000, shape: :drift, first_build: "b6", last_build: "b13" }
  expect anchored(List.filled_by(16, at => 1300 + 10 * at)).slowdown()
    == Slowdown { level: 1_430_000, shape: :drift, first_build: "b6", last_build: "b21" }
}

test "a step that was mostly fixed isn't blamed for the next one" {
  expect anchored(List.filled(3, 2000) + List.filled(20, 1030) + List.filled(5, 2000)).slowdown()
    == Slowdown { level: 2_000_000, shape: :drift, first_build: "b6", last_build: "b33" }
}

test "a step among the first five builds is traced back there" {
  var history = Series.new()
  add_builds(edit history, [1000, 1000, 1000] + List.filled(5, 1500))
  expect history.slowdown()?.first_build == "b4"
}

test "accepting a slowdown ends the alarm, and the next one starts from there" {
  var history = anchored([1200, 1200, 1200])
  history.accept("checks bounds")
  expect history.levels() == [1000, 1200] and history.finding() == :steady
  add_builds(edit history, [1200, 1300, 1300, 1300])
  expect history.slowdown()?.first_build == "b10"
}

test "an accepted level that no one timing could move is its own ceiling" {
  var history = anchored([1100, 1200, 1300, 1400, 1500][..each(3..=5)])
  history.accept("checks bounds")
  add_builds(edit history, List.filled(3, history.levels()[1] + 30))
  expect history.finding() == :slower
}

// Each run has two timings within 0.5% of this time, and a cold one that's up to 11 times as slow.
fn add_cold_builds(edit history: Series, edit rng: random.Rng, count: Int, nanoseconds: Int) {
  for _ in 0..count {
    var timings: Run = List.filled_by(3, _ => nanoseconds * (995 + rng.below(11)))
    timings[rng.below(3)] = nanoseconds * (1100 + rng.below(9900))
    add_run(edit history, timings)
  }
}

test "cold timings don't hide a step from any kind of reference" (seed: u16) {
  var rng = random.new(seed), history = Series.new()
  match each("first", "improved", "accepted") {
    "first" => add_cold_builds(edit history, edit rng, 10, 1000)
    "improved" => {
      add_cold_builds(edit history, edit rng, 10, 1200)
      add_cold_builds(edit history, edit rng, 6, 1000)
      expect history.references[1].cause is :improved
    }
    else => {
      add_cold_builds(edit history, edit rng, 10, 800)
      add_cold_builds(edit history, edit rng, 3 + rng.below(4), 1000)
      history.accept("checks bounds")
    }
  }

  add_cold_builds(edit history, edit rng, rng.below(4), 1000)
  add_cold_builds(edit history, edit rng, 3, 1100 + rng.below(200))
  expect history.finding() == :slower
}

test "one letter or decimal digit, in any script, makes a reason" {
  expect NewReason.of(each("x", "#7", "é", "ж", "安", "\u{663}", "\u{200b}ok")) is not none
  expect NewReason.of(each("", " ", "?!", "\u{2163}", "\u{1f600}", "\u{115f}\u{ffa0}")) is none
}

test "only a confirmed slowdown can be accepted" {
  var history = if each(true, false) { anchored([1200, 1200]) } else { Series.new() }
  expect history.accept("too soon") fails NoSlowdown {}
}

test "measuring the reference's builds again doesn't raise it" {
  var history = anchored([])
  for number in 1..=5 { history.record("b{number}", List.filled(9, 2_000_000)) }
  expect history.levels() == [1000]
}

// The tests below try many seeded histories, since the rules can only be right most of the time.

// Returns how many builds it takes to raise an alarm, or none if 100 don't.
fn first_alarm(next_run: fn(Int) -> Run) -> Int? {
  var history = Series.new()
  for number in 1..=100 {
    add_run(edit history, next_run(number))
    if history.finding() == :slower { return number }
  }

  none
}

fn first_alarms(deviation: F64, time: fn(Int) -> F64) -> List<Int> {
  var rng = random.new(7), alarms = List<Int>()
  for _ in 0..100 {
    if first_alarm(number => noisy_run(edit rng, time(number), deviation)) is some(number) {
      alarms.push(number)
    }
  }

  alarms
}

test "noise alone seldom raises an alarm in 100 builds" {
  set_time_limit(120s)
  expect first_alarms(each(0.005, 0.02, 0.1), _ => 1000.0).size <= 3
}

test "noise alone seldom names a slowdown, or leaves a doubt" {
  set_time_limit(120s)
  deviation = each(0.005, 0.02, 0.1)
  var rng = random.new(7), named = 0, doubts = 0
  for _ in 0..100 {
    var history = Series.new(), is_named = false
    for _ in 0..100 {
      add_run(edit history, noisy_run(edit rng, 1000.0, deviation))
      finding = history.finding() else continue
      if finding.is_slowdown() { is_named = true }
      if not finding.is_calm() { doubts += 1 }
    }

    if is_named { named += 1 }
  }

  expect named <= 3 and doubts <= 200
}

test "timings that vary only within a run seldom name a slowdown" {
  set_time_limit(120s)
  timings = each(3, 5, 10)
  var rng = random.new(7), named = 0
  for _ in 0..100 {
    var history = Series.new(), is_named = false
    for _ in 0..100 {
      add_run(edit history, List.filled_by(timings, _ => {
        (1e9 * (0.05 * rng.normal()).exp()).to_int() else panic("it fits")
      }))

      if history.slowdown() is not none { is_named = true }
    }

    if is_named { named += 1 }
  }

  expect named <= 3
}

test "a coarse timer seldom raises an alarm" {
  var rng = random.new(7), alarms = 0
  for _ in 0..100 {
    alarm = first_alarm(_ => List.filled_by(5, _ => if rng.chance(0.4) { 1100 } else { 1000 }))
    if alarm is not none { alarms += 1 }
  }

  expect alarms <= 3
}

test "a coarse timer keeps its allowance after 40 builds, even with cold timings" (seed: u16) {
  set_time_limit(120s)
  var rng = random.new(seed), history = Series.new()
  for number in 1..=60 {
    median = if number <= 50 { 1000 } else { 1100 }
    add_run(edit history, [1000, median, 1100 + 100 * rng.below(30)])
    expect history.finding() is none | some(:steady)
  }
}

test "a step of 10% in 1% of noise is confirmed at its third build" {
  alarms = first_alarms(0.01, number => if number > 20 { 1100.0 } else { 1000.0 })
  expect alarms.size == 100 and alarms.count(number => number == 23) >= 95
}

test "a creep of 1% a build in 2% of noise is caught within 20 builds" {
  alarms = first_alarms(0.02, number => 1000.0 * F64(1.01).powi(max(number - 20, 0)))
  expect alarms.count(number => 20 < number <= 40) >= 97
}

test "a creep of 0.1% a build in 1% of noise is caught within 70 builds" {
  alarms = first_alarms(0.01, number => 1000.0 * F64(1.001).powi(max(number - 20, 0)))
  expect alarms.count(number => 20 < number <= 90) >= 97
}

// A build is up to 3% off this time, and each of its three timings up to 3% off the build.
fn bounded_run(edit rng: random.Rng, nanoseconds: Int) -> Run {
  level = nanoseconds * (970 + rng.below(61))
  List.filled_by(3, _ => level * (970 + rng.below(61)) / 1000)
}

// With few builds the noise's ceiling is wide, so an early step may only be "slower?" at first.
test "a lasting step of 20% or more keeps its alarm, however early it came" {
  set_time_limit(120s)
  start = each(6, 8, 12, 21)
  var rng = random.new(start)
  for _ in 0..100 {
    slow = 1200 + rng.below(100)
    var history = Series.new()
    for number in 1..=60 {
      add_run(edit history, bounded_run(edit rng, if number < start { 1000 } else { slow }))
      if number > 30 { expect history.finding() == :slower }
    }
  }
}

test "a slowdown that's erratic isn't learned as noise" {
  var history = anchored([]), rng = random.new(7)
  for _ in 0..100 { add_builds(edit history, [1100 + rng.below(2000)]) }
  expect history.finding() == :slower
}

test "an erratic slowdown isn't learned as noise when the timings vary too" {
  var rng = random.new(7), alarms = 0
  for _ in 0..20 {
    history = recorded(List.filled_by(80, at => {
      noisy_run(edit rng, if at < 20 { 1000.0 } else { 1100.0 + 2000.0 * rng.float() }, 0.01)
    }))

    if history.finding() == :slower { alarms += 1 }
  }

  expect alarms == 20
}

test "a stray timing can't turn calm into an alarm, even right at the limits" (
  steps: List<u8>,
  stray: Timing,
  position: u8,
  is_rerun: Bool,
) {
  set_time_limit(120s)
  var history = anchored(steps.map(step => 1015 + Int(step % 4) * 4))
  build: Name = if is_rerun { "b{history.builds.size}" } else { "next" }
  var timings: Run = [1_000_000, 1_020_000, 1_500_000], disturbed = copy history
  history.record(build, timings)
  timings[position % 3] = stray
  disturbed.record(build, timings)
  if history.finding() is some(finding) and finding.is_calm() {
    expect disturbed.finding() != :slower
  }
}

// Sixteen builds whose time changes once, by about as much as it takes to be noticed.
fn borderline_runs(edit rng: random.Rng) -> List<Run> {
  (tick, timings) = ([1, 1, 10, 50][rng.below(4)], 3 + rng.below(2))
  (start, change) = (3 + rng.below(8), F64(rng.below(241) - 120))
  List.filled_by(16, at => {
    level = 1000.0 + 10.0 * rng.normal() + if at < start { 0.0 } else { change }
    List.filled_by(timings, _ => {
      tick * (((level + 20.0 * rng.normal()) / F64(tick)).round().to_int() else panic("it fits"))
    })
  })
}

// Records both lists of runs side by side, for as long as their references are set together.
fn expect_stray_decides_nothing(runs: [Run], disturbed_runs: [Run], is_accepting: Bool) {
  var clean = Series.new(), disturbed = Series.new()
  for at, timings in runs {
    was = disturbed.yardstick()
    add_run(edit clean, timings)
    add_run(edit disturbed, disturbed_runs[at])

    // An improvement needs five builds that are fast without the stray.
    if was is some(before) and disturbed.yardstick()?.reference != before.reference {
      limit = 1.0 + max(0.02, 2.0 * noise.as_fraction(clean.noise))
      recent = runs[..at + 1].last_items(6)
      expect recent.count(each => F64(run.median(each)) * limit < F64(before.reference)) >= 5
    }

    if clean.references.size != disturbed.references.size { return }
    if clean.finding() is some(finding) and finding.is_calm() {
      expect disturbed.finding() != :slower
    }

    if is_accepting and clean.slowdown() is not none and disturbed.slowdown() is not none {
      clean.accept("why not")
      disturbed.accept("why not")
      expect clean.yardstick() is some(usual)
        and disturbed.yardsticks() is some(yardsticks)
        and usual.reference <= yardsticks.lenient.reference
    }
  }
}

test "a stray timing in any build neither raises an alarm nor tightens the reference" (seed: u16) {
  set_time_limit(120s)
  var rng = random.new(seed)
  runs = borderline_runs(edit rng)
  for at, timings in runs {
    var others = copy runs
    others[at][rng.below(timings.size)] = [1, 10_003][rng.below(2)]
    for is_accepting in [false, true] {
      expect_stray_decides_nothing(runs, others, is_accepting)
      expect_stray_decides_nothing(others, runs, is_accepting)
    }
  }
}

fn Series.base_among(self, names: [Name]) -> Base? { @base(Set.of(names)) }

test "the base is the first named build that has timings, or the latest if none is named" {
  history = anchored([1010, 990])
  expect history.base_among([])?.name == "b7"
  expect history.base_among(["gone", "b2", "b6"])?.name == "b2"
  expect history.base_among(["b6", "b2", "b6"])?.name == "b6"
  expect history.base_among(["gone", "b8"]) is none
}

test "a base has the reference that was in force once it was recorded, or else the first" {
  var history = anchored(List.filled(6, 800) + List.filled(3, 900))
  history.accept("checks bounds")
  add_builds(edit history, [900])
  references = history.builds.map(build => {
    history.base_among([build.name])?.yardsticks.usual.reference else 0
  })

  expect references == List.filled(9, 1_000_000) + List.filled(4, 800_000) + List.filled(2, 900_000)
}

test "an old base has its reruns, and today's noise" {
  var history =
    recorded(List.filled(5, exactly(1000)) + List.filled(9, [900_001, 1_000_000, 1_100_000]))
  history.record("b2", [1_100_000, 1_200_000, 1_300_000, 1_400_000])
  base = history.base_among(["b2"]) else panic("it was recorded")
  expect (base.median, base.highest_median) == (1_100_000, 1_200_000)
  expect history.noise > 0 and base.yardsticks == history.yardsticks()
}

test "a replaced build keeps its place, and has just the new run" {
  var history = anchored([1500, 1010])
  history.record("b6", exactly(1600))
  history.replace("b6", exactly(each(990, 1500, 1600)))
  expect history.builds.map(build => build.timings().size) == List.filled(7, 3)
  history.replace("b6", exactly(990))
  expect history == anchored([990, 1010])
}

test "replacing a build that's new records it as usual" {
  var history = recorded(early_runs[..each(0..early_runs.size)]), usual = copy history
  history.replace("next", [1000, 1050, 1100])
  usual.record("next", [1000, 1050, 1100])
  expect history == usual
}

const early_runs: List<Run> = List.filled_by(8, at => [900 + 7 * at, 1000 + at * at, 1101])

test "after a replacement, the noise isn't relearned until the next new build" {
  var history = recorded(early_runs[..each(5, 8)])
  before = (history.noise, history.noise_ceiling)
  for number in 1..=history.builds.size { history.replace("b{number}", exactly(1)) }
  expect (history.noise, history.noise_ceiling) == before and history.noise > 0
  add_builds(edit history, [1])
  expect (history.noise, history.noise_ceiling) == (0, 0)
}

// Builds that took these times, and were each recorded once.
fn measured(times: [Int]) -> Series { recorded(times.map(exactly)) }

test "a reference follows a correction of any of its five builds, and of no other" {
  var history = anchored([800, 800, 800, 800, 800, 800])
  for number in [6, 10] { history.record("b{number}", List.filled(5, 700_000)) }
  number = each(5, 7, 8, 9, 11)
  history.replace("b{number}", exactly(750))
  expect history.levels() == [1000, if 6 <= number <= 10 { 750 } else { 800 }]
}

test "a reference that's no longer in force isn't corrected" {
  var history = anchored([800, 800, 800, 800, 800])
  before = copy history.references
  for number in 1..=5 { history.replace("b{number}", exactly(900)) }
  expect history.references == before
}

test "a correction that would be slower leaves the reference, until that's accepted" {
  var history = anchored(List.filled(each(0, 5), 800) + [1200, 1200, 1200])
  before = copy history.references
  seen = before[before.size - 1].builds_seen
  for number in seen - 4..=seen { history.replace("b{number}", exactly(1200)) }
  expect history.references == before and history.finding() == :slower

  history.accept("the first timings had the wrong flags")
  expect history.levels().last() == 1200
}

test "a correction lowers the reference as far as one timing allows, and its ceiling as two do" {
  var history = measured([1100, 1100, 1100, 1000, 1000, 1100, 1100, 1100])
  history.replace("b1", [1_000_000, 1_000_000, 1_100_000])
  expect history.levels() == [1100] and history.finding() == :steady
  history.replace("b1", exactly(1000))
  expect history.levels() == [1000] and history.finding() == :likely_slower
  history.replace("b2", exactly(1000))
  expect history.levels() == [1000] and history.finding() == :slower

  // Neither rises again.
  history.replace("b2", [1, 1_100_000, 9_000_000])
  expect history.levels() == [1000] and history.finding() == :slower
}

test "a correction lowers a ceiling, even if the reference is lower already" {
  var history = recorded([[1, 1_000_000, 1_300_000]] + [1000, 1000, 1300, 1300].map(exactly))
  expect (history.levels(), history.references[0].ceiling) == ([1000], 1_300_000)
  for build in ["b4", "b5", "b1"] { history.replace(build, exactly(1100)) }
  expect (history.levels(), history.references[0].ceiling) == ([1000], 1_100_000)
}

// A slow model of replacing a build, from the tickets' words.
data Model { builds: List<Build>, references: List<Reference> }

fn middle(times: [Int]) -> Int { times.sorted()[(times.size - 1) / 2] }

fn level_of(runs: [Run]) -> Int { middle(runs.map(timings => middle(timings))) }

// These runs, for each way to make one timing as slow as can be.
fn with_each_stray(runs: [Run]) -> List<List<Run>> {
  var ways = List<List<Run>>()
  for at, timings in runs {
    for position in 0..timings.size {
      var changed = copy runs
      changed[at][position] = 1_000_000_000
      ways.push(changed)
    }
  }

  ways
}

// The highest that this many changed timings could take the median of these runs.
fn highest_with(strays: Int, runs: [Run]) -> Int {
  if strays == 0 { return level_of(runs) }

  levels = with_each_stray(runs).map(changed => highest_with(strays - 1, changed))
  levels.max() else panic("it has some")
}

fn Model.five_before(self, seen: Size) -> List<Run> {
  @builds[seen - 5..seen].map(build => build.timings())
}

fn are_all_fast(runs: [Run], level: Int, deviation: Int) -> Bool {
  runs.all(
    timings => 1_000_000 * level > (1_000_000 + max(20_000, 2 * deviation)) * middle(timings)
  )
}

fn Model.replace(edit self, build_name: Name, timings: Run, deviation: Int) {
  for edit build in @builds {
    if build.name == build_name { (build.first_run, build.reruns) = (timings, []) }
  }

  was = @references.pop() else return
  basis = @builds[was.builds_seen - 5..was.builds_seen].map(build => build.name)
  var now = copy was
  if was.cause is :first | :improved and basis.has(build_name) {
    runs = @five_before(was.builds_seen)
    now.level = min(was.level, highest_with(1, runs))
    now.ceiling = min(was.ceiling else was.level, highest_with(2, runs))
  }

  @references.push(now)

  later = @builds[now.builds_seen..].map(build => build.timings())
  has_five = later.size >= 5
    and with_each_stray(later.last_items(5)).all(runs => are_all_fast(runs, now.level, deviation))
  has_six = later.size >= 6 and are_all_fast(later.last_items(6), now.level, deviation)
  if has_five or has_six {
    runs = @five_before(@builds.size)
    (level, ceiling) = (level_of(runs), highest_with(1, runs))
    @references.push(Reference { level, builds_seen: @builds.size, cause: :improved, ceiling })
  }
}

// Mostly near this time, and otherwise a fifth off, as on a busy machine or with the wrong flags.
fn drawn_run(edit rng: random.Rng, nanoseconds: Int) -> Run {
  level = nanoseconds * [10, 10, 10, 10, 8, 12][rng.below(6)]
  List.filled_by(3 + rng.below(2), _ => {
    if rng.chance(0.1) { [1, 5_000_000][rng.below(2)] } else { level * (99 + rng.below(3)) + 1 }
  })
}

test "replacing agrees with a slow model, and doing it twice is doing it once" (seed: u16) {
  set_time_limit(120s)
  var rng = random.new(seed), history = Series.new(), time = 1000
  for _ in 0..30 {
    if rng.chance(0.15) { time = 400 + 200 * rng.below(6) }
    add_run(edit history, drawn_run(edit rng, time))
    if rng.chance(0.3) {
      history.accept("why not") catch _ {}
    }

    recent = history.builds.last_items(12).map(build => build.name)
    if rng.chance(0.3) {
      history.record(recent[rng.below(recent.size)], drawn_run(edit rng, time))
    }

    (build_name, timings) = (recent[rng.below(recent.size)], drawn_run(edit rng, time))
    (estimate, ceiling) = (history.noise, history.noise_ceiling)
    var model = Model { builds: history.builds, references: history.references }
    model.replace(build_name, timings, max(estimate, ceiling))
    for _ in 0..2 {
      history.replace(build_name, timings)
      expect Model { builds: history.builds, references: history.references } == model
      expect (history.noise, history.noise_ceiling) == (estimate, ceiling)
    }
  }
}

// These timings are in microseconds, and each is moved by up to `jitter` millionths of itself.
fn add_jittered(edit history: Series, edit rng: random.Rng, jitter: Int, timings: [Int; 3]) {
  add_run(
    edit history,
    timings.map(time => time * (1_000_000 - jitter + rng.below(2 * jitter + 1))),
  )
}

test "a reverted slowdown is reported when it lands again" (seed: u16) {
  set_time_limit(120s)
  jitter = each(0, 5000)
  (good, slow) = ([99_000, 100_000, 101_000], [110_000, 151_000, 200_000])
  var rng = random.new(seed), history = Series.new()
  for number in 1..=140 {
    is_slow = 10 < number <= 35 or number > 40
    add_jittered(edit history, edit rng, jitter, if is_slow { slow } else { good })
    if number >= 40 { expect history.noise < 10_000 }
    if number >= 44 {
      expect history.finding() == :slower
      expect history.slowdown()
        is some(Slowdown { shape: some(:step), first_build: some("b41"), .. })
    }
  }
}

test "a creep is reported though its timings spread out as it goes" (seed: u16) {
  set_time_limit(120s)
  jitter = each(0, 5000)
  var rng = random.new(seed), history = Series.new()
  for number in 1..=210 {
    k = max(number - 10, 0)
    add_jittered(edit history, edit rng, jitter, [98_000, 100_000 + 500 * k, 102_000 + 1000 * k])
    if number >= 40 { expect history.noise < 10_000 }
    if number >= 60 { expect history.finding() == :slower }
  }

  slowdown = history.slowdown() else panic("it's slower")
  expect slowdown.shape == :drift and slowdown.last_build == "b210"

  // Jitter blurs where it began, but the range has every build that's 2% slower.
  if jitter == 0 { expect slowdown.first_build == "b11" }
  expect history.builds[..14].any(build => build.name == slowdown.first_build)
}

// A run of three, five or seven timings with this median. The others are evenly spaced, down to
// `below` thousandths of it and up to `above`.
fn spread_run(median: Int, side: Int, below: Int, above: Int) -> Run {
  List.filled_by(2 * side + 1, at => {
    median + median * (at - side) * (if at < side { below } else { above }) / (1000 * side) + at
  })
}

// Each stretch of builds is good or slow, and flat or creeping, and has a spread of its own.
test "from b40, a lasting slowdown in smooth medians is reported, however timings spread" (
  seed: u16,
) {
  set_time_limit(120s)
  var rng = random.new(seed), history = Series.new(), level = 1_000_000_000
  side = 1 + rng.below(3)
  while history.builds.size < 80 {
    (below, above, creep) = (rng.below(900), rng.below(3000), rng.below(2) * rng.below(6))
    for _ in 0..5 + rng.below(25) {
      level += level * creep / 1000
      median = level + level * (rng.below(10_001) - 5000) / 1_000_000
      add_run(edit history, spread_run(median, side, below, above))
      reference = (history.yardstick() else continue).reference
      if history.builds.size >= 40
          and history.builds.last_items(3).all(build => 100 * build.median() > 105 * reference) {
        expect history.slowdown() is not none
      }
    }

    if rng.chance(0.6) {
      level = 1_000_000_000 + rng.below(2) * rng.below(1_000_000_000)
    }
  }
}

test "a reverted slowdown with round timings is reported when it lands again" {
  (good, slow) = (List.filled<Run>(5, [99, 100, 101]), List.filled<Run>(25, [100, 150, 200]))
  expect recorded(good + good + slow + good + slow[..4]).finding() == :slower
}

test "a slowdown is reported though each cold timing is just twice the others" {
  history = recorded(
    List.filled<Run>(each(10, 40), [20, 10, 10]) + List.filled<Run>(each(30, 100), [38, 19, 19])
  )
  expect history.finding() == :slower
}

// Every timing is a multiple of half the median, as if the timer were that coarse.
fn round_run(edit rng: random.Rng, median: Int) -> Run {
  [median / 2 * (1 + rng.below(2)), median, median / 2 * (3 + rng.below(6))]
}

// The two levels have no large factor in common, so no coarse timer could give both.
test "from b40, round timings don't hide a slowdown that the timer can show" (seed: u16) {
  set_time_limit(120s)
  var rng = random.new(seed), history = Series.new()
  (good, slow) = (2 * 1009, 2 * (1100 + rng.below(900)))
  for _ in 0..5 + rng.below(40) { add_run(edit history, round_run(edit rng, good)) }
  for _ in 0..rng.below(30) { add_run(edit history, round_run(edit rng, slow)) }
  for _ in 0..5 + rng.below(10) { add_run(edit history, round_run(edit rng, good)) }
  for count in 1..=60 {
    add_run(edit history, round_run(edit rng, slow))
    if history.builds.size >= 44 and count >= 6 { expect history.slowdown() is not none }
  }
}

// All five of a reference's builds are measured again, and turn out to be as slow as those since.
test "a build is only blamed if the benchmark is slower than its reference's builds" (seed: u16) {
  var rng = random.new(seed)
  var history = match each("first", "improved", "accepted") {
    "first" => anchored([])
    "improved" => anchored(List.filled(5, 500))
    else => {
      var slower = anchored(List.filled(3 + rng.below(3), 1200))
      slower.accept("checks bounds")
      slower
    }
  }

  (level, is_replaced) = (1300 + rng.below(1000), rng.chance(0.5))
  for build in copy history.builds.last_items(5) {
    timings: Run = List.filled(4, level * (995 + rng.below(11)))
    if is_replaced {
      history.replace(build.name, timings)
    } else {
      history.record(build.name, timings)
    }
  }

  for _ in 0..3 + rng.below(5) {
    add_run(edit history, List.filled(3, level * (995 + rng.below(11))))
  }

  history.accept("measured again")
  expect not report.reference_change(history, history.references.size - 1).contains("build")
}

// The reference of 1000 has its five builds replaced with these, and three more come at `level`.
fn blamed_after_replacing(times: [Int; 5], level: Int) -> Name? {
  var history = anchored(List.filled(3, level))
  for at, time in times { history.replace("b{at + 1}", exactly(time)) }
  (history.slowdown() else panic("it's slower")).first_build
}

test "a build is still named if one of the five isn't slow, or the level is slow against them" {
  expect blamed_after_replacing([1021, 1500, 1500, 1500, 1500], 1500) is none
  expect blamed_after_replacing([1020, 1500, 1500, 1500, 1500], 1500) == "b1"
  expect blamed_after_replacing([1500; 5], each(1100, 1530)) is none
  expect blamed_after_replacing([1500; 5], 1531) == "b1"
}
