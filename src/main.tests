// These tests run the real main on a simulated machine.
import file_details
import system { Disk, Fs }
import unix { FileControl, FileInfo }
import server/scenarios {
  CommandResult, check_all_or_nothing, check_concurrent, main_host, read_file, run_command,
  write_file,
}
import ./commands/histories {
  Timings, accepted, first, flat, improved, saved_series, without_ceilings, write_history,
}

fn with_tool(scene: fn()) {
  scenarios.run(main, autostart: false, files: [("timings", "sort 9ms 10ms 11ms\n")], scene)
}

// Records builds of `sort` that took these milliseconds, and returns the last one's result.
fn record_builds(first_number: Int, times: [Int], machine: Str = "ci") -> CommandResult {
  var last = CommandResult {}
  for at, time in times {
    last = run_command(
      "record -m {machine} -b b{first_number + at}",
      input: "sort {time}ms {time}ms {time}ms",
    )
  }

  last
}

fn refusal(message: Str) -> CommandResult {
  CommandResult { exit_code: 2, stderr: "creepwatch: {message}\n" }
}

fn saved(machine: Str = "ci") -> Text? { read_file(".creepwatch/{machine}.json") }

const anchor = [100, 100, 100, 100, 100]

fn expect_ending(result: CommandResult, exit_code: Int, last_line: Str) {
  expect (result.exit_code, result.stderr) == (exit_code, "")
  expect result.stdout.lines().last() == last_line
}

test "a benchmark is learned, and then judged" with scenarios {
  with_tool(() => {
    expect_ending(
      record_builds(1, [100, 100, 100, 100]),
      0,
      "sort       b4     100.0ms          -       -      -  learning (4 of 5)",
    )
    expect_ending(
      record_builds(5, [100, 101]),
      0,
      "sort       b6     101.0ms    100.0ms   +1.0%   0.0%  steady",
    )
  })
}

test "a creep raises an alarm that names its builds" with scenarios {
  with_tool(() => {
    stdout = """
      machine ci
      benchmark  build   median  reference  change  noise  verdict
      sort       b10    105.0ms    100.0ms   +5.0%   0.0%  SLOWER

      sort: 100.0ms -> 104.0ms (+4.0%), a drift over builds b6 to b10. Fix it, or accept it.

      """
    expect record_builds(1, anchor + [101, 102, 103, 104, 105])
      == CommandResult { exit_code: 1, stdout }
  })
}

test "a step is doubted, confirmed and fixed" with scenarios {
  with_tool(() => {
    doubt = "sort: may be slower."
    expect_ending(
      record_builds(1, anchor + [120]),
      3,
      "{doubt} Measure b6 again, or the next build.",
    )
    expect_ending(record_builds(6, [121]), 3, "{doubt} Measure the next build.")
    expect_ending(
      record_builds(7, [120, 120]),
      1,
      "sort: 100.0ms -> 120.0ms (+20.0%), a step at build b6. Fix it, or accept it.",
    )
    expect_ending(
      record_builds(9, [100]),
      3,
      "sort: was slower, and may be fixed. Measure the next build.",
    )
    expect record_builds(10, [100, 100]).exit_code == 0
  })
}

test "a slowdown that one timing could change is named, and can be accepted" with scenarios {
  with_tool(() => {
    _ = record_builds(1, [100, 100])
    _ = run_command("record -m ci -b b3", input: "sort 1ms 100ms 110ms")
    stdout = """
      machine ci
      benchmark  build   median  reference  change  noise  verdict
      sort       b8     110.0ms    100.0ms  +10.0%   0.0%  slower?

      sort: 100.0ms -> 110.0ms (+10.0%), a step at build b4. One timing could change that. Measure the next build, or accept it.

      """
    expect record_builds(4, List.filled(5, 110)) == CommandResult { exit_code: 3, stdout }
    expect run_command("accept sort -m ci -r why").exit_code == 0
    expect run_command("check").stdout.ends_with("steady\n")
  })
}

test "the help says which slowdowns can be accepted" with scenarios {
  with_tool(() => {
    expect run_command(each("--help", "accept --help")).stdout
      .contains(`marked SLOWER or "slower?"`)
  })
}

test "an improvement is announced once" with scenarios {
  with_tool(() => {
    expect record_builds(1, anchor + [80, 80, 80, 80]).stdout.ends_with("faster?\n")
    expect_ending(
      record_builds(10, [80]),
      0,
      "sort: reference lowered, 100.0ms -> 80.00ms (-20.0%), confirmed by builds b6 to b10",
    )
    expect record_builds(11, [80]).stdout.ends_with("steady\n")
  })
}

test "record reports just the benchmarks that it was given" with scenarios {
  with_tool(() => {
    _ = record_builds(1, anchor + [120, 120, 120])
    result = run_command("record -m ci -b b9", input: "scan 1s 1s 1s")
    expect result.exit_code == 0 and not result.stdout.contains("sort")
  })
}

test "check judges each machine by its own history, and exits with the worst" with scenarios {
  with_tool(() => {
    slow = record_builds(1, anchor + [120, 120, 120], machine: "a")
    unsure = record_builds(1, anchor + [120], machine: "b")
    fine = record_builds(1, [120, 120, 120, 120, 120, 120], machine: "c")
    expect (slow.exit_code, unsure.exit_code, fine.exit_code) == (1, 3, 0)
    expect run_command("check -m b") == unsure
    expect run_command("check sort -m c") == fine
    expect run_command("check")
      == CommandResult { exit_code: 1, stdout: "{slow.stdout}\n{unsure.stdout}\n{fine.stdout}" }
  })
}

// The exit code that README.md's table gives for the worst verdict that was printed.
fn documented_exit_code(stdout: Str) -> Int {
  rows = stdout.lines().map(line => line.words().list()).filter(words => words.first() == "sort")
  verdicts = rows.map(words => words[6])
  expect not verdicts.is_empty()
  if verdicts.has("SLOWER") { return 1 }
  if verdicts.has("unsure") or verdicts.has("slower?") { return 3 }
  expect verdicts.all(verdict => verdict is "learning" | "steady" | "faster?")
  0
}

table Pace    | timings: Str {
  usual       | "100ms 100ms 100ms"
  fast        | "80ms 80ms 80ms"
  slow        | "120ms 120ms 120ms"
  barely_slow | "100ms 120.001ms 130ms"
}

// Each stretch is a few builds at one pace, so that slowdowns come and go.
data Stretch { machine: Few, pace: Pace, builds: u8 }

test "the printed verdicts agree with the exit code" (stretches: [Stretch; 5]) with scenarios {
  set_time_limit(120s)
  with_tool(() => {
    _ = record_builds(1, anchor[..4], machine: "m0")
    _ = record_builds(1, anchor, machine: "m1")
    for at, stretch in stretches {
      for build in 0..=stretch.builds % 4 {
        input = "sort {stretch.pace.timings}"
        recorded = run_command("record -m m{stretch.machine} -b s{at}.{build}", input)
        checked = run_command("check")
        expect recorded.exit_code == documented_exit_code(recorded.stdout)
        expect checked.exit_code == documented_exit_code(checked.stdout)
      }
    }
  })
}

test "check can be limited to some benchmarks" with scenarios {
  with_tool(() => {
    _ = record_builds(1, anchor + [120, 120, 120])
    scan = run_command("record -m ci -b b9", input: "scan 1s 1s 1s")
    expect run_command("check scan") == scan
    expect run_command("check").exit_code == 1
  })
}

test "check doesn't pass what was never recorded" with scenarios {
  with_tool(() => {
    expect run_command("check") == refusal("nothing has been recorded in this history folder")
    _ = record_builds(1, [100])
    expect run_command("check -m cj") == refusal("nothing has been recorded for the machine cj")
    expect run_command("check sort srot")
      == refusal("nothing has been recorded for the benchmark srot")
  })
}

test "--data chooses the history folder" with scenarios {
  with_tool(() => {
    recorded = run_command("--data bench/history record timings -m ci -b b1")
    expect run_command("check --data bench/history") == recorded
    expect recorded.exit_code == 0 and saved() is none
  })
}

test "accepting a slowdown raises one machine's reference" with scenarios {
  with_tool(() => {
    for machine in ["ci", "laptop"] { _ = record_builds(1, anchor + [120, 120, 120], machine) }
    expect_ending(
      run_command("accept sort sort -m ci -r 'now\nstable'"),
      0,
      "sort: reference raised, 100.0ms -> 120.0ms (+20.0%), for a step at build b6: now stable",
    )
    expect run_command("check -m ci").exit_code == 0
    expect run_command("check -m laptop").exit_code == 1
  })
}

test "an acceptance needs a reason, and a slowdown in every benchmark named" with scenarios {
  with_tool(() => {
    _ = record_builds(1, anchor + [120, 120, 120])
    _ = run_command("record -m ci -b b8", input: "scan 1s 1s 1s")
    before = saved()
    for arguments in ["sort", "sort -r ''", "sort -r ' \u{a0}'", "-r why"] {
      expect run_command("accept -m ci {arguments}").exit_code == 2
    }

    expect run_command("accept sort scan -m ci -r why")
      == refusal("scan has no confirmed slowdown to accept")
    expect run_command("accept sort srot -m ci -r why")
      == refusal("nothing has been recorded for the benchmark srot")
    expect run_command("accept sort -m cj -r why")
      == refusal("nothing has been recorded for the machine cj")
    expect saved() == before
  })
}

test "a history whose reference got slower without a reason is refused" with scenarios {
  with_tool(() => {
    _ = record_builds(1, anchor + [80, 80, 80, 80, 80])
    text = saved() else panic("it was saved")
    write_file(".creepwatch/ci.json", text.replace(`"level":80`, `"level":180`))
    expect run_command("check").stderr.contains("ci.json can't be read")
  })
}

test "a history that lists a build more than once is refused, and left alone" with scenarios {
  with_tool(() => {
    _ = record_builds(1, anchor + [120, 120, 120])
    text = saved() else panic("it was saved")
    repeated = each("b6", "b1")
    merged = text.replace("b7", repeated).replace("b8", each(repeated, "b8"))
    write_file(".creepwatch/ci.json", merged)
    command =
      each("check", "history sort -m ci", "accept sort -m ci -r why", "record timings -m ci -b b9")
    expect run_command(command)
      == refusal("ci.json lists the build {repeated} of sort more than once")
    expect saved() == merged
  })
}

test "a history that was saved before there were ceilings keeps its alarm" with scenarios {
  with_tool(() => {
    sort = saved_series(flat(5, 1000) + flat(3, 1200), [first(1000)], noise: 10_000)
    write_history([("sort", without_ceilings(sort))])
    expect saved()?.contains("ceiling") == false
    expect run_command("check").exit_code == 1
    expect run_command("record -m ci -b b9", input: "sort 1.2ms 1.2ms 1.2ms").exit_code == 1
  })
}

// About 30% slower from b6 on, in 2% of noise.
const early_step: List<Timings> = [
  [98_300, 98_600, 101_400],
  [106_100, 98_000, 104_400],
  [99_400, 101_100, 99_800],
  [100_300, 103_600, 98_000],
  [94_100, 99_500, 96_000],
  [130_600, 130_700, 136_700],
  [120_200, 124_700, 121_600],
  [131_600, 129_400, 136_200],
  [130_200, 133_100, 133_500],
  [128_400, 134_900, 139_400],
  [128_300, 126_200, 128_600],
  [133_900, 126_400, 129_500],
  [135_400, 131_600, 129_500],
  [131_300, 133_400, 133_000],
  [126_800, 130_100, 130_900],
  [128_900, 127_900, 127_200],
  [126_200, 126_600, 127_000],
  [133_900, 127_900, 126_200],
  [127_900, 133_500, 130_600],
  [128_100, 122_700, 130_700],
  [131_700, 123_200, 126_800],
  [123_700, 131_100, 126_200],
  [135_800, 137_000, 138_800],
  [132_600, 131_700, 137_500],
  [130_300, 121_700, 126_500],
  [126_000, 123_300, 123_200],
  [134_800, 134_700, 134_400],
  [131_000, 123_200, 136_500],
  [127_700, 123_700, 128_600],
  [135_600, 131_300, 134_100],
  [124_500, 118_400, 118_600],
  [124_200, 119_900, 127_900],
  [128_600, 131_700, 130_200],
  [115_100, 120_900, 118_900],
  [126_200, 123_700, 131_700],
  [129_500, 125_400, 120_900],
  [135_100, 129_600, 138_100],
  [132_700, 131_000, 131_200],
  [134_400, 120_200, 133_000],
]

test "a large step has its alarm, though the noise's ceiling was saved high" with scenarios {
  with_tool(() => {
    sort = saved_series(early_step, [first(99_800, ceiling: 100_300)], 21_420, 99_635)
    write_history([("sort", sort)])
    stdout = """
      machine ci
      benchmark  build   median  reference  change  noise  verdict
      sort       b40    123.8ms    99.80ms  +24.0%   2.1%  SLOWER

      sort: 99.80ms -> 131.2ms (+31.5%), a step at build b6. Fix it, or accept it.

      """
    expect run_command("record -m ci -b b40", input: "sort 132.0ms 119.4ms 123.8ms\n")
      == CommandResult { exit_code: 1, stdout }
  })
}

// Five builds at 100ms and five at 120ms, each with a cold timing.
fn write_cold_step() {
  runs = List.filled<Timings>(5, [100_000, 100_100, 150_000])
    + List.filled<Timings>(5, [120_000, 120_100, 180_000])
  write_history([("sort", saved_series(runs, [first(100_100)], 1877, 2682))])
}

test "a reason that nobody can read is refused, and one in any script is taken" with scenarios {
  with_tool(() => {
    write_cold_step()
    before = saved()
    unreadable = each("\u{200b}", "\u{7}", "\u{3164}", "\u{301}", "...", "\u{b2}")
    refused = run_command("accept sort -m ci -r '{unreadable}'")
    expect (refused.exit_code, refused.stdout) == (2, "") and refused.stderr.contains("reason")
    expect saved() == before

    stdout = "sort: reference raised, 100.1ms -> 120.1ms (+20.0%), for a step at build b6: 安定化\n"
    expect run_command("accept sort -m ci -r 安定化") == CommandResult { stdout }
  })
}

test "after an acceptance, a further step raises an alarm despite cold timings" with scenarios {
  with_tool(() => {
    write_cold_step()
    expect run_command("accept sort -m ci -r why").exit_code == 0
    input = "sort 150ms 150.1ms 225ms\n"
    for (build, noise) in [("b11", "0.2%"), ("b12", "0.1%")] {
      doubt = """
        machine ci
        benchmark  build   median  reference  change  noise  verdict
        sort       {build}    150.1ms    120.1ms  +25.0%   {noise}  unsure

        sort: may be slower. Measure {build} again, or the next build.

        """
      expect run_command("record -m ci -b {build}", input)
        == CommandResult { exit_code: 3, stdout: doubt }
    }

    stdout = """
      machine ci
      benchmark  build   median  reference  change  noise  verdict
      sort       b13    150.1ms    120.1ms  +25.0%   0.1%  SLOWER

      sort: 120.1ms -> 150.1ms (+25.0%), a step at build b11. Fix it, or accept it.

      """
    expect run_command("record -m ci -b b13", input) == CommandResult { exit_code: 1, stdout }
  })
}

// Steps to 120ms, which was accepted with a zero-width space as its reason, and then to 150ms.
fn write_unreadable_acceptance() {
  runs = flat(5, 100_000) + flat(3, 120_000) + flat(3, 150_000)
  references = [first(100_000), accepted(120_000, 8, "\u{200b}", step_at: "b6")]
  write_history([("sort", saved_series(runs, references))])
}

test "a history that has a reason that nobody can read still opens" with scenarios {
  with_tool(() => {
    write_unreadable_acceptance()
    expect run_command("check").exit_code == 1
    expect run_command("history sort -m ci").exit_code == 0
    expect run_command("record -m ci -b b12", input: "sort 150ms 150ms 150ms").exit_code == 1
    expect run_command("accept sort -m ci -r why").exit_code == 0
    expect saved()?.contains("\u{200b}") == true
  })
}

// This has a rerun, a reference of each cause, and an alarm against the last of them.
const full_history = """
  \{"name":"ci","benchmarks":\{"sort":\{"builds":[
    \{"name":"b1","first_run":[999,1000,1001]},\{"name":"b2","first_run":[999,1000,1001]},
    \{"name":"b3","first_run":[999,1000,1001]},\{"name":"b4","first_run":[999,1000,1001]},
    \{"name":"b5","first_run":[999,1000,1001]},\{"name":"b6","first_run":[799,800,801]},
    \{"name":"b7","first_run":[799,800,801]},\{"name":"b8","first_run":[799,800,801]},
    \{"name":"b9","first_run":[799,800,801]},\{"name":"b10","first_run":[799,800,801]},
    \{"name":"b11","first_run":[899,900,901]},\{"name":"b12","first_run":[899,900,901]},
    \{"name":"b13","first_run":[899,900,901]},\{"name":"b14","first_run":[989,990,991]},
    \{"name":"b15","first_run":[989,990,991]},
    \{"name":"b16","first_run":[989,990,991],"reruns":[[990,990,991]]}
  ],"references":[
    \{"level":1000,"builds_seen":5,"cause":"first","ceiling":1001},
    \{"level":800,"builds_seen":10,"cause":"improved","ceiling":801},
    \{"level":900,"builds_seen":13,"ceiling":901,"cause":\{"accepted":\{"reason":"safer",
      "slowdown":\{"level":900,"shape":"step","first_build":"b11","last_build":"b11"}}}}
  ],"noise":1000,"noise_ceiling":1200}}}
  """

// A thorough run damages the file, and checks that no command panics.
test "each command reads a history that has every part" with scenarios {
  scenarios.run(main, autostart: false, files: [(".creepwatch/ci.json", full_history)], () => {
    expect_ending(
      run_command("check"),
      1,
      "sort: 0.900ns -> 0.990ns (+10.0%), a step at build b14. Fix it, or accept it.",
    )
    expect_ending(
      run_command("history sort -m ci"),
      0,
      "after b13: reference raised, 0.800ns -> 0.900ns (+12.5%), for a step at build b11: safer",
    )
    expect run_command("compare -m ci --base b12", input: "sort 1ns 1ns 1ns").exit_code == 3
    expect run_command("record -m ci -b b17", input: "sort 1ns 1ns 1ns").exit_code == 1
    expect run_command("record --replace -m ci -b b12", input: "sort 1ns 1ns 1ns").exit_code == 1
    expect run_command("accept sort -m ci -r why").exit_code == 0
  })
}

test "history lists each build once, and each reference with its reason" with scenarios {
  with_tool(() => {
    _ = record_builds(1, anchor + [120, 120, 120])
    _ = run_command("accept sort -m ci -r 'now stable'")
    _ = record_builds(9, [121])
    _ = record_builds(9, [119])
    stdout = """
      build  timings   median  reference  change
      b1           3  100.0ms
      b2           3  100.0ms
      b3           3  100.0ms
      b4           3  100.0ms
      b5           3  100.0ms
      b6           3  120.0ms    100.0ms  +20.0%
      b7           3  120.0ms    100.0ms  +20.0%
      b8           3  120.0ms    100.0ms  +20.0%
      b9           6  119.0ms    120.0ms   -0.8%

      after b5: reference set to 100.0ms by builds b1 to b5
      after b8: reference raised, 100.0ms -> 120.0ms (+20.0%), for a step at build b6: now stable

      """
    expect run_command("history sort -m ci") == CommandResult { stdout }
    expect run_command("history srot -m ci")
      == refusal("nothing has been recorded for the benchmark srot")
  })
}

test "a record that's sent again changes nothing" with scenarios {
  with_tool(() => {
    recorded = run_command("record timings -m ci -b b1")
    before = saved()
    expect recorded.exit_code == 0 and before is not none
    expect run_command("record timings -m ci -b b1")
      == CommandResult { ..recorded, stderr: "creepwatch: ignored 1 repeated run\n" }
    expect saved() == before
  })
}

test "a repeated run is said to be ignored, and gets the same answer" with scenarios {
  with_tool(() => {
    write_unreadable_acceptance()
    stdout = """
      machine ci
      benchmark  build   median  reference  change  noise  verdict
      sort       b12    120.0ms    120.0ms    0.0%   0.0%  unsure

      sort: was slower, and may be fixed. Measure the next build.

      """
    expect record_builds(12, [120]) == CommandResult { exit_code: 3, stdout }
    before = saved()
    expect record_builds(12, [120])
      == CommandResult { exit_code: 3, stdout, stderr: "creepwatch: ignored 1 repeated run\n" }
    expect saved() == before
  })
}

// There are few of each, so that runs often meet. A benchmark may be left out of a record.
type Few = u8 where it < 2
data Sending { machine: Few, build: Few, times: [Few?; 3] }

test "every run is either kept or said to be ignored" (sendings: List<Sending>) with scenarios {
  with_tool(() => {
    var sent = Set<Text>()
    for sending in sendings {
      var input = "", repeats = 0
      for benchmark, time in sending.times {
        some(extra) = time else continue
        line = "n{benchmark} 1ms 2ms {3 + extra}ms\n"
        input.add(line)
        if not sent.add("m{sending.machine} b{sending.build} {line}") { repeats += 1 }
      }

      expect run_command("record -m m{sending.machine} -b b{sending.build}", input).stderr
        == match repeats {
          0 if input.is_empty() => "creepwatch: the input has no timings\n"
          0 => ""
          1 => "creepwatch: ignored 1 repeated run\n"
          else => "creepwatch: ignored {repeats} repeated runs\n"
        }
    }

    histories = (saved("m0") else "") + (saved("m1") else "")
    expect histories.count("[1000000000,") == sent.size
  })
}

test "input with a mistake is refused whole" with scenarios {
  with_tool(() => {
    expect run_command("record -m ci -b b1", input: "sort 1s 1s 1s\nscan 1s 1s")
      == refusal("scan has 2 timings, and needs at least 3")
    expect run_command("record gone -m ci -b b1") == refusal("\"gone\": no such file or folder")
    expect run_command("record timings -m ../ci -b b1").exit_code == 2
    expect saved() is none
  })
}

test "one machine's timings don't touch another's history" with scenarios {
  with_tool(() => {
    _ = record_builds(1, [100, 100])
    before = saved()
    _ = record_builds(1, [900, 900, 900], machine: "laptop")
    expect saved() == before

    write_file(".creepwatch/laptop.json", before else panic("it was saved"))
    expect record_builds(4, [900], machine: "laptop")
      == refusal("laptop.json has the history of another machine, ci")
  })
}

test "a damaged history is reported and left alone" with scenarios {
  with_tool(() => {
    _ = record_builds(1, [100])
    write_file(".creepwatch/ci.json", "\{")
    refused = record_builds(2, [100])
    expect refused.exit_code == 2 and refused.stderr.contains("ci.json can't be read")
    expect saved() == "\{"
  })
}

table Concurrent | arguments: Str {
  next_build     | "record timings -m ci -b b9"
  other_build    | "record timings -m ci -b b10"
  replace        | "record timings --replace -m ci -b b9"
  other_machine  | "record timings -m laptop -b b9"
  check          | "check"
  accept         | "accept sort -m ci -r why"
}

test "two commands at once act as if one ran after the other" with scenarios {
  set_time_limit(120s)
  with_tool(() => {
    _ = record_builds(1, anchor + [120, 120, 120])
    check_concurrent(each(Concurrent.all).arguments, each(Concurrent.all).arguments)
  })
}

test "whatever fails, a record is saved whole or not at all" with scenarios {
  with_tool(() => {
    _ = record_builds(1, [10, 10, 10, 10])
    check_all_or_nothing("record timings -m ci -b b5")
  })
}

test "whatever fails, an acceptance is saved whole or not at all" with scenarios {
  with_tool(() => {
    _ = record_builds(1, anchor + [120, 120, 120])
    check_all_or_nothing("accept sort -m ci -r why")
  })
}

// sort is noisy, parse has an alarm, index has an accepted slowdown, load has improved, hash has no
// b6, and zip is learning.
fn write_mixed_history() {
  sort = [1000, 1011, 992, 1006, 995, 1009, 998, 989, 1003, 1012, 994, 1002, 991, 1005].map(
    time => some([100 * time - 430, 100 * time, 100 * time + 510])
  )
  parse = flat(11, 10_000)
    + [[11_990, 12_000, 12_010], [11_990, 12_000, 12_010], [11_990, 12_000, 15_000]]
  index = [first(50_000), accepted(60_000, 10, "it checks the keys now", step_at: "b7")]
  load = [first(200_000), improved(150_000, 12)]
  write_history([
    ("sort", saved_series(sort, [first(100_000, ceiling: 100_510)], 17_280, 25_482)),
    ("parse", saved_series(parse, [first(10_000)])),
    ("index", saved_series(flat(6, 50_000) + flat(8, 60_000), index)),
    ("load", saved_series(flat(7, 200_000) + flat(7, 150_000), load)),
    ("hash", saved_series(flat(5, 4000) + [none] + flat(8, 4000), [first(4000)])),
    ("zip", saved_series(List.filled<Timings>(12, none) + flat(2, 30_000), [])),
  ])
}

// Runs a scene with that history, and with runs of several changes.
fn with_change(scene: fn()) {
  with_tool(() => {
    write_mixed_history()
    others = "parse 10ms 10ms 10ms\nhash 4.081ms 4.081ms 4.081ms\nindex 61.2ms 61.2ms 61.2ms\n"
    write_file("slow1", "sort 119ms 120ms 121ms\n{others}")
    write_file("slow2", "sort 121ms 122ms 123ms\n{others}")
    write_file("slow3", "{others.lines().reversed().join("\n")}\nsort 117ms 118ms 119ms\n")
    for file in ["old1", "old2", "old3"] {
      write_file(file, "index 57.5ms 57.5ms 57.5ms\nload 200ms 200ms 200ms\nhash 4ms 4ms 4ms\n")
    }

    write_file("stray1", "load 180ms 180ms 180ms\nparse 14ms 14ms 14ms\n")
    write_file("stray2", "load 180ms 180ms 180ms\nparse 14ms 14ms 14ms\n")
    write_file("stray3", "load 150ms 180ms 180ms\nparse 14ms 14ms 14ms\n")
    write_file("five1", "sort 120ms 120ms 120ms\nload 180ms 180ms 180ms\n")
    write_file("five2", "sort 121ms 121ms 121ms\nload 150ms 150ms 150ms\n")
    write_file("five3", "sort 100ms 100ms 100ms\nload 151ms 151ms 151ms\n")
    write_file("five4", "sort 101ms 101ms 101ms\n")
    write_file("five5", "sort 99ms 99ms 99ms\n")
    scene()
  })
}

test "one run of a change is read from standard input" with scenarios {
  with_change(() => {
    input = "zip 45ms 45ms 45ms\nsort 119ms 120ms 121ms\nparse 12ms 12ms 12ms\nadded 7ms 7ms 7ms\n"
    stdout = """
      machine ci
      benchmark  base  runs   median  vs-base  vs-reference  noise  verdict
      added      -        1  7.000ms        -             -      -  learning (0 of 5)
      parse      b14      1  12.00ms     0.0%        +20.0%   0.0%  steady
      sort       b14      1  120.0ms   +19.4%        +20.0%   1.7%  unsure
      zip        -        1  45.00ms        -             -      -  learning (2 of 5)

      parse: was already slower at b14.
      sort: may be slower. Measure another run.

      """
    expect run_command("compare -m ci", input) == CommandResult { exit_code: 3, stdout }
  })
}

test "three slow runs of a change raise an alarm" with scenarios {
  with_change(() => {
    stdout = """
      machine ci
      benchmark  base  runs   median  vs-base  vs-reference  noise  verdict
      hash       b14      3  4.081ms    +2.0%         +2.0%   0.0%  SLOWER
      index      b14      3  61.20ms    +2.0%         +2.0%   0.0%  steady
      parse      b14      3  10.00ms   -16.7%          0.0%   0.0%  faster?
      sort       b14      3  120.0ms   +19.4%        +20.0%   1.7%  SLOWER

      hash: 4.000ms -> 4.081ms (+2.0%), slow in 3 of 3 runs.
      parse: was already slower at b14.
      sort: 100.5ms -> 120.0ms (+19.4%), slow in 3 of 3 runs.

      """
    expect run_command("compare slow1 slow2 slow3 -m ci") == CommandResult { exit_code: 1, stdout }
  })
}

test "each benchmark takes the first base that it has, with that build's reference" with scenarios {
  with_change(() => {
    stdout = """
      machine ci
      benchmark  base  runs   median  vs-base  vs-reference  noise  verdict
      hash       b5       3  4.000ms     0.0%          0.0%   0.0%  steady
      index      b6       3  57.50ms   +15.0%        +15.0%   0.0%  SLOWER
      load       b6       3  200.0ms     0.0%          0.0%   0.0%  steady

      index: 50.00ms -> 57.50ms (+15.0%), slow in 3 of 3 runs.

      """
    expect run_command("compare old1 old2 old3 -m ci --base unmeasured --base b6 --base b5")
      == CommandResult { exit_code: 1, stdout }
  })
}

test "a benchmark that has none of the bases isn't passed" with scenarios {
  with_change(() => {
    input = "index 50ms 50ms 50ms\nload 150ms 150ms 150ms\n"
    stdout = """
      machine ci
      benchmark  base  runs   median  vs-base  vs-reference  noise  verdict
      hash       -        1  4.000ms        -             -      -  no base
      index      b6       2  50.00ms     0.0%          0.0%   0.0%  unsure
      load       b6       2  150.0ms   -25.0%        -25.0%   0.0%  steady

      hash: has none of those builds. Name another base.
      index: may be slower. Measure another run.

      """
    expect run_command("compare old1 - -m ci --base b6", input)
      == CommandResult { exit_code: 3, stdout }
  })
}

test "a stray in a run or in the base keeps a change from an alarm" with scenarios {
  with_change(() => {
    stdout = """
      machine ci
      benchmark  base  runs   median  vs-base  vs-reference  noise  verdict
      load       b14      3  180.0ms   +20.0%        +20.0%   0.0%  slower?
      parse      b14      3  14.00ms   +16.7%        +40.0%   0.0%  slower?

      load: 150.0ms -> 180.0ms (+20.0%), slow in 3 of 3 runs. One timing could change that.
      parse: 12.00ms -> 14.00ms (+16.7%), slow in 3 of 3 runs. One timing could change that.

      """
    expect run_command("compare stray1 stray2 stray3 -m ci")
      == CommandResult { exit_code: 3, stdout }
  })
}

test "five runs settle a doubt" with scenarios {
  with_change(() => {
    stdout = """
      machine ci
      benchmark  base  runs   median  vs-base  vs-reference  noise  verdict
      load       b2       3  151.0ms   -24.5%        -24.5%   0.0%  faster?
      sort       b2       5  101.0ms    -0.1%         +1.0%   1.7%  steady

      """
    expect run_command("compare five1 five2 five3 five4 five5 -m ci --base b2")
      == CommandResult { stdout }
  })
}

test "comparing leaves the history's verdicts as they were" with scenarios {
  with_change(() => {
    expect run_command("compare slow1 slow2 slow3 -m ci").exit_code == 1
    stdout = """
      machine ci
      benchmark  build   median  reference  change  noise  verdict
      sort       b14    100.5ms    100.0ms   +0.5%   1.7%  steady
      parse      b14    12.00ms    10.00ms  +20.0%   0.0%  SLOWER
      index      b14    60.00ms    60.00ms    0.0%   0.0%  steady
      load       b14    150.0ms    150.0ms    0.0%   0.0%  steady
      hash       b14    4.000ms    4.000ms    0.0%   0.0%  steady
      zip        b14    30.00ms          -       -      -  learning (2 of 5)

      parse: 10.00ms -> 12.00ms (+20.0%), a step at build b12. Fix it, or accept it.

      """
    expect run_command("check") == CommandResult { exit_code: 1, stdout }
  })
}

test "compare sorts its rows by code point" with scenarios {
  with_change(() => {
    names = ["Zip", "a10", "a9", "é", "\u{ff5e}", "\u{1f600}"]
    input = names.reversed().map(benchmark => "{benchmark} 1s 1s 1s\n").join("")
    rows = run_command("compare -m ci", input).stdout.lines()[2..].map(line => "{line.cut(' ').0}")
    expect rows == names.map(benchmark => "{benchmark}")
  })
}

test "compare names a file that it refuses, whatever the files' order" with scenarios {
  with_change(() => {
    write_file("bad", "sort 100ms 100 100ms\n")
    write_file("empty", "")
    expect run_command("compare {each("slow1 bad", "bad empty", "empty bad")} -m ci")
      == refusal(`bad: line 1: "100" isn't a timing, such as 12.5ms, from 0.001ns to 106 days`)
    expect run_command("compare slow1 empty -m ci") == refusal("empty: the input has no timings")
    expect run_command("compare slow1 gone -m ci") == refusal(`"gone": no such file or folder`)
    expect run_command(each("compare -m ci", "compare slow1 - -m ci"), input: "sort 1s 1s")
      == refusal("standard input (-): sort has 2 timings, and needs at least 3")
  })
}

test "a file that's written twice is refused" with scenarios {
  with_change(() => {
    expect run_command("compare slow1 slow2 slow1 -m ci")
      == refusal("slow1 is named more than once, but is only one run")
    expect run_command("compare - slow1 - -m ci", input: "sort 1s 1s 1s")
      == refusal("standard input (-) is named more than once, but is only one run")
  })
}

test "bases are refused only if no benchmark of the machine has any" with scenarios {
  with_change(() => {
    expect run_command("compare slow1 -m ci --base b15 --base gone")
      == refusal("nothing has been recorded for any of those builds on this machine")

    // The one benchmark that has this build is still learning, and isn't in the file.
    _ = run_command("record -m ci -b b15", input: "zip 1s 1s 1s")
    expect_ending(
      run_command("compare slow1 -m ci --base b15 --base gone"),
      3,
      "sort: has none of those builds. Name another base.",
    )
  })
}

test "compare needs a sound history of its own machine" with scenarios {
  with_change(() => {
    expect run_command("compare slow1 -m cj")
      == refusal("nothing has been recorded for the machine cj")
    text = saved() else panic("it was saved")
    write_file(".creepwatch/cj.json", text)
    expect run_command("compare slow1 -m cj")
      == refusal("cj.json has the history of another machine, ci")
    write_file(".creepwatch/ci.json", text.replace(`"b8"`, `"b7"`))
    expect run_command("compare slow1 -m ci")
      == refusal("ci.json lists the build b7 of sort more than once")
  })
}

test "compare tries no change to the disk, and works where the history is read-only"
    with scenarios {
  with_change(() => {
    command = "compare slow1 slow2 slow3 {each("-m ci", "-m cj", "-m ci --data elsewhere")}"
    changes = main_host().edit_disk(disk => disk.changes_tried)
    writable = run_command(command)
    expect main_host().edit_disk(disk => disk.changes_tried) == changes

    main_host().edit_disk(disk => with Fs, Disk, FileInfo, FileControl = edit disk {
      file_details.chmod(".creepwatch/ci.json", 0o444)
      file_details.chmod(".creepwatch", 0o555)
    })

    expect run_command(command) == writable
    expect run_command("record slow1 -m ci -b b15").exit_code == 2
  })
}

test "compare sees all of a record or an acceptance that runs beside it, or none" with scenarios {
  with_tool(() => {
    _ = record_builds(1, anchor + [120, 120, 120])
    other = each("record timings -m ci -b b9", "accept sort -m ci -r why")
    check_concurrent("compare timings -m ci", other)
    check_concurrent(other, "compare timings -m ci")
  })
}

fn replace_build(build: Str, input: Str) -> CommandResult {
  run_command("record --replace -m ci -b {build}", input)
}

test "a replacement takes the place of a build's runs, for its own benchmarks" with scenarios {
  with_tool(() => {
    for number in 1..=5 {
      input = "parse 10ms 10ms 10ms\nsort 100ms 100ms 100ms\n"
      _ = run_command("record -m ci -b b{number}", input)
    }

    _ = run_command("record -m ci -b b6", input: "parse 12ms 12ms 12ms\nsort 150ms 150ms 150ms\n")
    _ = record_builds(6, [151])
    stdout = """
      machine ci
      benchmark  build   median  reference  change  noise  verdict
      sort       b6     101.0ms    100.0ms   +1.0%   0.0%  steady
      zip        b6     5.000ms          -       -      -  learning (1 of 5)

      """
    expect replace_build("b6", "sort 101ms 100ms 101ms 102ms\nzip 5ms 5ms 5ms\n")
      == CommandResult { stdout }

    checked = """
      machine ci
      benchmark  build   median  reference  change  noise  verdict
      parse      b6     12.00ms    10.00ms  +20.0%   0.0%  unsure
      sort       b6     101.0ms    100.0ms   +1.0%   0.0%  steady
      zip        b6     5.000ms          -       -      -  learning (1 of 5)

      parse: may be slower. Measure b6 again, or the next build.

      """
    expect run_command("check") == CommandResult { exit_code: 3, stdout: checked }
  })
}

test "a replacing run is never a retry, and one that it threw away is new again" with scenarios {
  with_tool(() => {
    original = record_builds(1, [100])
    once = saved()
    rerun = record_builds(1, [90])
    for _ in 0..2 {
      expect replace_build("b1", "sort 100ms 100ms 100ms") == original
      expect saved() == once
    }

    expect record_builds(1, [90]) == rerun and rerun.stderr == ""
    expect record_builds(1, [100]).stderr == "creepwatch: ignored 1 repeated run\n"
  })
}

test "a replacement can confirm an improvement" with scenarios {
  with_tool(() => {
    runs = flat(5, 100_000) + flat(2, 80_000) + flat(1, 100_000) + flat(2, 80_000)
    write_history([("sort", saved_series(runs, [first(100_000)]))])
    stdout = """
      machine ci
      benchmark  build   median  reference  change  noise  verdict
      sort       b10    80.00ms    80.00ms    0.0%   0.0%  steady

      sort: reference lowered, 100.0ms -> 80.00ms (-20.0%), confirmed by builds b6 to b10

      """
    expect replace_build("b8", "sort 80ms 80ms 80ms\n") == CommandResult { stdout }
  })
}

test "a replacement with a mistake is refused whole" with scenarios {
  with_tool(() => {
    _ = record_builds(1, anchor)
    before = saved()
    expect replace_build("b2", "sort 90ms 90ms 90ms\nparse 1ms 1ms\n")
      == refusal("parse has 2 timings, and needs at least 3")
    expect saved() == before
  })
}

test "a first reference is corrected in place, and the same builds vote on it" with scenarios {
  with_tool(() => {
    runs = flat(3, 110_000) + flat(2, 100_000) + flat(3, 110_000)
    write_history([("sort", saved_series(runs, [first(110_000)]))])
    stdout = """
      machine ci
      benchmark  build   median  reference  change  noise  verdict
      sort       b8     110.0ms    100.0ms  +10.0%   0.0%  slower?

      sort: 100.0ms -> 110.0ms (+10.0%), a step at build b6. One timing could change that. Measure the next build, or accept it.

      """
    expect replace_build("b1", "sort 100ms 100ms 100ms\n") == CommandResult { exit_code: 3, stdout }
    expect replace_build("b2", "sort 90ms 90ms 90ms\nparse 1ms 1ms\n").exit_code == 2

    timeline = """
      build  timings   median  reference  change
      b1           3  100.0ms
      b2           3  110.0ms
      b3           3  110.0ms
      b4           3  100.0ms
      b5           3  100.0ms
      b6           3  110.0ms    100.0ms  +10.0%
      b7           3  110.0ms    100.0ms  +10.0%
      b8           3  110.0ms    100.0ms  +10.0%

      after b5: reference set to 100.0ms by builds b1 to b5

      """
    expect run_command("history sort -m ci") == CommandResult { stdout: timeline }
  })
}

test "a lowered reference is corrected too" with scenarios {
  with_tool(() => {
    runs = flat(5, 100_000) + flat(3, 80_000) + flat(2, 78_000)
    write_history([("sort", saved_series(runs, [first(100_000), improved(80_000, 10)]))])
    stdout = """
      machine ci
      benchmark  build   median  reference  change  noise  verdict
      sort       b10    78.00ms    78.00ms    0.0%   0.0%  steady

      sort: reference lowered, 100.0ms -> 78.00ms (-22.0%), confirmed by builds b6 to b10

      """
    expect replace_build("b7", "sort 78ms 78ms 78ms\n") == CommandResult { stdout }
  })
}

test "an accepted reference isn't corrected" with scenarios {
  with_tool(() => {
    _ = record_builds(1, anchor + [120, 120, 120])
    _ = run_command("accept sort -m ci -r 'stable sort'")
    _ = record_builds(7, [110])
    stdout = """
      machine ci
      benchmark  build   median  reference  change  noise  verdict
      sort       b8     110.0ms    120.0ms   -8.3%   0.0%  faster?

      """
    expect replace_build("b8", "sort 110ms 110ms 110ms\n") == CommandResult { stdout }
  })
}

test "replacing the reference's builds doesn't end an alarm without an acceptance" with scenarios {
  with_tool(() => {
    _ = record_builds(1, anchor + [120, 120, 120])
    for number in 1..=5 {
      replaced = replace_build("b{number}", "sort 120ms 120ms 120ms")
      expect replaced.exit_code == 1 and replaced.stdout.contains("sort: 100.0ms -> 120.0ms")
    }

    expect_ending(
      run_command("history sort -m ci"),
      0,
      "after b5: reference set to 100.0ms by builds b1 to b5",
    )
  })
}

test "whatever fails, a replacement and its correction are saved whole or not at all"
    with scenarios {
  with_tool(() => {
    _ = record_builds(1, [20, 20, 20, 10, 10])
    check_all_or_nothing("record timings --replace -m ci -b b1")
  })
}

test "a reverted slowdown doesn't pass when it's proposed again" with scenarios {
  with_tool(() => {
    slow = List.filled(25, some([110_001, 151_000, 200_000]))
    runs = flat(10, 100_000) + slow + flat(4, 100_000)
    write_history([("sort", saved_series(runs, [first(100_000)]))])
    expect_ending(
      record_builds(40, [100]),
      0,
      "sort       b40    100.0ms    100.0ms    0.0%   0.0%  steady",
    )

    for file in ["run1", "run2", "run3"] { write_file(file, "sort 110.001ms 151ms 200ms\n") }
    stdout = """
      machine ci
      benchmark  base  runs   median  vs-base  vs-reference  noise  verdict
      sort       b40      3  151.0ms   +51.0%        +51.0%   0.0%  SLOWER

      sort: 100.0ms -> 151.0ms (+51.0%), slow in 3 of 3 runs.

      """
    expect run_command("compare run1 run2 run3 -m ci") == CommandResult { exit_code: 1, stdout }
  })
}

fn grown(start: F64, factor: F64, builds: Int) -> Int {
  (start * factor.powi(builds)).round().to_int() else panic("it fits")
}

test "a history that was saved with inflated noise recovers at its next build" with scenarios {
  with_tool(() => {
    runs = List.filled_by(209, at => {
      builds = max(at - 9, 0)
      some([98_001, grown(100_000.0, 1.0035, builds), grown(102_000.0, 1.007, builds)])
    })

    write_history([("sort", saved_series(runs, [first(100_000)], 793_818, 798_128))])
    stdout = """
      machine ci
      benchmark  build   median  reference   change  noise  verdict
      sort       b210   201.1ms    100.0ms  +101.1%   0.0%  SLOWER

      sort: 100.0ms -> 199.7ms (+99.7%), a drift over builds b11 to b210. Fix it, or accept it.

      """
    expect run_command("record -m ci -b b210", input: "sort 98.001ms 201.12931ms 411.617928ms\n")
      == CommandResult { exit_code: 1, stdout }
  })
}

test "a stray timing in a replacing run doesn't tighten the reference" with scenarios {
  with_tool(() => {
    _ = record_builds(1, [110, 110, 110, 100, 100, 110, 110, 110])
    stdout = """
      machine ci
      benchmark  build   median  reference  change  noise  verdict
      sort       b8     110.0ms    110.0ms    0.0%   0.0%  steady

      """
    expect replace_build("b1", "sort 100ms 110ms {each(110, 1)}ms\n") == CommandResult { stdout }
  })
}

test "a correction leaves room for a stray, until more builds are corrected" with scenarios {
  with_tool(() => {
    _ = record_builds(1, [150, 150, 150, 100, 100, 110, 110, 110])
    doubt = """
      machine ci
      benchmark  build   median  reference  change  noise  verdict
      sort       b8     110.0ms    104.0ms   +5.8%   0.0%  slower?

      sort: 104.0ms -> 110.0ms (+5.8%), a step at build b6. One timing could change that. Measure the next build, or accept it.

      """
    expect replace_build("b1", "sort 90ms 95ms 104ms\n")
      == CommandResult { exit_code: 3, stdout: doubt }

    stdout = """
      machine ci
      benchmark  build   median  reference  change  noise  verdict
      sort       b8     110.0ms    100.0ms  +10.0%   0.0%  SLOWER

      sort: 100.0ms -> 110.0ms (+10.0%), a step at build b6. Fix it, or accept it.

      """
    expect replace_build("b2", "sort 100ms 100ms 100ms\n") == CommandResult { exit_code: 1, stdout }
  })
}

test "no build is blamed for a reference that was kept from older timings" with scenarios {
  with_tool(() => {
    _ = record_builds(1, anchor + [50, 50, 50, 50, 50])
    for number in 6..=10 { _ = replace_build("b{number}", "sort 100ms 100ms 100ms") }
    (shift, origin) = ("50.00ms -> 100.0ms (+100.0%)", "a reference kept from older timings")
    remark = "sort: {shift}, {origin}. Fix it, or accept it."
    expect_ending(record_builds(11, [100, 100, 100]), 1, remark)

    raised = "reference raised, {shift}, for {origin}: wrong flags"
    expect run_command("accept sort -m ci -r 'wrong flags'")
      == CommandResult { stdout: "sort: {raised}\n" }
    expect_ending(run_command("history sort -m ci"), 0, "after b13: {raised}")
  })
}

test "a step among a reference's builds is still named, beside a reference that was kept"
    with scenarios {
  with_tool(() => {
    references = [first(100_000), improved(50_000, 10)]
    sort = saved_series(flat(12, 100_000), references)
    scan = saved_series(flat(5, 100_000) + flat(2, 50_000) + flat(5, 100_000), references)
    write_history([("sort", sort), ("scan", scan)])
    stdout = """
      machine ci
      benchmark  build   median  reference   change  noise  verdict
      sort       b13    100.0ms    50.00ms  +100.0%   0.0%  SLOWER
      scan       b13    100.0ms    50.00ms  +100.0%   0.0%  SLOWER

      sort: 50.00ms -> 100.0ms (+100.0%), a reference kept from older timings. Fix it, or accept it.
      scan: 50.00ms -> 100.0ms (+100.0%), a step at build b8. Fix it, or accept it.

      """
    input = "sort 100ms 100ms 100ms\nscan 100ms 100ms 100ms\n"
    expect run_command("record -m ci -b b13", input) == CommandResult { exit_code: 1, stdout }
  })
}

test "a saved acceptance keeps its words when its builds are replaced" with scenarios {
  with_tool(() => {
    _ = record_builds(1, anchor + [120, 120, 120])
    _ = run_command("accept sort -m ci -r why")
    for number in 1..=5 { _ = replace_build("b{number}", "sort 120ms 120ms 120ms") }
    expect_ending(
      run_command("history sort -m ci"),
      0,
      "after b8: reference raised, 100.0ms -> 120.0ms (+20.0%), for a step at build b6: why",
    )
  })
}
