// Tests `record`: its verdicts, then retries, and then mistakes.
import server/scenarios { CommandResult, run_command, write_file }
import ../main { Few, anchor, expect_ending, record_builds, refusal, saved, with_tool }
import ./histories { Timings, first, saved_series, write_history, write_unreadable_acceptance }

test "a benchmark is learned, and then judged" with scenarios {
  with_tool(() => {
    expect_ending(
      record_builds(1, [100, 100, 100, 100]),
      0,
      "sort       b4     100.0ms          -       -      -  learning (4 of 5)",
    )
    expect_ending(
      record_builds(5, [100, 101]),
      0,
      "sort       b6     101.0ms    100.0ms   +1.0%   0.0%  steady",
    )
  })
}

test "a benchmark's lines in a file add up to one run, in any units" with scenarios {
  with_tool(() => {
    write_file("timings", "# a note\nsort 4ms 1000us\n\nsort 0.003s 2000000ns\n")
    stdout = """
      machine ci
      benchmark  build   median  reference  change  noise  verdict
      sort       b1     2.000ms          -       -      -  learning (1 of 5)

      """
    expect run_command("--data bench record timings -m ci -b b1") == CommandResult { stdout }
  })
}

test "a creep raises an alarm that names its builds" with scenarios {
  with_tool(() => {
    stdout = """
      machine ci
      benchmark  build   median  reference  change  noise  verdict
      sort       b10    105.0ms    100.0ms   +5.0%   0.0%  SLOWER

      sort: 100.0ms -> 104.0ms (+4.0%), a drift over builds b6 to b10. Fix it, or accept it.

      """
    expect record_builds(1, anchor + [101, 102, 103, 104, 105])
      == CommandResult { exit_code: 1, stdout }
  })
}

test "a step is doubted, confirmed and fixed" with scenarios {
  with_tool(() => {
    doubt = "sort: may be slower."
    expect_ending(
      record_builds(1, anchor + [120]),
      3,
      "{doubt} Measure b6 again, or the next build.",
    )
    expect_ending(record_builds(6, [121]), 3, "{doubt} Measure the next build.")
    expect_ending(
      record_builds(7, [120, 120]),
      1,
      "sort: 100.0ms -> 120.0ms (+20.0%), a step at build b6. Fix it, or accept it.",
    )
    expect_ending(
      record_builds(9, [100]),
      3,
      "sort: was slower, and may be fixed. Measure the next build.",
    )
    expect record_builds(10, [100, 100]).exit_code == 0
  })
}

test "a slowdown that one timing could change is named, and can be accepted" with scenarios {
  with_tool(() => {
    _ = record_builds(1, [100, 100])
    _ = run_command("record -m ci -b b3", input: "sort 1ms 100ms 110ms")
    stdout = """
      machine ci
      benchmark  build   median  reference  change  noise  verdict
      sort       b8     110.0ms    100.0ms  +10.0%   0.0%  slower?

      sort: 100.0ms -> 110.0ms (+10.0%), a step at build b4. One timing could change that. Measure the next build, or accept it.

      """
    expect record_builds(4, List.filled(5, 110)) == CommandResult { exit_code: 3, stdout }
    expect run_command("accept sort -m ci -r why").exit_code == 0
    expect run_command("check").stdout.ends_with("steady\n")
  })
}

test "an improvement is announced once" with scenarios {
  with_tool(() => {
    expect record_builds(1, anchor + [80, 80, 80, 80]).stdout.ends_with("faster?\n")
    expect_ending(
      record_builds(10, [80]),
      0,
      "sort: reference lowered, 100.0ms -> 80.00ms (-20.0%), confirmed by builds b6 to b10",
    )
    expect record_builds(11, [80]).stdout.ends_with("steady\n")
  })
}

test "record reports just the benchmarks that it was given" with scenarios {
  with_tool(() => {
    _ = record_builds(1, anchor + [120, 120, 120])
    result = run_command("record -m ci -b b9", input: "scan 1s 1s 1s")
    expect result.exit_code == 0 and not result.stdout.contains("sort")
  })
}

// About 30% slower from b6 on, in 2% of noise.
const early_step: List<Timings> = [
  [98_300, 98_600, 101_400],
  [106_100, 98_000, 104_400],
  [99_400, 101_100, 99_800],
  [100_300, 103_600, 98_000],
  [94_100, 99_500, 96_000],
  [130_600, 130_700, 136_700],
  [120_200, 124_700, 121_600],
  [131_600, 129_400, 136_200],
  [130_200, 133_100, 133_500],
  [128_400, 134_900, 139_400],
  [128_300, 126_200, 128_600],
  [133_900, 126_400, 129_500],
  [135_400, 131_600, 129_500],
  [131_300, 133_400, 133_000],
  [126_800, 130_100, 130_900],
  [128_900, 127_900, 127_200],
  [126_200, 126_600, 127_000],
  [133_900, 127_900, 126_200],
  [127_900, 133_500, 130_600],
  [128_100, 122_700, 130_700],
  [131_700, 123_200, 126_800],
  [123_700, 131_100, 126_200],
  [135_800, 137_000, 138_800],
  [132_600, 131_700, 137_500],
  [130_300, 121_700, 126_500],
  [126_000, 123_300, 123_200],
  [134_800, 134_700, 134_400],
  [131_000, 123_200, 136_500],
  [127_700, 123_700, 128_600],
  [135_600, 131_300, 134_100],
  [124_500, 118_400, 118_600],
  [124_200, 119_900, 127_900],
  [128_600, 131_700, 130_200],
  [115_100, 120_900, 118_900],
  [126_200, 123_700, 131_700],
  [129_500, 125_400, 120_900],
  [135_100, 129_600, 138_100],
  [132_700, 131_000, 131_200],
  [134_400, 120_200, 133_000],
]

test "a large step has its alarm, though the noise's ceiling was saved high" with scenarios {
  with_tool(() => {
    sort = saved_series(early_step, [first(99_800, ceiling: 100_300)], 21_420, 99_635)
    write_history([("sort", sort)])
    stdout = """
      machine ci
      benchmark  build   median  reference  change  noise  verdict
      sort       b40    123.8ms    99.80ms  +24.0%   2.1%  SLOWER

      sort: 99.80ms -> 131.2ms (+31.5%), a step at build b6. Fix it, or accept it.

      """
    expect run_command("record -m ci -b b40", input: "sort 132.0ms 119.4ms 123.8ms\n")
      == CommandResult { exit_code: 1, stdout }
  })
}

fn grown(start: F64, factor: F64, builds: Int) -> Int {
  (start * factor.powi(builds)).round().to_int() else panic("it fits")
}

test "a history that was saved with inflated noise recovers at its next build" with scenarios {
  with_tool(() => {
    runs = List.filled_by(209, at => {
      builds = max(at - 9, 0)
      some([98_001, grown(100_000.0, 1.0035, builds), grown(102_000.0, 1.007, builds)])
    })

    write_history([("sort", saved_series(runs, [first(100_000)], 793_818, 798_128))])
    stdout = """
      machine ci
      benchmark  build   median  reference   change  noise  verdict
      sort       b210   201.1ms    100.0ms  +101.1%   0.0%  SLOWER

      sort: 100.0ms -> 199.7ms (+99.7%), a drift over builds b11 to b210. Fix it, or accept it.

      """
    expect run_command("record -m ci -b b210", input: "sort 98.001ms 201.12931ms 411.617928ms\n")
      == CommandResult { exit_code: 1, stdout }
  })
}

test "a step that passed as a coarse timer's tick has its alarm at b40" with scenarios {
  with_tool(() => {
    runs = List.filled<Timings>(10, [20_000, 10_000, 10_000])
      + List.filled<Timings>(29, [38_000, 19_000, 19_000])
    write_history([("sort", saved_series(runs, [first(10_000)], 550_000, 550_000))])
    stdout = """
      machine ci
      benchmark  build   median  reference  change  noise  verdict
      sort       b40    19.00ms    10.00ms  +90.0%   2.9%  SLOWER

      sort: 10.00ms -> 19.00ms (+90.0%), a step at build b11. Fix it, or accept it.

      """
    expect run_command("record -m ci -b b40", input: "sort 38ms 19ms 19ms\n")
      == CommandResult { exit_code: 1, stdout }
  })
}

test "a record that's sent again changes nothing" with scenarios {
  with_tool(() => {
    recorded = run_command("record timings -m ci -b b1")
    before = saved()
    expect recorded.exit_code == 0 and before is not none
    expect run_command("record timings -m ci -b b1")
      == CommandResult { ..recorded, stderr: "creepwatch: ignored 1 repeated run\n" }
    expect saved() == before
  })
}

test "a repeated run is said to be ignored, and gets the same answer" with scenarios {
  with_tool(() => {
    write_unreadable_acceptance()
    stdout = """
      machine ci
      benchmark  build   median  reference  change  noise  verdict
      sort       b12    120.0ms    120.0ms    0.0%   0.0%  unsure

      sort: was slower, and may be fixed. Measure the next build.

      """
    expect record_builds(12, [120]) == CommandResult { exit_code: 3, stdout }
    before = saved()
    expect record_builds(12, [120])
      == CommandResult { exit_code: 3, stdout, stderr: "creepwatch: ignored 1 repeated run\n" }
    expect saved() == before
  })
}

// A benchmark may be left out of a record.
data Sending { machine: Few, build: Few, times: [Few?; 3] }

test "every run is either kept or said to be ignored" (sendings: List<Sending>) with scenarios {
  with_tool(() => {
    var sent = Set<Text>()
    for sending in sendings {
      var input = "", repeats = 0
      for benchmark, time in sending.times {
        some(extra) = time else continue
        line = "n{benchmark} 1ms 2ms {3 + extra}ms\n"
        input.add(line)
        if not sent.add("m{sending.machine} b{sending.build} {line}") { repeats += 1 }
      }

      expect run_command("record -m m{sending.machine} -b b{sending.build}", input).stderr
        == match repeats {
          0 if input.is_empty() => "creepwatch: the input has no timings\n"
          0 => ""
          1 => "creepwatch: ignored 1 repeated run\n"
          else => "creepwatch: ignored {repeats} repeated runs\n"
        }
    }

    histories = (saved("m0") else "") + (saved("m1") else "")
    expect histories.count("[1000000000,") == sent.size
  })
}

test "input with a mistake is refused whole" with scenarios {
  with_tool(() => {
    expect run_command("record -m ci -b b1", input: "sort 1s 1s 1s\nscan 1s 1s")
      == refusal("scan has 2 timings, and needs at least 3")
    expect run_command("record gone -m ci -b b1") == refusal("\"gone\": no such file or folder")
    expect run_command("record timings -m ../ci -b b1").exit_code == 2
    expect saved() is none
  })
}
