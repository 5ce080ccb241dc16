// Tests `compare`: its verdicts, then what it refuses, and then that it only reads.
import file_details
import system { Disk, Fs }
import unix { FileControl, FileInfo }
import server/scenarios { CommandResult, check_concurrent, main_host, run_command, write_file }
import ../main { anchor, expect_ending, record_builds, refusal, saved, with_tool }
import ./histories { Timings, accepted, first, flat, improved, saved_series, write_history }

// sort is noisy, parse has an alarm, index has an accepted slowdown, load has improved, hash has no
// b6, and zip is learning.
fn write_mixed_history() {
  sort = [1000, 1011, 992, 1006, 995, 1009, 998, 989, 1003, 1012, 994, 1002, 991, 1005].map(
    time => some([100 * time - 430, 100 * time, 100 * time + 510])
  )
  parse = flat(11, 10_000)
    + [[11_990, 12_000, 12_010], [11_990, 12_000, 12_010], [11_990, 12_000, 15_000]]
  index = [first(50_000), accepted(60_000, 10, "it checks the keys now", step_at: "b7")]
  load = [first(200_000), improved(150_000, 12)]
  write_history([
    ("sort", saved_series(sort, [first(100_000, ceiling: 100_510)], 17_280, 25_482)),
    ("parse", saved_series(parse, [first(10_000)])),
    ("index", saved_series(flat(6, 50_000) + flat(8, 60_000), index)),
    ("load", saved_series(flat(7, 200_000) + flat(7, 150_000), load)),
    ("hash", saved_series(flat(5, 4000) + [none] + flat(8, 4000), [first(4000)])),
    ("zip", saved_series(List.filled<Timings>(12, none) + flat(2, 30_000), [])),
  ])
}

// Runs a scene with that history, and with runs of several changes.
fn with_change(scene: fn()) {
  with_tool(() => {
    write_mixed_history()
    others = "parse 10ms 10ms 10ms\nhash 4.081ms 4.081ms 4.081ms\nindex 61.2ms 61.2ms 61.2ms\n"
    write_file("slow1", "sort 119ms 120ms 121ms\n{others}")
    write_file("slow2", "sort 121ms 122ms 123ms\n{others}")
    write_file("slow3", "{others.lines().reversed().join("\n")}\nsort 117ms 118ms 119ms\n")
    for file in ["old1", "old2", "old3"] {
      write_file(file, "index 57.5ms 57.5ms 57.5ms\nload 200ms 200ms 200ms\nhash 4ms 4ms 4ms\n")
    }

    write_file("stray1", "load 180ms 180ms 180ms\nparse 14ms 14ms 14ms\n")
    write_file("stray2", "load 180ms 180ms 180ms\nparse 14ms 14ms 14ms\n")
    write_file("stray3", "load 150ms 180ms 180ms\nparse 14ms 14ms 14ms\n")
    write_file("five1", "sort 120ms 120ms 120ms\nload 180ms 180ms 180ms\n")
    write_file("five2", "sort 121ms 121ms 121ms\nload 150ms 150ms 150ms\n")
    write_file("five3", "sort 100ms 100ms 100ms\nload 151ms 151ms 151ms\n")
    write_file("five4", "sort 101ms 101ms 101ms\n")
    write_file("five5", "sort 99ms 99ms 99ms\n")
    scene()
  })
}

test "one run of a change is read from standard input" with scenarios {
  with_change(() => {
    input = "zip 45ms 45ms 45ms\nsort 119ms 120ms 121ms\nparse 12ms 12ms 12ms\nadded 7ms 7ms 7ms\n"
    stdout = """
      machine ci
      benchmark  base  runs   median  vs-base  vs-reference  noise  verdict
      added      -        1  7.000ms        -             -      -  learning (0 of 5)
      parse      b14      1  12.00ms     0.0%        +20.0%   0.0%  steady
      sort       b14      1  120.0ms   +19.4%        +20.0%   1.7%  unsure
      zip        -        1  45.00ms        -             -      -  learning (2 of 5)

      parse: was already slower at b14.
      sort: may be slower. Measure another run.

      """
    expect run_command("compare -m ci", input) == CommandResult { exit_code: 3, stdout }
  })
}

test "three slow runs of a change raise an alarm" with scenarios {
  with_change(() => {
    stdout = """
      machine ci
      benchmark  base  runs   median  vs-base  vs-reference  noise  verdict
      hash       b14      3  4.081ms    +2.0%         +2.0%   0.0%  SLOWER
      index      b14      3  61.20ms    +2.0%         +2.0%   0.0%  steady
      parse      b14      3  10.00ms   -16.7%          0.0%   0.0%  faster?
      sort       b14      3  120.0ms   +19.4%        +20.0%   1.7%  SLOWER

      hash: 4.000ms -> 4.081ms (+2.0%), slow in 3 of 3 runs.
      parse: was already slower at b14.
      sort: 100.5ms -> 120.0ms (+19.4%), slow in 3 of 3 runs.

      """
    expect run_command("compare slow1 slow2 slow3 -m ci") == CommandResult { exit_code: 1, stdout }
  })
}

test "each benchmark takes the first base that it has, with that build's reference" with scenarios {
  with_change(() => {
    stdout = """
      machine ci
      benchmark  base  runs   median  vs-base  vs-reference  noise  verdict
      hash       b5       3  4.000ms     0.0%          0.0%   0.0%  steady
      index      b6       3  57.50ms   +15.0%        +15.0%   0.0%  SLOWER
      load       b6       3  200.0ms     0.0%          0.0%   0.0%  steady

      index: 50.00ms -> 57.50ms (+15.0%), slow in 3 of 3 runs.

      """
    expect run_command("compare old1 old2 old3 -m ci --base unmeasured --base b6 --base b5")
      == CommandResult { exit_code: 1, stdout }
  })
}

test "a benchmark that has none of the bases isn't passed" with scenarios {
  with_change(() => {
    input = "index 50ms 50ms 50ms\nload 150ms 150ms 150ms\n"
    stdout = """
      machine ci
      benchmark  base  runs   median  vs-base  vs-reference  noise  verdict
      hash       -        1  4.000ms        -             -      -  no base
      index      b6       2  50.00ms     0.0%          0.0%   0.0%  unsure
      load       b6       2  150.0ms   -25.0%        -25.0%   0.0%  steady

      hash: has none of those builds. Name another base.
      index: may be slower. Measure another run.

      """
    expect run_command("compare old1 - -m ci --base b6", input)
      == CommandResult { exit_code: 3, stdout }
  })
}

test "a stray in a run or in the base keeps a change from an alarm" with scenarios {
  with_change(() => {
    stdout = """
      machine ci
      benchmark  base  runs   median  vs-base  vs-reference  noise  verdict
      load       b14      3  180.0ms   +20.0%        +20.0%   0.0%  slower?
      parse      b14      3  14.00ms   +16.7%        +40.0%   0.0%  slower?

      load: 150.0ms -> 180.0ms (+20.0%), slow in 3 of 3 runs. One timing could change that.
      parse: 12.00ms -> 14.00ms (+16.7%), slow in 3 of 3 runs. One timing could change that.

      """
    expect run_command("compare stray1 stray2 stray3 -m ci")
      == CommandResult { exit_code: 3, stdout }
  })
}

// parse's base is slow against its reference, but not by the ceilings. sort's second run is slow
// against the reference, but not against the base.
test "a base is slow by the usual noise, and a run is slow against the baseline" with scenarios {
  with_tool(() => {
    parse: List<Timings> = [
      [98_000, 100_000, 103_000],
      [99_000, 101_000, 104_000],
      [97_000, 99_000, 102_000],
      [98_000, 100_000, 104_000],
      [99_000, 100_500, 103_000],
      [119_000, 120_000, 121_000],
    ]
    write_history([
      ("parse", saved_series(parse, [first(100_000, ceiling: 100_500)], 54_185, 98_465)),
      ("sort", saved_series(flat(5, 100_000) + flat(1, 110_000), [first(100_000)])),
    ])
    for at, time in [120, 111, 120, 120] {
      write_file("run{at + 1}", "parse 120ms 120ms 120ms\nsort {time}ms {time}ms {time}ms\n")
    }

    stdout = """
      machine ci
      benchmark  base  runs   median  vs-base  vs-reference  noise  verdict
      parse      b6       4  120.0ms     0.0%        +20.0%   5.4%  steady
      sort       b6       4  120.0ms    +9.1%        +20.0%   0.0%  SLOWER

      parse: was already slower at b6.
      sort: 110.0ms -> 120.0ms (+9.1%), slow in 3 of 4 runs.

      """
    expect run_command("compare run1 run2 run3 run4 -m ci")
      == CommandResult { exit_code: 1, stdout }
  })
}

test "five runs settle a doubt" with scenarios {
  with_change(() => {
    stdout = """
      machine ci
      benchmark  base  runs   median  vs-base  vs-reference  noise  verdict
      load       b2       3  151.0ms   -24.5%        -24.5%   0.0%  faster?
      sort       b2       5  101.0ms    -0.1%         +1.0%   1.7%  steady

      """
    expect run_command("compare five1 five2 five3 five4 five5 -m ci --base b2")
      == CommandResult { stdout }
  })
}

test "a reverted slowdown doesn't pass when it's proposed again" with scenarios {
  with_tool(() => {
    slow = List.filled(25, some([110_001, 151_000, 200_000]))
    runs = flat(10, 100_000) + slow + flat(4, 100_000)
    write_history([("sort", saved_series(runs, [first(100_000)]))])
    expect_ending(
      record_builds(40, [100]),
      0,
      "sort       b40    100.0ms    100.0ms    0.0%   0.0%  steady",
    )

    for file in ["run1", "run2", "run3"] { write_file(file, "sort 110.001ms 151ms 200ms\n") }
    stdout = """
      machine ci
      benchmark  base  runs   median  vs-base  vs-reference  noise  verdict
      sort       b40      3  151.0ms   +51.0%        +51.0%   0.0%  SLOWER

      sort: 100.0ms -> 151.0ms (+51.0%), slow in 3 of 3 runs.

      """
    expect run_command("compare run1 run2 run3 -m ci") == CommandResult { exit_code: 1, stdout }
  })
}

test "compare sorts its rows by code point" with scenarios {
  with_change(() => {
    names = ["Zip", "a10", "a9", "é", "\u{ff5e}", "\u{1f600}"]
    input = names.reversed().map(benchmark => "{benchmark} 1s 1s 1s\n").join("")
    rows = run_command("compare -m ci", input).stdout.lines()[2..].map(line => "{line.cut(' ').0}")
    expect rows == names.map(benchmark => "{benchmark}")
  })
}

test "compare names a file that it refuses, whatever the files' order" with scenarios {
  with_change(() => {
    write_file("bad", "sort 100ms 100 100ms\n")
    write_file("empty", "")
    expect run_command("compare {each("slow1 bad", "bad empty", "empty bad")} -m ci")
      == refusal(`bad: line 1: "100" isn't a timing, such as 12.5ms, from 0.001ns to 106 days`)
    expect run_command("compare slow1 empty -m ci") == refusal("empty: the input has no timings")
    expect run_command("compare slow1 gone -m ci") == refusal(`"gone": no such file or folder`)
    expect run_command(each("compare -m ci", "compare slow1 - -m ci"), input: "sort 1s 1s")
      == refusal("standard input (-): sort has 2 timings, and needs at least 3")
  })
}

test "a file that's written twice is refused" with scenarios {
  with_change(() => {
    expect run_command("compare slow1 slow2 slow1 -m ci")
      == refusal("slow1 is named more than once, but is only one run")
    expect run_command("compare - slow1 - -m ci", input: "sort 1s 1s 1s")
      == refusal("standard input (-) is named more than once, but is only one run")
  })
}

test "bases are refused only if no benchmark of the machine has any" with scenarios {
  with_change(() => {
    expect run_command("compare slow1 -m ci --base b15 --base gone")
      == refusal("nothing has been recorded for any of those builds on this machine")

    // The one benchmark that has this build is still learning, and isn't in the file.
    _ = run_command("record -m ci -b b15", input: "zip 1s 1s 1s")
    expect_ending(
      run_command("compare slow1 -m ci --base b15 --base gone"),
      3,
      "sort: has none of those builds. Name another base.",
    )
  })
}

test "compare needs a sound history of its own machine" with scenarios {
  with_change(() => {
    expect run_command("compare slow1 -m cj")
      == refusal("nothing has been recorded for the machine cj")
    text = saved() else panic("it was saved")
    write_file(".creepwatch/cj.json", text)
    expect run_command("compare slow1 -m cj")
      == refusal("cj.json has the history of another machine, ci")
    write_file(".creepwatch/ci.json", text.replace(`"b8"`, `"b7"`))
    expect run_command("compare slow1 -m ci")
      == refusal("ci.json lists the build b7 of sort more than once")
  })
}

test "comparing leaves the history's verdicts as they were" with scenarios {
  with_change(() => {
    expect run_command("compare slow1 slow2 slow3 -m ci").exit_code == 1
    stdout = """
      machine ci
      benchmark  build   median  reference  change  noise  verdict
      sort       b14    100.5ms    100.0ms   +0.5%   1.7%  steady
      parse      b14    12.00ms    10.00ms  +20.0%   0.0%  SLOWER
      index      b14    60.00ms    60.00ms    0.0%   0.0%  steady
      load       b14    150.0ms    150.0ms    0.0%   0.0%  steady
      hash       b14    4.000ms    4.000ms    0.0%   0.0%  steady
      zip        b14    30.00ms          -       -      -  learning (2 of 5)

      parse: 10.00ms -> 12.00ms (+20.0%), a step at build b12. Fix it, or accept it.

      """
    expect run_command("check") == CommandResult { exit_code: 1, stdout }
  })
}

test "compare tries no change to the disk, and works where the history is read-only"
    with scenarios {
  with_change(() => {
    command = "compare slow1 slow2 slow3 {each("-m ci", "-m cj", "-m ci --data elsewhere")}"
    changes = main_host().edit_disk(disk => disk.changes_tried)
    writable = run_command(command)
    expect main_host().edit_disk(disk => disk.changes_tried) == changes

    main_host().edit_disk(disk => with Fs, Disk, FileInfo, FileControl = edit disk {
      file_details.chmod(".creepwatch/ci.json", 0o444)
      file_details.chmod(".creepwatch", 0o555)
    })

    expect run_command(command) == writable
    expect run_command("record slow1 -m ci -b b15").exit_code == 2
  })
}

test "compare sees all of a record or an acceptance that runs beside it, or none" with scenarios {
  with_tool(() => {
    _ = record_builds(1, anchor + [120, 120, 120])
    other = each("record timings -m ci -b b9", "accept sort -m ci -r why")
    check_concurrent("compare timings -m ci", other)
    check_concurrent(other, "compare timings -m ci")
  })
}
