// Tests `record --replace`: what it does to builds, and then to references.
import server/scenarios { CommandResult, run_command }
import ../main { anchor, expect_ending, record_builds, refusal, replace_build, saved, with_tool }
import ./histories { first, flat, improved, saved_series, write_history }

test "a replacement takes the place of a build's runs, for its own benchmarks" with scenarios {
  with_tool(() => {
    for number in 1..=5 {
      input = "parse 10ms 10ms 10ms\nsort 100ms 100ms 100ms\n"
      _ = run_command("record -m ci -b b{number}", input)
    }

    _ = run_command("record -m ci -b b6", input: "parse 12ms 12ms 12ms\nsort 150ms 150ms 150ms\n")
    _ = record_builds(6, [151])
    stdout = """
      machine ci
      benchmark  build   median  reference  change  noise  verdict
      sort       b6     101.0ms    100.0ms   +1.0%   0.0%  steady
      zip        b6     5.000ms          -       -      -  learning (1 of 5)

      """
    expect replace_build("b6", "sort 101ms 100ms 101ms 102ms\nzip 5ms 5ms 5ms\n")
      == CommandResult { stdout }

    checked = """
      machine ci
      benchmark  build   median  reference  change  noise  verdict
      parse      b6     12.00ms    10.00ms  +20.0%   0.0%  unsure
      sort       b6     101.0ms    100.0ms   +1.0%   0.0%  steady
      zip        b6     5.000ms          -       -      -  learning (1 of 5)

      parse: may be slower. Measure b6 again, or the next build.

      """
    expect run_command("check") == CommandResult { exit_code: 3, stdout: checked }
  })
}

test "a replacing run is never a retry, and one that it threw away is new again" with scenarios {
  with_tool(() => {
    original = record_builds(1, [100])
    once = saved()
    rerun = record_builds(1, [90])
    for _ in 0..2 {
      expect replace_build("b1", "sort 100ms 100ms 100ms") == original
      expect saved() == once
    }

    expect record_builds(1, [90]) == rerun and rerun.stderr == ""
    expect record_builds(1, [100]).stderr == "creepwatch: ignored 1 repeated run\n"
  })
}

test "a replacement with a mistake is refused whole" with scenarios {
  with_tool(() => {
    _ = record_builds(1, anchor)
    before = saved()
    expect replace_build("b2", "sort 90ms 90ms 90ms\nparse 1ms 1ms\n")
      == refusal("parse has 2 timings, and needs at least 3")
    expect saved() == before
  })
}

test "a replacement can confirm an improvement" with scenarios {
  with_tool(() => {
    runs = flat(5, 100_000) + flat(2, 80_000) + flat(1, 100_000) + flat(2, 80_000)
    write_history([("sort", saved_series(runs, [first(100_000)]))])
    stdout = """
      machine ci
      benchmark  build   median  reference  change  noise  verdict
      sort       b10    80.00ms    80.00ms    0.0%   0.0%  steady

      sort: reference lowered, 100.0ms -> 80.00ms (-20.0%), confirmed by builds b6 to b10

      """
    expect replace_build("b8", "sort 80ms 80ms 80ms\n") == CommandResult { stdout }
  })
}

test "a first reference is corrected in place, and the same builds vote on it" with scenarios {
  with_tool(() => {
    runs = flat(3, 110_000) + flat(2, 100_000) + flat(3, 110_000)
    write_history([("sort", saved_series(runs, [first(110_000)]))])
    stdout = """
      machine ci
      benchmark  build   median  reference  change  noise  verdict
      sort       b8     110.0ms    100.0ms  +10.0%   0.0%  slower?

      sort: 100.0ms -> 110.0ms (+10.0%), a step at build b6. One timing could change that. Measure the next build, or accept it.

      """
    expect replace_build("b1", "sort 100ms 100ms 100ms\n") == CommandResult { exit_code: 3, stdout }
    expect replace_build("b2", "sort 90ms 90ms 90ms\nparse 1ms 1ms\n").exit_code == 2

    timeline = """
      build  timings   median  reference  change
      b1           3  100.0ms
      b2           3  110.0ms
      b3           3  110.0ms
      b4           3  100.0ms
      b5           3  100.0ms
      b6           3  110.0ms    100.0ms  +10.0%
      b7           3  110.0ms    100.0ms  +10.0%
      b8           3  110.0ms    100.0ms  +10.0%

      after b5: reference set to 100.0ms by builds b1 to b5

      """
    expect run_command("history sort -m ci") == CommandResult { stdout: timeline }
  })
}

test "a lowered reference is corrected too" with scenarios {
  with_tool(() => {
    runs = flat(5, 100_000) + flat(3, 80_000) + flat(2, 78_000)
    write_history([("sort", saved_series(runs, [first(100_000), improved(80_000, 10)]))])
    stdout = """
      machine ci
      benchmark  build   median  reference  change  noise  verdict
      sort       b10    78.00ms    78.00ms    0.0%   0.0%  steady

      sort: reference lowered, 100.0ms -> 78.00ms (-22.0%), confirmed by builds b6 to b10

      """
    expect replace_build("b7", "sort 78ms 78ms 78ms\n") == CommandResult { stdout }
  })
}

test "an accepted reference isn't corrected" with scenarios {
  with_tool(() => {
    _ = record_builds(1, anchor + [120, 120, 120])
    _ = run_command("accept sort -m ci -r 'stable sort'")
    _ = record_builds(7, [110])
    stdout = """
      machine ci
      benchmark  build   median  reference  change  noise  verdict
      sort       b8     110.0ms    120.0ms   -8.3%   0.0%  faster?

      """
    expect replace_build("b8", "sort 110ms 110ms 110ms\n") == CommandResult { stdout }
  })
}

test "a stray timing in a replacing run doesn't tighten the reference" with scenarios {
  with_tool(() => {
    _ = record_builds(1, [110, 110, 110, 100, 100, 110, 110, 110])
    stdout = """
      machine ci
      benchmark  build   median  reference  change  noise  verdict
      sort       b8     110.0ms    110.0ms    0.0%   0.0%  steady

      """
    expect replace_build("b1", "sort 100ms 110ms {each(110, 1)}ms\n") == CommandResult { stdout }
  })
}

test "a correction leaves room for a stray, until more builds are corrected" with scenarios {
  with_tool(() => {
    _ = record_builds(1, [150, 150, 150, 100, 100, 110, 110, 110])
    doubt = """
      machine ci
      benchmark  build   median  reference  change  noise  verdict
      sort       b8     110.0ms    104.0ms   +5.8%   0.0%  slower?

      sort: 104.0ms -> 110.0ms (+5.8%), a step at build b6. One timing could change that. Measure the next build, or accept it.

      """
    expect replace_build("b1", "sort 90ms 95ms 104ms\n")
      == CommandResult { exit_code: 3, stdout: doubt }

    stdout = """
      machine ci
      benchmark  build   median  reference  change  noise  verdict
      sort       b8     110.0ms    100.0ms  +10.0%   0.0%  SLOWER

      sort: 100.0ms -> 110.0ms (+10.0%), a step at build b6. Fix it, or accept it.

      """
    expect replace_build("b2", "sort 100ms 100ms 100ms\n") == CommandResult { exit_code: 1, stdout }
  })
}

test "replacing the reference's builds doesn't end an alarm without an acceptance" with scenarios {
  with_tool(() => {
    _ = record_builds(1, anchor + [120, 120, 120])
    for number in 1..=5 {
      replaced = replace_build("b{number}", "sort 120ms 120ms 120ms")
      expect replaced.exit_code == 1 and replaced.stdout.contains("sort: 100.0ms -> 120.0ms")
    }

    expect_ending(
      run_command("history sort -m ci"),
      0,
      "after b5: reference set to 100.0ms by builds b1 to b5",
    )
  })
}

test "no build is blamed for a reference that was kept from older timings" with scenarios {
  with_tool(() => {
    _ = record_builds(1, anchor + [50, 50, 50, 50, 50])
    for number in 6..=10 { _ = replace_build("b{number}", "sort 100ms 100ms 100ms") }
    (shift, origin) = ("50.00ms -> 100.0ms (+100.0%)", "a reference kept from older timings")
    remark = "sort: {shift}, {origin}. Fix it, or accept it."
    expect_ending(record_builds(11, [100, 100, 100]), 1, remark)

    raised = "reference raised, {shift}, for {origin}: wrong flags"
    expect run_command("accept sort -m ci -r 'wrong flags'")
      == CommandResult { stdout: "sort: {raised}\n" }
    expect_ending(run_command("history sort -m ci"), 0, "after b13: {raised}")
  })
}

test "a step among a reference's builds is still named, beside a reference that was kept"
    with scenarios {
  with_tool(() => {
    references = [first(100_000), improved(50_000, 10)]
    sort = saved_series(flat(12, 100_000), references)
    scan = saved_series(flat(5, 100_000) + flat(2, 50_000) + flat(5, 100_000), references)
    write_history([("sort", sort), ("scan", scan)])
    stdout = """
      machine ci
      benchmark  build   median  reference   change  noise  verdict
      sort       b13    100.0ms    50.00ms  +100.0%   0.0%  SLOWER
      scan       b13    100.0ms    50.00ms  +100.0%   0.0%  SLOWER

      sort: 50.00ms -> 100.0ms (+100.0%), a reference kept from older timings. Fix it, or accept it.
      scan: 50.00ms -> 100.0ms (+100.0%), a step at build b8. Fix it, or accept it.

      """
    input = "sort 100ms 100ms 100ms\nscan 100ms 100ms 100ms\n"
    expect run_command("record -m ci -b b13", input) == CommandResult { exit_code: 1, stdout }
  })
}

test "a saved acceptance keeps its words when its builds are replaced" with scenarios {
  with_tool(() => {
    _ = record_builds(1, anchor + [120, 120, 120])
    _ = run_command("accept sort -m ci -r why")
    for number in 1..=5 { _ = replace_build("b{number}", "sort 120ms 120ms 120ms") }
    expect_ending(
      run_command("history sort -m ci"),
      0,
      "after b8: reference raised, 100.0ms -> 120.0ms (+20.0%), for a step at build b6: why",
    )
  })
}
