// Tests `accept`.
import server/scenarios { CommandResult, run_command }
import ../main { anchor, expect_ending, record_builds, refusal, saved, with_tool }
import ./histories { Timings, accepted, first, flat, saved_series, write_history }

test "accepting a slowdown raises one machine's reference" with scenarios {
  with_tool(() => {
    for machine in ["ci", "laptop"] { _ = record_builds(1, anchor + [120, 120, 120], machine) }
    expect_ending(
      run_command("accept sort sort -m ci -r 'now\nstable'"),
      0,
      "sort: reference raised, 100.0ms -> 120.0ms (+20.0%), for a step at build b6: now stable",
    )
    expect run_command("check -m ci").exit_code == 0
    expect run_command("check -m laptop").exit_code == 1
  })
}

test "an acceptance needs a reason, and a slowdown in every benchmark named" with scenarios {
  with_tool(() => {
    _ = record_builds(1, anchor + [120, 120, 120])
    _ = run_command("record -m ci -b b8", input: "scan 1s 1s 1s")
    before = saved()
    for arguments in ["sort", "sort -r ''", "sort -r ' \u{a0}'", "-r why"] {
      expect run_command("accept -m ci {arguments}").exit_code == 2
    }

    expect run_command("accept sort scan -m ci -r why")
      == refusal("scan has no confirmed slowdown to accept")
    expect run_command("accept sort srot -m ci -r why")
      == refusal("nothing has been recorded for the benchmark srot")
    expect run_command("accept sort -m cj -r why")
      == refusal("nothing has been recorded for the machine cj")
    expect saved() == before
  })
}

test "after a partial fix, it's the slowdown's level that's accepted" with scenarios {
  with_tool(() => {
    sort = flat(5, 100_000) + flat(3, 200_000) + flat(1, 110_000)
    write_history([
      ("sort", saved_series(sort, [first(100_000)])),
      ("scan", saved_series(flat(9, 10_000), [first(10_000)])),
    ])
    expect run_command("accept sort scan -m ci -r 'partly fixed'")
      == refusal("scan has no confirmed slowdown to accept")

    raised = "reference raised, 100.0ms -> 200.0ms (+100.0%), for a step at build b6: partly fixed"
    expect run_command("accept sort -m ci -r 'partly fixed'")
      == CommandResult { stdout: "sort: {raised}\n" }
  })
}

test "the help says which slowdowns can be accepted" with scenarios {
  with_tool(() => {
    expect run_command(each("--help", "accept --help")).stdout
      .contains(`marked SLOWER or "slower?"`)
  })
}

// Five builds at 100ms and five at 120ms, each with a cold timing.
fn write_cold_step() {
  runs = List.filled<Timings>(5, [100_000, 100_100, 150_000])
    + List.filled<Timings>(5, [120_000, 120_100, 180_000])
  write_history([("sort", saved_series(runs, [first(100_100)], 1877, 2682))])
}

test "a reason that nobody can read is refused, and one in any script is taken" with scenarios {
  with_tool(() => {
    write_cold_step()
    before = saved()
    unreadable = each("\u{200b}", "\u{7}", "\u{3164}", "\u{301}", "...", "\u{b2}")
    refused = run_command("accept sort -m ci -r '{unreadable}'")
    expect (refused.exit_code, refused.stdout) == (2, "") and refused.stderr.contains("reason")
    expect saved() == before

    stdout = "sort: reference raised, 100.1ms -> 120.1ms (+20.0%), for a step at build b6: 安定化\n"
    expect run_command("accept sort -m ci -r 安定化") == CommandResult { stdout }
  })
}

test "after an acceptance, a further step raises an alarm despite cold timings" with scenarios {
  with_tool(() => {
    write_cold_step()
    expect run_command("accept sort -m ci -r why").exit_code == 0
    input = "sort 150ms 150.1ms 225ms\n"
    for (build, noise) in [("b11", "0.2%"), ("b12", "0.1%")] {
      doubt = """
        machine ci
        benchmark  build   median  reference  change  noise  verdict
        sort       {build}    150.1ms    120.1ms  +25.0%   {noise}  unsure

        sort: may be slower. Measure {build} again, or the next build.

        """
      expect run_command("record -m ci -b {build}", input)
        == CommandResult { exit_code: 3, stdout: doubt }
    }

    stdout = """
      machine ci
      benchmark  build   median  reference  change  noise  verdict
      sort       b13    150.1ms    120.1ms  +25.0%   0.1%  SLOWER

      sort: 120.1ms -> 150.1ms (+25.0%), a step at build b11. Fix it, or accept it.

      """
    expect run_command("record -m ci -b b13", input) == CommandResult { exit_code: 1, stdout }
  })
}

// Of b4 to b8, all of sort's are now slow against the accepted level, but two of scan's aren't.
test "an accepted reference's five builds are the last five when it was accepted" with scenarios {
  with_tool(() => {
    references = [first(100_000), accepted(120_000, 8, "checks bounds", step_at: "b6")]
    write_history([
      ("sort", saved_series(flat(3, 100_000) + flat(7, 150_000), references)),
      ("scan", saved_series(flat(5, 100_000) + flat(5, 150_000), references)),
    ])
    stdout = """
      machine ci
      benchmark  build   median  reference  change  noise  verdict
      sort       b11    150.0ms    120.0ms  +25.0%   0.0%  SLOWER
      scan       b11    150.0ms    120.0ms  +25.0%   0.0%  SLOWER

      sort: 120.0ms -> 150.0ms (+25.0%), a reference kept from older timings. Fix it, or accept it.
      scan: 120.0ms -> 150.0ms (+25.0%), a step at build b6. Fix it, or accept it.

      """
    input = "sort 150ms 150ms 150ms\nscan 150ms 150ms 150ms\n"
    expect run_command("record -m ci -b b11", input) == CommandResult { exit_code: 1, stdout }
  })
}
