// Tests `check`.
import server/scenarios { CommandResult, run_command }
import ../main { anchor, record_builds, refusal, with_tool }
import ./histories { first, flat, saved_series, without_ceilings, write_history }

test "check judges each machine by its own history, and exits with the worst" with scenarios {
  with_tool(() => {
    slow = record_builds(1, anchor + [120, 120, 120], machine: "a")
    unsure = record_builds(1, anchor + [120], machine: "b")
    fine = record_builds(1, [120, 120, 120, 120, 120, 120], machine: "c")
    expect (slow.exit_code, unsure.exit_code, fine.exit_code) == (1, 3, 0)
    expect run_command("check -m b") == unsure
    expect run_command("check sort -m c") == fine
    expect run_command("check")
      == CommandResult { exit_code: 1, stdout: "{slow.stdout}\n{unsure.stdout}\n{fine.stdout}" }
  })
}

test "check has a section for each machine, whether or not it has ceilings" with scenarios {
  with_tool(() => {
    arm = without_ceilings(saved_series(flat(5, 100_000) + flat(3, 120_000), [first(100_000)]))
    x86 = saved_series(flat(5, 50_000) + flat(1, 60_000), [first(50_000)])
    write_history([("sort", arm)], machine: "arm")
    write_history([("sort", x86)], machine: "x86")
    stdout = """
      machine arm
      benchmark  build   median  reference  change  noise  verdict
      sort       b8     120.0ms    100.0ms  +20.0%   0.0%  SLOWER

      sort: 100.0ms -> 120.0ms (+20.0%), a step at build b6. Fix it, or accept it.

      machine x86
      benchmark  build   median  reference  change  noise  verdict
      sort       b6     60.00ms    50.00ms  +20.0%   0.0%  unsure

      sort: may be slower. Measure b6 again, or the next build.

      """
    expect run_command("check") == CommandResult { exit_code: 1, stdout }
  })
}

test "check can be limited to some benchmarks" with scenarios {
  with_tool(() => {
    _ = record_builds(1, anchor + [120, 120, 120])
    scan = run_command("record -m ci -b b9", input: "scan 1s 1s 1s")
    expect run_command("check scan") == scan
    expect run_command("check").exit_code == 1
  })
}

test "check doesn't pass what was never recorded" with scenarios {
  with_tool(() => {
    expect run_command("check") == refusal("nothing has been recorded in this history folder")
    _ = record_builds(1, [100])
    expect run_command("check -m cj") == refusal("nothing has been recorded for the machine cj")
    expect run_command("check sort srot")
      == refusal("nothing has been recorded for the benchmark srot")
  })
}
