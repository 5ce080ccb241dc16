// Tests `check`.
import server/scenarios { CommandResult, run_command }
import ../main { anchor, record_builds, refusal, with_tool }

test "check judges each machine by its own history, and exits with the worst" with scenarios {
  with_tool(() => {
    slow = record_builds(1, anchor + [120, 120, 120], machine: "a")
    unsure = record_builds(1, anchor + [120], machine: "b")
    fine = record_builds(1, [120, 120, 120, 120, 120, 120], machine: "c")
    expect (slow.exit_code, unsure.exit_code, fine.exit_code) == (1, 3, 0)
    expect run_command("check -m b") == unsure
    expect run_command("check sort -m c") == fine
    expect run_command("check")
      == CommandResult { exit_code: 1, stdout: "{slow.stdout}\n{unsure.stdout}\n{fine.stdout}" }
  })
}

test "check can be limited to some benchmarks" with scenarios {
  with_tool(() => {
    _ = record_builds(1, anchor + [120, 120, 120])
    scan = run_command("record -m ci -b b9", input: "scan 1s 1s 1s")
    expect run_command("check scan") == scan
    expect run_command("check").exit_code == 1
  })
}

test "check doesn't pass what was never recorded" with scenarios {
  with_tool(() => {
    expect run_command("check") == refusal("nothing has been recorded in this history folder")
    _ = record_builds(1, [100])
    expect run_command("check -m cj") == refusal("nothing has been recorded for the machine cj")
    expect run_command("check sort srot")
      == refusal("nothing has been recorded for the benchmark srot")
  })
}
