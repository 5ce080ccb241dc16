// Tests `history`.
import server/scenarios { CommandResult, run_command }
import ../main { anchor, record_builds, refusal, with_tool }

test "history lists each build once, and each reference with its reason" with scenarios {
  with_tool(() => {
    _ = record_builds(1, anchor + [120, 120, 120])
    _ = run_command("accept sort -m ci -r 'now stable'")
    _ = record_builds(9, [121])
    _ = record_builds(9, [119])
    stdout = """
      build  timings   median  reference  change
      b1           3  100.0ms
      b2           3  100.0ms
      b3           3  100.0ms
      b4           3  100.0ms
      b5           3  100.0ms
      b6           3  120.0ms    100.0ms  +20.0%
      b7           3  120.0ms    100.0ms  +20.0%
      b8           3  120.0ms    100.0ms  +20.0%
      b9           6  119.0ms    120.0ms   -0.8%

      after b5: reference set to 100.0ms by builds b1 to b5
      after b8: reference raised, 100.0ms -> 120.0ms (+20.0%), for a step at build b6: now stable

      """
    expect run_command("history sort -m ci") == CommandResult { stdout }
    expect run_command("history srot -m ci")
      == refusal("nothing has been recorded for the benchmark srot")
  })
}
