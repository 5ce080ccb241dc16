// Tests `history`.
import server/scenarios { CommandResult, run_command }
import ../main { anchor, record_builds, refusal, with_tool }
import ./histories { accepted, first, flat, improved, saved_series, write_history }

test "history lists each build once, and each reference with its reason" with scenarios {
  with_tool(() => {
    _ = record_builds(1, anchor + [120, 120, 120])
    _ = run_command("accept sort -m ci -r 'now stable'")
    _ = record_builds(9, [121])
    _ = record_builds(9, [119])
    stdout = """
      build  timings   median  reference  change
      b1           3  100.0ms
      b2           3  100.0ms
      b3           3  100.0ms
      b4           3  100.0ms
      b5           3  100.0ms
      b6           3  120.0ms    100.0ms  +20.0%
      b7           3  120.0ms    100.0ms  +20.0%
      b8           3  120.0ms    100.0ms  +20.0%
      b9           6  119.0ms    120.0ms   -0.8%

      after b5: reference set to 100.0ms by builds b1 to b5
      after b8: reference raised, 100.0ms -> 120.0ms (+20.0%), for a step at build b6: now stable

      """
    expect run_command("history sort -m ci") == CommandResult { stdout }
    expect run_command("history srot -m ci")
      == refusal("nothing has been recorded for the benchmark srot")
  })
}

test "history shows each build against the reference that it met, of any kind" with scenarios {
  with_tool(() => {
    references = [
      first(100_000),
      accepted(110_000, 8, "checks bounds", step_at: "b6"),
      improved(50_000, 13),
      accepted(110_000, 16, "wrong flags", step_at: none),
    ]
    write_history([("sort", saved_series(flat(5, 100_000) + flat(11, 110_000), references))])
    stdout = """
      build  timings   median  reference   change
      b1           3  100.0ms
      b2           3  100.0ms
      b3           3  100.0ms
      b4           3  100.0ms
      b5           3  100.0ms
      b6           3  110.0ms    100.0ms   +10.0%
      b7           3  110.0ms    100.0ms   +10.0%
      b8           3  110.0ms    100.0ms   +10.0%
      b9           3  110.0ms    110.0ms     0.0%
      b10          3  110.0ms    110.0ms     0.0%
      b11          3  110.0ms    110.0ms     0.0%
      b12          3  110.0ms    110.0ms     0.0%
      b13          3  110.0ms    110.0ms     0.0%
      b14          3  110.0ms    50.00ms  +120.0%
      b15          3  110.0ms    50.00ms  +120.0%
      b16          3  110.0ms    50.00ms  +120.0%

      after b5: reference set to 100.0ms by builds b1 to b5
      after b8: reference raised, 100.0ms -> 110.0ms (+10.0%), for a step at build b6: checks bounds
      after b13: reference lowered, 110.0ms -> 50.00ms (-54.5%), confirmed by builds b9 to b13
      after b16: reference raised, 50.00ms -> 110.0ms (+120.0%), for a reference kept from older timings: wrong flags

      """
    expect run_command("history sort -m ci") == CommandResult { stdout }
  })
}
