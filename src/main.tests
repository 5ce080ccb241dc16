// These tests run the real main on a simulated machine. This file has the helpers, and the tests
// that take in every command. Each command's own tests are in commands/.
import server/scenarios { CommandResult, read_file, run_command }

pub fn with_tool(scene: fn()) {
  scenarios.run(main, autostart: false, files: [("timings", "sort 9ms 10ms 11ms\n")], scene)
}

// Records builds of `sort` that took these milliseconds, and returns the last one's result.
pub fn record_builds(first_number: Int, times: [Int], machine: Str = "ci") -> CommandResult {
  var last = CommandResult {}
  for at, time in times {
    last = run_command(
      "record -m {machine} -b b{first_number + at}",
      input: "sort {time}ms {time}ms {time}ms",
    )
  }

  last
}

pub fn replace_build(build: Str, input: Str) -> CommandResult {
  run_command("record --replace -m ci -b {build}", input)
}

pub fn refusal(message: Str) -> CommandResult {
  CommandResult { exit_code: 2, stderr: "creepwatch: {message}\n" }
}

pub fn saved(machine: Str = "ci") -> Text? { read_file(".creepwatch/{machine}.json") }

// Five builds that set a reference of 100ms.
pub const anchor = [100, 100, 100, 100, 100]

pub fn expect_ending(result: CommandResult, exit_code: Int, last_line: Str) {
  expect (result.exit_code, result.stderr) == (exit_code, "")
  expect result.stdout.lines().last() == last_line
}

// A choice between two things, so that generated steps often meet.
pub type Few = u8 where it < 2

// The exit code that README.md's table gives for the worst verdict that was printed.
fn documented_exit_code(stdout: Str) -> Int {
  rows = stdout.lines().map(line => line.words().list()).filter(words => words.first() == "sort")
  verdicts = rows.map(words => words[6])
  expect not verdicts.is_empty()
  if verdicts.has("SLOWER") { return 1 }
  if verdicts.has("unsure") or verdicts.has("slower?") { return 3 }
  expect verdicts.all(verdict => verdict is "learning" | "steady" | "faster?")
  0
}

table Pace    | timings: Str {
  usual       | "100ms 100ms 100ms"
  fast        | "80ms 80ms 80ms"
  slow        | "120ms 120ms 120ms"
  barely_slow | "100ms 120.001ms 130ms"
}

// Each stretch is a few builds at one pace, so that slowdowns come and go.
data Stretch { machine: Few, pace: Pace, builds: u8 }

test "the printed verdicts agree with the exit code" (stretches: [Stretch; 5]) with scenarios {
  set_time_limit(120s)
  with_tool(() => {
    _ = record_builds(1, anchor[..4], machine: "m0")
    _ = record_builds(1, anchor, machine: "m1")
    for at, stretch in stretches {
      for build in 0..=stretch.builds % 4 {
        input = "sort {stretch.pace.timings}"
        recorded = run_command("record -m m{stretch.machine} -b s{at}.{build}", input)
        checked = run_command("check")
        expect recorded.exit_code == documented_exit_code(recorded.stdout)
        expect checked.exit_code == documented_exit_code(checked.stdout)
      }
    }
  })
}

// This has a rerun, a reference of each cause, and an alarm against the last of them.
const full_history = """
  \{"name":"ci","benchmarks":\{"sort":\{"builds":[
    \{"name":"b1","first_run":[999,1000,1001]},\{"name":"b2","first_run":[999,1000,1001]},
    \{"name":"b3","first_run":[999,1000,1001]},\{"name":"b4","first_run":[999,1000,1001]},
    \{"name":"b5","first_run":[999,1000,1001]},\{"name":"b6","first_run":[799,800,801]},
    \{"name":"b7","first_run":[799,800,801]},\{"name":"b8","first_run":[799,800,801]},
    \{"name":"b9","first_run":[799,800,801]},\{"name":"b10","first_run":[799,800,801]},
    \{"name":"b11","first_run":[899,900,901]},\{"name":"b12","first_run":[899,900,901]},
    \{"name":"b13","first_run":[899,900,901]},\{"name":"b14","first_run":[989,990,991]},
    \{"name":"b15","first_run":[989,990,991]},
    \{"name":"b16","first_run":[989,990,991],"reruns":[[990,990,991]]}
  ],"references":[
    \{"level":1000,"builds_seen":5,"cause":"first","ceiling":1001},
    \{"level":800,"builds_seen":10,"cause":"improved","ceiling":801},
    \{"level":900,"builds_seen":13,"ceiling":901,"cause":\{"accepted":\{"reason":"safer",
      "slowdown":\{"level":900,"shape":"step","first_build":"b11","last_build":"b11"}}}}
  ],"noise":1000,"noise_ceiling":1200}}}
  """

// A thorough run damages the file, and checks that no command panics.
test "each command reads a history that has every part" with scenarios {
  scenarios.run(main, autostart: false, files: [(".creepwatch/ci.json", full_history)], () => {
    expect_ending(
      run_command("check"),
      1,
      "sort: 0.900ns -> 0.990ns (+10.0%), a step at build b14. Fix it, or accept it.",
    )
    expect_ending(
      run_command("history sort -m ci"),
      0,
      "after b13: reference raised, 0.800ns -> 0.900ns (+12.5%), for a step at build b11: safer",
    )
    expect run_command("compare -m ci --base b12", input: "sort 1ns 1ns 1ns").exit_code == 3
    expect run_command("record -m ci -b b17", input: "sort 1ns 1ns 1ns").exit_code == 1
    expect run_command("record --replace -m ci -b b12", input: "sort 1ns 1ns 1ns").exit_code == 1
    expect run_command("accept sort -m ci -r why").exit_code == 0
  })
}
