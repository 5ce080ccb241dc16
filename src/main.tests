// These tests run the real main on a simulated machine.
import server/scenarios {
  CommandResult, check_all_or_nothing, check_concurrent, read_file, run_command, write_file,
}

fn with_tool(scene: fn()) {
  scenarios.run(main, autostart: false, files: [("timings", "sort 9ms 10ms 11ms\n")], scene)
}

// Records builds of `sort` that took these milliseconds, and returns the last one's result.
fn record_builds(first_number: Int, times: [Int], machine: Str = "ci") -> CommandResult {
  var last = CommandResult {}
  for at, time in times {
    last = run_command(
      "record -m {machine} -b b{first_number + at}",
      input: "sort {time}ms {time}ms {time}ms",
    )
  }

  last
}

fn refusal(message: Str) -> CommandResult {
  CommandResult { exit_code: 2, stderr: "creepwatch: {message}\n" }
}

fn saved(machine: Str = "ci") -> Text? { read_file(".creepwatch/{machine}.json") }

test "a record that's sent again changes nothing" with scenarios {
  with_tool(() => {
    first = run_command("record timings -m ci -b b1")
    before = saved()
    expect first.exit_code == 0 and before is not none
    expect run_command("record timings -m ci -b b1") == first
    expect saved() == before
  })
}

test "input with a mistake is refused whole" with scenarios {
  with_tool(() => {
    expect run_command("record -m ci -b b1", input: "sort 1s 1s 1s\nscan 1s 1s")
      == refusal("scan has 2 timings, and needs at least 3")
    expect run_command("record gone -m ci -b b1") == refusal("\"gone\": no such file or folder")
    expect run_command("record timings -m ../ci -b b1").exit_code == 2
    expect saved() is none
  })
}

test "one machine's timings don't touch another's history" with scenarios {
  with_tool(() => {
    _ = record_builds(1, [100, 100])
    before = saved()
    _ = record_builds(1, [900, 900, 900], machine: "laptop")
    expect saved() == before

    write_file(".creepwatch/laptop.json", before else panic("it was saved"))
    expect record_builds(4, [900], machine: "laptop")
      == refusal("laptop.json has the history of another machine, ci")
  })
}

test "a damaged history is reported and left alone" with scenarios {
  with_tool(() => {
    _ = record_builds(1, [100])
    write_file(".creepwatch/ci.json", "\{")
    refused = record_builds(2, [100])
    expect refused.exit_code == 2 and refused.stderr.contains("ci.json can't be read")
    expect saved() == "\{"
  })
}

table Concurrent | arguments: Str {
  next_build     | "record timings -m ci -b b9"
  other_build    | "record timings -m ci -b b10"
  other_machine  | "record timings -m laptop -b b9"
}

test "two commands at once act as if one ran after the other" with scenarios {
  with_tool(() => check_concurrent(each(Concurrent.all).arguments, each(Concurrent.all).arguments))
}

test "whatever fails, a record is saved whole or not at all" with scenarios {
  with_tool(() => {
    _ = record_builds(1, [10, 10, 10, 10])
    check_all_or_nothing("record timings -m ci -b b5")
  })
}
