// Tests the history files: which ones open, which are refused, and that saving loses nothing.
import server/scenarios { check_all_or_nothing, check_concurrent, run_command, write_file }
import ../main { anchor, record_builds, refusal, saved, with_tool }
import ./histories {
  first, flat, saved_series, without_ceilings, write_history, write_unreadable_acceptance,
}

test "--data chooses the history folder" with scenarios {
  with_tool(() => {
    recorded = run_command("--data bench/history record timings -m ci -b b1")
    expect run_command("check --data bench/history") == recorded
    expect recorded.exit_code == 0 and saved() is none
  })
}

test "a history that was saved before there were ceilings keeps its alarm" with scenarios {
  with_tool(() => {
    sort = saved_series(flat(5, 1000) + flat(3, 1200), [first(1000)], noise: 10_000)
    write_history([("sort", without_ceilings(sort))])
    expect saved()?.contains("ceiling") == false
    expect run_command("check").exit_code == 1
    expect run_command("record -m ci -b b9", input: "sort 1.2ms 1.2ms 1.2ms").exit_code == 1
  })
}

test "a history that has a reason that nobody can read still opens" with scenarios {
  with_tool(() => {
    write_unreadable_acceptance()
    expect run_command("check").exit_code == 1
    expect run_command("history sort -m ci").exit_code == 0
    expect run_command("record -m ci -b b12", input: "sort 150ms 150ms 150ms").exit_code == 1
    expect run_command("accept sort -m ci -r why").exit_code == 0
    expect saved()?.contains("\u{200b}") == true
  })
}

test "a damaged history is reported and left alone" with scenarios {
  with_tool(() => {
    _ = record_builds(1, [100])
    write_file(".creepwatch/ci.json", "\{")
    refused = record_builds(2, [100])
    expect refused.exit_code == 2 and refused.stderr.contains("ci.json can't be read")
    expect saved() == "\{"
  })
}

test "a history whose reference got slower without a reason is refused" with scenarios {
  with_tool(() => {
    _ = record_builds(1, anchor + [80, 80, 80, 80, 80])
    text = saved() else panic("it was saved")
    write_file(".creepwatch/ci.json", text.replace(`"level":80`, `"level":180`))
    expect run_command("check").stderr.contains("ci.json can't be read")
  })
}

test "a history that lists a build more than once is refused, and left alone" with scenarios {
  with_tool(() => {
    _ = record_builds(1, anchor + [120, 120, 120])
    text = saved() else panic("it was saved")
    repeated = each("b6", "b1")
    merged = text.replace("b7", repeated).replace("b8", each(repeated, "b8"))
    write_file(".creepwatch/ci.json", merged)
    command =
      each("check", "history sort -m ci", "accept sort -m ci -r why", "record timings -m ci -b b9")
    expect run_command(command)
      == refusal("ci.json lists the build {repeated} of sort more than once")
    expect saved() == merged
  })
}

test "one machine's timings don't touch another's history" with scenarios {
  with_tool(() => {
    _ = record_builds(1, [100, 100])
    before = saved()
    _ = record_builds(1, [900, 900, 900], machine: "laptop")
    expect saved() == before

    write_file(".creepwatch/laptop.json", before else panic("it was saved"))
    expect record_builds(4, [900], machine: "laptop")
      == refusal("laptop.json has the history of another machine, ci")
  })
}

table Concurrent | arguments: Str {
  next_build     | "record timings -m ci -b b9"
  other_build    | "record timings -m ci -b b10"
  replace        | "record timings --replace -m ci -b b9"
  other_machine  | "record timings -m laptop -b b9"
  check          | "check"
  accept         | "accept sort -m ci -r why"
}

test "two commands at once act as if one ran after the other" with scenarios {
  set_time_limit(120s)
  with_tool(() => {
    _ = record_builds(1, anchor + [120, 120, 120])
    check_concurrent(each(Concurrent.all).arguments, each(Concurrent.all).arguments)
  })
}

test "whatever fails, a record is saved whole or not at all" with scenarios {
  with_tool(() => {
    _ = record_builds(1, [10, 10, 10, 10])
    check_all_or_nothing("record timings -m ci -b b5")
  })
}

test "whatever fails, a replacement and its correction are saved whole or not at all"
    with scenarios {
  with_tool(() => {
    _ = record_builds(1, [20, 20, 20, 10, 10])
    check_all_or_nothing("record timings --replace -m ci -b b1")
  })
}

test "whatever fails, an acceptance is saved whole or not at all" with scenarios {
  with_tool(() => {
    _ = record_builds(1, anchor + [120, 120, 120])
    check_all_or_nothing("accept sort -m ci -r why")
  })
}
