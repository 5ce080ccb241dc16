# Benchmark Creep Watch

`creepwatch` keeps benchmark history for each machine, and catches both sudden slowdowns and the
slow creep that comparing neighboring runs would miss. It compares each build with an anchored
reference, which confirmed improvements lower and only a written acceptance raises.

## Using it
Build it with `stet build`, and put tmp/main on your PATH as `creepwatch`.

After each build, give `record` a line for each benchmark: its name, and at least three timings in
`ns`, `us`, `ms` or `s`. It reads a file, or standard input. Here, five steady builds are followed by
five that are each 1% slower:

```sh
build=0
for ms in 100 100 100 100 100 101 102 103 104 105; do
  build=$((build + 1))
  echo "sort ${ms}ms ${ms}ms ${ms}ms" | creepwatch record --machine ci --build b$build
done
```
The last one prints:
```
machine ci
benchmark  build   median  reference  change  noise  verdict
sort       b10    105.0ms    100.0ms   +5.0%   0.0%  SLOWER

sort: 100.0ms -> 104.0ms (+4.0%), a drift over builds b6 to b10. Fix it, or accept it.
```
```sh
creepwatch check                      # the verdicts again, for each machine
creepwatch accept sort --machine ci --reason "the sort is stable now"
creepwatch history sort --machine ci  # every build, and every reference with its reason
```
The history is in .creepwatch/MACHINE.json, or in the folder that `--data` names.

| Exit code | Verdict | Meaning |
|-|-|-|
| 0 | learning, steady, faster? | There's no sign of a slowdown, or no reference yet. |
| 1 | SLOWER | A slowdown is confirmed. |
| 3 | unsure | Measure this build again, or the next one, as the output says. |
| 3 | slower? | A slowdown is likely, but one timing could change that. Measure on, or accept it. |
| 2 | | The command line, the input or the history has a mistake, or can't be read or written. |

A CI job shouldn't ignore exit 3. "slower?" never becomes an alarm just by lasting, so a real
slowdown can stay there until it's fixed or accepted.

## How it decides
- **A build** counts as the median of its timings. Recording it again adds to those timings. A run
  that it has already is ignored as a retry, and `record` says so on standard error.
- **The first reference** is the median of the first five builds.
- **Noise** is a standard deviation, learned from the last 40 builds. A change of up to 2% is always
  ignored, but small changes add up against the reference.
- **The ceilings** are limits on how high the noise and the reference could be if any one timing
  were different. They're near the noise and the reference, unless builds are few or erratic.
- **A slowdown** is named when 3 of the last 4 builds are over three deviations slower than the
  reference, or 8 of the last 10 are over two, and the latest is over two. It's confirmed, as an
  alarm, if that also holds by the ceilings, and no one timing is the deciding vote.
- **It's unsure** when one of those rules lacks a single build, when the latest build alone is over
  three deviations slower, or when a slowdown seems to have gone.
- **An improvement** is confirmed when five builds in a row are over two deviations faster, by the
  noise's ceiling. If one timing could spoil that, it takes six. The median of the last five becomes
  the reference.
- **A step** names one build, and **a drift** a range. The range is an estimate. Several steps are
  reported as one drift that covers them all, and a step that's small beside the noise as a short
  drift.

## What's proved
The proofs are about a history in memory, and calls that return. Below, "slower" and "faster" always
mean by over 2% as well.

**The reference**
- Recording never makes a reference slower. Every rise of a reference has an acceptance with its
  reason, and no command but `accept` calls the code that accepts. That code only succeeds with a
  reason that has a letter or a digit.
- Accepting a benchmark succeeds exactly when it has a slowdown to name. It sets the median of those
  of the last five builds, since the reference was set, that are over two deviations slower. It
  changes no build and no other benchmark.
- A reference that recording sets is the median of the last five builds, and three of them have each
  matched or beaten it with two timings. It's lowered exactly when all five came after the old one,
  and are over two deviations faster, by the noise's ceiling, and either each has a fast timing to
  spare or a sixth build before them qualifies too.
- No new reference has a ceiling that's too high. For a first or an improved one, changing one timing
  could take three of its five builds up to the ceiling. For an accepted one that's two of the last
  five builds, or three if four of them are slow by the ceilings with a timing to spare. Accepting
  changes neither the noise nor its ceiling.

**Stray timings**
- A slowdown takes three of the last ten builds, all since the reference was set, that each have two
  slower timings.
- Take two histories that differ in the value of one timing, in any build. If one has an alarm, the
  other names a slowdown too, whatever the stray did to the noise or to the reference's level. The
  one exception is when the other's latest build is its first good one after a slowdown, so a stray
  can hide a fix for one build.
- If one of them lowers the reference, then five of the last six builds are over two deviations
  faster than its old reference in the other too, by that one's own noise.
- Those two proofs follow the histories from their first build, through each record and accept. They
  stop once one has a new reference that the other doesn't, or ignores a repeated run that the other
  keeps. So a stray can still decide whether five fast builds are enough, and can shift a new level
  among the builds that it's made from.

**Builds**
- After a record, each benchmark in the input has its run under that build, and the other benchmarks
  are unchanged. Within a benchmark, every earlier run is kept and nothing else is added.
- A history that was loaded lists each build once, and recording keeps it so.

**Lasting slowdowns**
- If most timings in each of the last three builds are over three deviations slower, or in each of
  the last eight over two, all since the reference was set, then a slowdown is named. It's an alarm
  if they're that slow by the ceilings too, and either the build before them is as well or each has
  a slow timing to spare. That the noise and its ceiling aren't too large is only tested.
- The noise doesn't rise while there's any sign of a slowdown. Its ceiling doesn't rise during an
  alarm, and a new build never leaves it higher than if it were learned afresh.
- A machine's report has the exit code 1 exactly when one of its benchmarks has an alarm, and 0
  exactly when none is SLOWER, "slower?" or "unsure". What makes one unsure, choosing the
  benchmarks and combining machines are only tested.
- The verdict in the row of a benchmark that has a reference is one that the table above gives for
  its exit code. "learning" and the printing of the rows are only tested.

**Saving**
- A file is only ever written by the library's all-or-nothing update, at most once for each change.

## What's checked at run time
A new reason must have a letter or a digit, and a saved one can't be blank. A history file is refused
if it belongs to another machine, if it lists a build of a benchmark more than once, or if its
reference rises without an acceptance. The noise and the ceilings in a file are taken on trust.

## What's only tested
- That machines don't affect each other. Each has its own file, and is judged by itself.
- That the noise is a good estimate and its ceiling is near it, the rules when some of the builds
  aren't slow (3 of 4, and 8 of 10), and the range of builds. In seeded trials, noise alone names a
  slowdown in at most 3 of 100 histories of 100 builds.
- That a large step keeps its alarm. In seeded trials with about 2% of noise, a step of 20% to 30% is
  SLOWER at every build from b31 to b60. While builds are few, it may go back to "slower?".
- Reading timings, passing them and the history between the commands and the file, and the output,
  including the count of ignored runs.
- That a save is all or nothing through kills, power cuts and failing disks, and that commands can
  run at the same time.
- Size. A history of two million timings is 33 MB, and a record on it takes about 0.2 s and 170 MB.
