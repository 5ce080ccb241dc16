# Benchmark Creep Watch

`creepwatch` keeps benchmark history for each machine, and catches both sudden slowdowns and the
slow creep that comparing neighboring runs would miss. It compares each build with an anchored
reference, which confirmed improvements lower and only a written acceptance raises.

## Using it
Build it with `stet build`, and put tmp/main on your PATH as `creepwatch`.

After each build, give `record` a line for each benchmark: its name, and at least three timings in
`ns`, `us`, `ms` or `s`. It reads a file, or standard input. Here, five steady builds are followed by
five that are each 1% slower:

```sh
build=0
for ms in 100 100 100 100 100 101 102 103 104 105; do
  build=$((build + 1))
  echo "sort ${ms}ms ${ms}ms ${ms}ms" | creepwatch record --machine ci --build b$build
done
```
The last one prints:
```
machine ci
benchmark  build   median  reference  change  noise  verdict
sort       b10    105.0ms    100.0ms   +5.0%   0.0%  SLOWER

sort: 100.0ms -> 104.0ms (+4.0%), a drift over builds b6 to b10. Fix it, or accept it.
```
```sh
creepwatch check                      # the verdicts again, for each machine
creepwatch accept sort --machine ci --reason "the sort is stable now"
creepwatch history sort --machine ci  # every build, and every reference with its reason
```
The history is in .creepwatch/MACHINE.json, or in the folder that `--data` names.

| Exit code | Verdict | Meaning |
|-|-|-|
| 0 | learning, steady, faster? | There's no sign of a slowdown, or no reference yet. |
| 1 | SLOWER | A slowdown is confirmed. |
| 3 | unsure | Measure this build again, or the next one, as the output says. |
| 3 | slower? | A slowdown is likely, but one timing could change that. Measure on, or accept it. |
| 2 | | The command line, the input or the history has a mistake, or can't be read or written. |

A CI job shouldn't ignore exit 3. "slower?" never becomes an alarm just by lasting, so a real
slowdown can stay there until it's fixed or accepted.

## Replacing a build's bad timings
Recording a build again adds to its timings. If they were wrong, as with the wrong flags or on a busy
machine, give `record` the option `--replace`:
```sh
echo "sort 101ms 100ms 102ms" | creepwatch record --replace --machine ci --build b6
```
- **For each benchmark in the input,** this run takes the place of all the build's timings, reruns
  included. The build keeps its position, and other benchmarks keep their timings. A benchmark that
  doesn't have the build yet records it as usual.
- **It's never a retry,** and doing it twice is the same as doing it once. A run that was thrown away
  is forgotten, and counts as new if it's recorded later.
- **The reference follows,** if the one in force is a first or a lowered one, and the build is among
  the five that it was made from. It falls to the highest that one changed timing could take their
  median, so that a stray one can't tighten it. Its ceiling falls to the highest that two could.
  `history` shows it in the same line, and the same later builds vote on it. Accepted references,
  and those no longer in force, stay as they are.
- **It never raises the reference or its ceiling.** Each stays if it's lower already. Later builds
  can then show a slowdown, which you can `accept` with a reason.
- **The noise** isn't relearned until the next new build.

The benchmark is then judged as after any record, which may confirm an improvement. The output and
the exit codes are `record`'s, and input with a mistake is refused whole.

## Judging a change before it's merged
`creepwatch compare [FILE...] -m MACHINE [--base BUILD]...` judges one change against that machine's
history. It records nothing, so the history folder can be read-only. Each file is a separate
measurement, in `record`'s format, and gives a run to each benchmark that it names. `-`, or no file,
is standard input.
```
$ creepwatch compare run1 run2 run3 --machine ci --base b14
machine ci
benchmark  base  runs   median  vs-base  vs-reference  noise  verdict
parse      b14      3  12.00ms     0.0%        +20.0%   0.0%  steady
sort       b14      3  120.0ms   +19.4%        +20.0%   1.7%  SLOWER

parse: was already slower at b14.
sort: 100.5ms -> 120.0ms (+19.4%), slow in 3 of 3 runs.
```
- **The base** is the build that the change started from. Each benchmark takes the first `--base`
  that it has timings for, so you can list ancestors. With no `--base`, it takes its latest build.
- **Its reference** is the last one that `history` lists as set after the base or an earlier build,
  or else its first. Its noise is today's.
- **The baseline** is the slower of that reference and the base's median. Its ceiling is the slower
  of the reference's ceiling and the highest that one timing could take the base's median.
- **A run is slow** if its median is over 2% and over three deviations slower than the baseline.
- **`median`** is the median of the runs' medians, and `vs-base` and `vs-reference` are its changes.

The first verdict that fits applies. The exit code is the worst verdict's, or 2 for a mistake.

| Verdict | Exit code | When |
|-|-|-|
| learning | 0 | The benchmark has no reference yet. |
| no base | 3 | It has none of the named builds. |
| SLOWER | 1 | At least three runs, and more than half, are slow. That also holds by the ceilings, whichever one run is forgiven a timing. |
| slower? | 3 | At least three runs, and more than half, are slow. |
| unsure | 3 | It has under five runs, and at least half are slow. |
| faster? | 0 | The base's median is over 2% and over three deviations slower than more than half of the runs' medians. |
| steady | 0 | Otherwise. |

This CI job adds a run on each exit 3, up to five. It takes builds to be named by their commits, and
`run_benchmarks` to print the timings.
```sh
lost() { echo "can't find where this change began: fetch more of it, and of main" >&2; exit 2; }
start=$(git merge-base origin/main HEAD) || lost
if [ "$(git rev-parse --is-shallow-repository)" = true ]; then
  # If either history is cut off on the way back, git may have missed a later start.
  cut=$(git rev-list --max-parents=0 origin/main...HEAD) && [ -z "$cut" ] || lost
fi
commits=$(git rev-list --max-count=20 "$start") || lost
bases=$(echo "$commits" | sed 's/^/--base /')
runs=
for number in 1 2 3 4 5; do
  run_benchmarks > "run$number" || exit 2
  runs="$runs run$number"
  code=0
  creepwatch compare $runs --machine ci $bases || code=$?
  [ "$code" = 3 ] || break
done
exit "$code"
```
If it still exits with 3, a benchmark is "slower?" or has no base, and someone should look at it.

The clone needs `origin/main`, and the history of both it and the change back to where the change
began. A full clone has that, but `git clone --depth 1`, which many CI services use, doesn't. If the
job can't find where the change began, it exits with 2 before measuring. To mend such a clone, run
`git fetch --unshallow origin '+refs/heads/*:refs/remotes/origin/*'` first.

`compare` has limits:
- Small creep is left to `record`. A change that's within 2% or three deviations passes, however
  many came before it.
- Undoing an improvement that isn't confirmed yet can pass, since the reference is still the old one.
- An erratic base can hide a slowdown, if its median came out slow, or keep it at "slower?", if one
  timing could take it there. Recording another run of the base can settle that.

## How it decides
- **A build** counts as the median of its timings. Without `--replace`, recording it again adds to
  those timings. A run that it has already is ignored as a retry, and `record` says so on standard
  error.
- **The first reference** is the median of the first five builds.
- **Noise** is a standard deviation, learned from the last 40 builds. It follows how their medians
  change from one build to the next. Before the fortieth build, the spread within a run can widen it
  too. With a coarse timer, it's enough to allow for one tick. A change of up to 2% is always
  ignored, but small changes add up against the reference.
- **The ceilings** are limits on how high the noise and the reference could be if any one timing
  were different. They're near the noise and the reference, unless builds are few or erratic.
- **A slowdown** is named when 3 of the last 4 builds are over three deviations slower than the
  reference, or 8 of the last 10 are over two, and the latest is over two. It's confirmed, as an
  alarm, if that also holds by the ceilings, and no one timing is the deciding vote.
- **It's unsure** when one of those rules lacks a single build, when the latest build alone is over
  three deviations slower, or when a slowdown seems to have gone.
- **An improvement** is confirmed when five builds in a row are over two deviations faster, by the
  noise's ceiling. If one timing could spoil that, it takes six. The median of the last five becomes
  the reference.
- **A step** names one build, and **a drift** a range. The range is an estimate. Several steps are
  reported as one drift that covers them all, and a step that's small beside the noise as a short
  drift.
- **A reference kept from older timings** is said in place of a step or a drift, and names no build.
  That's when all five builds that the reference came from are now slow against it, and the
  slowdown's level isn't slow against their median. Slow means by over 2% and over three deviations.
  It happens when timings that were too fast are replaced, and `accept` ends it.

Too much noise hides a slowdown, which can happen in these ways:
- **Erratic medians.** If they jump about in many of the last 40 builds, that's learned as noise
  once there's no sign of a slowdown. So an erratic slowdown that's reverted can pass when it lands
  again, and so can a creep that gets more erratic as it goes.
- **Few builds.** A slowdown whose timings spread out can pass until the fortieth build.
- **A coarse timer.** A slowdown of one tick passes. Round timings count as a coarse timer's, if
  nearly all of those in the last 40 builds are multiples of one time.

## What's proved
The proofs are about a history in memory, and calls that return. Two gaps apply throughout:
- Reading the command line and the timings, choosing between a record and a replacement, printing a
  report and exiting with its code are only tested.
- The rules measure in deviations, and so take the noise as it was learned. Apart from one limit
  under "Lasting slowdowns", that the noise and its ceiling aren't too large is only tested.

Below, a build or a timing is only "slower" or "faster" if that's by over 2% as well.

**The reference**
- Neither recording nor replacing raises a reference, by however little. Only `accept` does, and
  only with a reason that has a letter or a digit.
- A benchmark can be accepted exactly when it's SLOWER or "slower?". The new reference is the median
  of the slow builds among the last five since the old one was set. Slow means by over two
  deviations. Accepting changes no build, no noise and no other benchmark.
- A reference that recording sets is the median of the last five builds. Three of them have each
  matched or beaten it with two timings.
- Recording confirms an improvement exactly when the last five builds all came after the reference,
  and are over two deviations faster, by the noise's ceiling. If one timing could spoil that, it
  takes six.
- A new reference's ceiling is no higher than its builds could reach with one timing changed. That
  means three of its five builds, or at least two for an accepted one. It can still be high enough to
  keep a real slowdown at "slower?".

**Stray timings**
- A slowdown takes three of the last ten builds, all since the reference was set, that each have two
  slower timings.
- If a benchmark is SLOWER, it would be SLOWER or "slower?" whatever any one timing in its history
  had been. The exception is that a stray can hide the first good build after a slowdown.
- If an improvement is confirmed, five of the last six builds would still be over two deviations
  faster than the old reference, whatever any one timing had been.
- Those two rules hold through each record, replacement and accept, until the stray decides whether
  a new reference is set, or whether a run is ignored as a retry. Nothing is proved about that stray
  afterwards.
- A correction never lowers a reference below the median that its five builds would have, whatever
  any one timing had been.
- A stray can still lower the reference in two ways. It can decide whether five fast builds are
  enough, and it can shift a new reference as far as another of its builds' medians. Replacing the
  stray doesn't raise the reference again.

**Builds**
- After a record without `--replace`, each benchmark in the input has its run under that build, and
  the other benchmarks are unchanged. Within a benchmark, every earlier run is kept and nothing else
  is added.
- A history that was loaded lists each build once, and recording and replacing keep it so.

**Replacing a build**
- In each benchmark in the input, the build has just the new run, and keeps its position. The other
  builds and the other benchmarks are unchanged.
- Replacing twice leaves a benchmark's history as replacing once does. Replacing a build that it
  doesn't have is the same as recording it, and otherwise the noise and its ceiling are unchanged.
- The reference in force and its ceiling are corrected exactly as described above, so neither rises,
  and no earlier one changes. Three of its five builds have each matched or beaten a lowered level
  with two timings. An improvement is then confirmed by the same rule as for any record.

**Lasting slowdowns**
- A benchmark is SLOWER or "slower?" if its last three builds are each over three deviations slower,
  or its last eight over two. Only builds since the reference was set count.
- It's SLOWER if they're that slow by the ceilings too, and no one timing could change that: either
  each has a slow timing to spare, or the build before them is that slow as well.
- A slowdown names no build exactly when it's "a reference kept from older timings", as described
  above. Printing those words is only tested.
- The noise doesn't rise while a benchmark is "unsure", "slower?" or SLOWER. Its ceiling doesn't rise
  during an alarm, and a new build never leaves it higher than if it were learned afresh.
- Noise that's learned from 39 builds or more has a limit, however their timings spread. If most of
  their medians are within some step of the one before, it's at most 2.5 times that step, or else
  it's the allowance for a coarse timer. Steps are in logarithms. Working those out, and the
  allowance, are only tested.
- A machine's report has the exit code 1 exactly when one of its benchmarks has an alarm, and 0
  exactly when none is SLOWER, "slower?" or "unsure". What makes one unsure, choosing the
  benchmarks and combining machines are only tested.
- Once a benchmark has a reference, its verdict and its exit code agree with the first table above.

**Comparing a change**
- `compare` uses files only to read them.
- SLOWER and "slower?" take three runs in which most timings are over 2% slower than the base's
  median.
- A benchmark's base, reference, noise and verdict are the ones that are described above.
- If a change is SLOWER, it would be SLOWER or "slower?" whatever one timing in its runs and one in
  the history had been, for any base. That stops where the rules under "Stray timings" do, so a stray
  that decides whether an improvement is confirmed also decides whether undoing it is an alarm.
- The report has the exit code 1 exactly when a benchmark is SLOWER, and 0 exactly when each is
  learning, steady or "faster?". In a row that has a base, the verdict is one that goes with its exit
  code. Gathering the runs and the bases from the command line, the refusals, the rest of the table
  and the remarks are only tested.

**Saving**
- A file is only ever written by the library's all-or-nothing update. That a command saves all of
  its benchmarks in one such update is only tested.

## What's checked at run time
A new reason must have a letter or a digit, and a saved one can't be blank. A history file is refused
if it belongs to another machine, if it lists a build of a benchmark more than once, or if its
reference rises without an acceptance. The rest is taken on trust, so editing a file's noise, its
ceilings or a reference's level can silence an alarm.

## What's only tested
- That machines don't affect each other. Each has its own file, and is judged by itself.
- That the noise is a good estimate and its ceiling is near it, the rules when some of the builds
  aren't slow (3 of 4, and 8 of 10), and the range of builds. In seeded trials, noise alone names a
  slowdown in at most 3 of 100 histories of 100 builds.
- That from the fortieth build, a lasting slowdown of over 5% is reported in medians with 0.5% of
  jitter, however the timings spread, and that a history saved with too much noise recovers at its
  next new build.
- That a coarse timer keeps its allowance, and that round timings from a finer one lose theirs.
- That a large step keeps its alarm. In seeded trials with about 2% of noise, a step of 20% to 30% is
  SLOWER at every build from b31 to b60. While builds are few, it may go back to "slower?".
- Reading timings, passing them and the history between the commands and the file, and the output,
  including the count of ignored runs, and that a replacement reports none.
- That a save is all or nothing through kills, power cuts and failing disks, and that commands can
  run at the same time.
- That `compare` works on a read-only history, that the order of its files doesn't matter, and the
  CI job above, in full and shallow clones.
- Size. A history of two million timings is 33 MB, and a record on it takes about 0.2 s and 170 MB,
  with or without `--replace`.
  Comparing 1,000 runs with it, given 20,000 bases, takes about 0.3 s and 120 MB.
