# Benchmark Creep Watch

A program that gets 1% slower every week never fails a comparison with its previous build.
`creepwatch` is a command that catches that slow creep, and sudden slowdowns too. You give it your
benchmarks' timings after each build. It keeps a history for each machine, learns how noisy each
benchmark is, and compares every build with a fixed time, called the reference. A confirmed
improvement lowers the reference, and only you can raise it, by accepting a slowdown with a reason.

## Recording builds
Run `stet build`, and put tmp/main on your PATH as `creepwatch`. The examples below follow on from
each other, so run them in order, in an empty folder.

After each build, give `record` a line for each benchmark. A line has the benchmark's name and at
least three timings, each with the unit `ns`, `us`, `ms` or `s`. Those timings are called a run.
`record` reads a file or standard input, and refuses all of it if there's a mistake. It prints its
verdicts, and `check` prints them again later.

Here, five steady builds are followed by five that are each 1% slower:
```sh
build=0
for ms in 100 100 100 100 100 101 102 103 104 105; do
  build=$((build + 1))
  echo "sort ${ms}ms ${ms}ms ${ms}ms" | creepwatch record --machine ci --build b$build > /dev/null
done
creepwatch check
```
```text
machine ci
benchmark  build   median  reference  change  noise  verdict
sort       b10    105.0ms    100.0ms   +5.0%   0.0%  SLOWER

sort: 100.0ms -> 104.0ms (+4.0%), a drift over builds b6 to b10. Fix it, or accept it.
```
The history is saved in .creepwatch/MACHINE.json, or in the folder that `--data` names. Both
commands exit with the code of their worst verdict.

| Exit code | Verdict | Meaning |
|-|-|-|
| 0 | learning, steady, faster? | There's no sign of a slowdown, or no reference yet. |
| 1 | SLOWER | A slowdown is confirmed. |
| 3 | unsure | Measure this build again, or the next one, as the output says. |
| 3 | slower? | A slowdown is likely, but one timing could change that. Measure on, or accept it. |
| 2 | | The command line, the input or the history has a mistake, or can't be read or written. |

A CI job shouldn't ignore exit 3. "slower?" never becomes an alarm just by lasting, so a real
slowdown can stay there until it's fixed or accepted.

## Accepting a slowdown
If a benchmark is SLOWER or "slower?" for a good reason, `accept` makes the slowdown's level its new
reference. The reason must have a letter or a digit.
```sh
creepwatch accept sort --machine ci --reason "a stable sort"
```
```text
sort: reference raised, 100.0ms -> 104.0ms (+4.0%), for a drift over builds b6 to b10: a stable sort
```
`creepwatch history sort --machine ci` then lists every build, and every reference with its reason.

## Replacing a build's bad timings
Recording a build again adds to its timings, unless it has that very run, which is then ignored as a
retry. If they were wrong, as with the wrong flags or on a busy machine, give `record` the option
`--replace`:
```sh
echo "sort 103ms 104ms 105ms" | creepwatch record --replace --machine ci --build b10
```
```text
machine ci
benchmark  build   median  reference  change  noise  verdict
sort       b10    104.0ms    104.0ms    0.0%   0.0%  steady
```
- **For each benchmark in the input,** this run takes the place of all the build's timings, reruns
  included. The build keeps its position, and other benchmarks keep their timings. A benchmark that
  doesn't have the build yet records it as usual.
- **It's never a retry,** and doing it twice is the same as doing it once. A run that was thrown
  away is forgotten, and counts as new if it's recorded later.
- **The reference follows,** if the one in force is a first or a lowered one, and the build is among
  the five that it was made from. It falls to the highest that one changed timing could take their
  median, so that a stray one can't tighten it. Its ceiling falls to the highest that two could.
  `history` shows it in the same line, and the same later builds vote on it. Accepted references,
  and those no longer in force, stay as they are.
- **It never raises the reference or its ceiling.** Each stays if it's lower already. Later builds
  can then show a slowdown, which you can `accept` with a reason.
- **The noise** and its ceiling aren't relearned until the next new build.

The benchmark is then judged as after any record, which may confirm an improvement. The noise and
the ceilings are explained under "How it decides".

## Judging a change before it's merged
`compare` judges one change against a machine's history. It records nothing, so the history folder
can be read-only. Each file that you give it is a separate measurement, in `record`'s format, and
has a run for each benchmark that it names. With `-`, or no file, it reads standard input.
```sh
echo "sort 119ms 120ms 121ms" > run1
echo "sort 121ms 122ms 123ms" > run2
echo "sort 117ms 118ms 119ms" > run3
creepwatch compare run1 run2 run3 --machine ci --base b10
```
```text
machine ci
benchmark  base  runs   median  vs-base  vs-reference  noise  verdict
sort       b10      3  120.0ms   +15.4%        +15.4%   0.0%  SLOWER

sort: 104.0ms -> 120.0ms (+15.4%), slow in 3 of 3 runs.
```
- **The base** is the build that the change started from. Each benchmark takes the first `--base`
  that it has timings for, so you can list ancestors. With no `--base`, it takes its latest build.
- **Its reference** is the last one that `history` lists as set after the base or an earlier build,
  or else its first. Its noise is today's.
- **The baseline** is the slower of that reference and the base's median. Its ceiling is the slower
  of the reference's ceiling and the highest that one timing could take the base's median.
- **A run is slow** if its median is over 2% and over three deviations slower than the baseline.
- **`median`** is the median of the runs' medians, and `vs-base` and `vs-reference` are its changes.
- **"Was already slower"** is said of a change that passes, if its base is slow against its
  reference.

The first verdict that fits applies. The exit code is the worst verdict's, or 2 for a mistake.

| Verdict | Exit code | When |
|-|-|-|
| learning | 0 | The benchmark has no reference yet. |
| no base | 3 | It has none of the named builds. |
| SLOWER | 1 | At least three runs, and more than half, are slow. That also holds by the ceilings, whichever one run is forgiven a timing. |
| slower? | 3 | At least three runs, and more than half, are slow. |
| unsure | 3 | It has under five runs, and at least half are slow. |
| faster? | 0 | The base's median is over 2% and over three deviations slower than more than half of the runs' medians. |
| steady | 0 | Otherwise. |

### A CI job
This CI job adds a run on each exit 3, up to five. It takes builds to be named by their commits, and
`run_benchmarks` to print the timings.
```sh
lost() { echo "can't find where this change began: fetch more of it, and of main" >&2; exit 2; }
start=$(git merge-base origin/main HEAD) || lost
if [ "$(git rev-parse --is-shallow-repository)" = true ]; then
  # If either history is cut off on the way back, git may have missed a later start.
  cut=$(git rev-list --max-parents=0 origin/main...HEAD) && [ -z "$cut" ] || lost
fi
commits=$(git rev-list --max-count=20 "$start") || lost
bases=$(echo "$commits" | sed 's/^/--base /')
runs=
for number in 1 2 3 4 5; do
  run_benchmarks > "run$number" || exit 2
  runs="$runs run$number"
  code=0
  creepwatch compare $runs --machine ci $bases || code=$?
  [ "$code" = 3 ] || break
done
exit "$code"
```
If it still exits with 3, a benchmark is "slower?" or has no base, and someone should look at it.

The clone needs `origin/main`, and the history of both it and the change back to where the change
began. A full clone has that, but `git clone --depth 1`, which many CI services use, doesn't. If the
job can't find where the change began, it exits with 2 before measuring. To mend such a clone, run
`git fetch --unshallow origin '+refs/heads/*:refs/remotes/origin/*'` first.

## How it decides
- **A build** counts as the median of its timings. Without `--replace`, recording it again adds to
  those timings. A run that it has already is ignored as a retry, and `record` says so on standard
  error.
- **The first reference** is the median of the first five builds.
- **Noise** is a standard deviation, or "deviation" for short, learned from the last 40 builds. It
  follows how their medians change from one build to the next. Before the fortieth build, the spread
  within a run can widen it too. With a coarse timer, it's enough to allow for one tick. A change of
  up to 2% is always ignored, but small changes add up against the reference.
- **The ceilings** are limits on how high the noise and the reference could be if any one timing
  were different. They keep a stray timing, which is one that's wrong by any amount, from raising an
  alarm. They're near the noise and the reference, unless builds are few or erratic.
- **A slowdown** is named when 3 of the last 4 builds are over three deviations slower than the
  reference, or 8 of the last 10 are over two, and the latest is over two. It's confirmed, as an
  alarm, if that also holds by the ceilings, and no one timing is the deciding vote.
- **It's unsure** when one of those rules lacks a single build, when the latest build alone is over
  three deviations slower, or when a slowdown seems to have gone.
- **An improvement** is confirmed when five builds in a row are over two deviations faster, by the
  noise's ceiling. If one timing could spoil that, it takes six. The median of the last five becomes
  the reference.
- **A slowdown's level** is the median of the slow builds among the last five since the reference
  was set. Slow here means by over two deviations.
- **A step** names one build, and **a drift** a range. The range is an estimate. Several steps are
  reported as one drift that covers them all, and a step that's small beside the noise as a short
  drift.
- **A reference kept from older timings** is said in place of a step or a drift, and names no build.
  That's when all five builds that the reference came from are now slow against it, and the
  slowdown's level isn't slow against their median. Slow means by over 2% and over three deviations.
  It happens when timings that were too fast are replaced, and `accept` ends it.

## Limits
Too much noise hides a slowdown, which can happen in these ways:
- **Erratic medians.** If they jump about in many of the last 40 builds, that's learned as noise
  once there's no sign of a slowdown. So an erratic slowdown that's reverted can pass when it lands
  again, and so can a creep that gets more erratic as it goes.
- **Few builds.** A slowdown whose timings spread out can pass until the fortieth build.
- **A coarse timer.** A slowdown of one tick passes. Round timings count as a coarse timer's, if
  nearly all of those in the last 40 builds are multiples of one time.

It can also complain when nothing has changed:
- **Builds that fall at two levels,** as with two kinds of runner, aren't learned as noise, and can
  raise false alarms.
- **A large, noisy suite** often exits with 3, since that only takes a doubt about one benchmark.

A reference can end up where you don't expect it:
- **After a partial fix,** `accept` takes the slowdown's level, and not the latest build's. With a
  reference of 100ms and builds of 200ms, 200ms, 200ms and 110ms, it sets 200ms. That level can also
  lag a drift, and a drift that goes on raises a new alarm.
- **An accepted level outlives its timings.** It stays even if you replace the builds that it came
  from.
- **A stray timing can still lower it** in two ways. It can decide whether five fast builds are
  enough, and it can shift a new reference as far as another of its builds' medians. Replacing the
  stray doesn't raise the reference again.
- **Its ceiling** can be high enough to keep a real slowdown at "slower?".

Names and history files are mostly taken as they're written:
- **Names that look the same can differ.** A byte order mark inside joined input, as from `cat a b`,
  or another spelling of an accent, makes a second benchmark that looks like the first.
- **An edited history can silence an alarm.** A file is refused if it belongs to another machine, if
  it lists a build of a benchmark twice, if its reference rises without an acceptance, or if a saved
  reason is blank. Its references and their ceilings are taken on trust, and so is its noise until
  the next new build.

`compare` has limits of its own:
- Small creep is left to `record`. A change that's within 2% or three deviations passes, however
  many came before it.
- Undoing an improvement that isn't confirmed yet can pass, since the reference is still the old
  one.
- An erratic base can hide a slowdown, if its median came out slow, or keep it at "slower?", if one
  timing could take it there. Recording another run of the base can settle that.

## What's proved
Stet's compiler proves these rules for every history in memory, and every call that returns. They
measure in deviations, so they take the noise as it was learned. `stet prove --list-claims` prints
their exact terms.

- **Only you can raise a reference.** Recording and replacing never do. `accept` works exactly when
  a benchmark is SLOWER or "slower?". It saves your reason and the slowdown's level, and changes no
  build, no noise and no other benchmark.
- **Only a confirmed improvement or a correction lowers it,** exactly as described above. A new
  reference's ceiling is no higher than its builds could reach with one timing changed. That means
  three of its five, or at least two for an accepted one.
- **A lasting slowdown is reported,** however slowly it came. Lasting means that the last three
  builds since the reference was set are over three deviations slower, or the last eight are over
  two, and over 2% either way. It's SLOWER if they're that slow by the ceilings too, and either each
  has a slow timing to spare or the build before them is as slow. It names no build exactly when
  it's "a reference kept from older timings".
- **The noise doesn't rise** while a benchmark is "unsure", "slower?" or SLOWER, nor its ceiling
  during an alarm. From the fortieth build, if most medians are within some step of the one before,
  the noise is at most 2.5 times that step, or else it's the allowance for a coarse timer.
- **One stray timing raises no alarm.** A slowdown takes three of the last ten builds, each with two
  slower timings. A benchmark or a change that's SLOWER would be SLOWER or "slower?" whatever any
  one timing had been. The exception is that a stray can hide the first good build after a slowdown.
- **One stray timing invents no improvement.** If one is confirmed, five of the last six builds
  would be fast whatever any one timing had been. Nor does a stray take a corrected reference below
  the median that its builds would have.
- **Recording loses no run,** and adds only the runs that you gave it. A build is listed once.
- **Replacing changes no other build's timings,** and leaves the build in its place with just the
  new run. Doing it twice is the same as doing it once.
- **`compare` only reads files,** and its base, reference, noise and verdict are the ones described
  above. It only blames a change that has three runs over 2% slower than its base's median.
- **A machine's report has the exit code of its worst verdict,** as the two tables give it.
- **A file is only ever written by an all-or-nothing update,** which Stet's library provides.

The proofs about alarms and improvements follow a stray timing until it decides whether a reference
is set, or whether a run is ignored as a retry, and say nothing about it afterwards. So a stray that
decides whether an improvement is confirmed also decides whether undoing it is an alarm.

## What's only tested
- **Input and output** are only tested. That covers reading the command line and the timings,
  passing them and the history between the commands and the file, choosing the benchmarks, combining
  machines, printing reports and remarks, counting ignored runs, and exiting with the report's code.
  It also covers `compare`'s refusals, its indifference to the order of its files, the examples
  above, and the CI job in full and shallow clones.
- **Saving** is tested through kills, power cuts and failing disks, and with commands that run at
  the same time. Tests also show that a command saves all of its benchmarks at once, that `compare`
  works on a read-only history, and that machines don't affect each other.
- **The noise** is only tested to be a good estimate, with a ceiling that's near it. The same goes
  for working out the steps between medians, which are in logarithms, and for the allowance that a
  coarse timer keeps and round timings from a finer one lose. A history that was saved with too much
  noise is tested to recover at its next new build.
- **Mixed builds,** where only 3 of 4 or 8 of 10 are slow, are only tested. So are what makes a
  benchmark "unsure", and the range of builds that a slowdown names.
- **False alarms** are measured in seeded trials, where noise alone names a slowdown in at most 3 of
  100 histories of 100 builds. That comes from those trials and isn't a bound, so you may see more.
- **Real slowdowns** are tried in the same way. From the fortieth build, a lasting one of over 5% is
  reported in medians with 0.5% of jitter, however the timings spread. In about 2% of noise, a step
  of 20% to 30% is SLOWER at every build from b31 to b60, though it may go back to "slower?"
  earlier.
- **Large histories** are tested too. One of two million timings is 33 MB, and a record on it takes
  about 0.2 s and 170 MB, with or without `--replace`. Comparing 1,000 runs with it, given 20,000
  bases, takes about 0.3 s and 120 MB.

NOTES.md has the finer rules, and AGENTS.md says where things are in the code.
