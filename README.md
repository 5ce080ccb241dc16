# Benchmark Creep Watch

`creepwatch` keeps benchmark history for each machine, and catches both sudden slowdowns and the
slow creep that comparing neighboring runs would miss. It compares each build with an anchored
reference, which confirmed improvements lower and only a written acceptance raises.

## Using it
Build it with `stet build`, and put tmp/main on your PATH as `creepwatch`.

After each build, give `record` a line for each benchmark: its name, and at least three timings in
`ns`, `us`, `ms` or `s`. It reads a file, or standard input. Here, five steady builds are followed by
five that are each 1% slower:

```sh
build=0
for ms in 100 100 100 100 100 101 102 103 104 105; do
  build=$((build + 1))
  echo "sort ${ms}ms ${ms}ms ${ms}ms" | creepwatch record --machine ci --build b$build
done
```
The last one prints:
```
machine ci
benchmark  build   median  reference  change  noise  verdict
sort       b10    105.0ms    100.0ms   +5.0%   0.0%  SLOWER

sort: 100.0ms -> 104.0ms (+4.0%), a drift over builds b6 to b10. Fix it, or accept it.
```
```sh
creepwatch check                      # the verdicts again, for each machine
creepwatch accept sort --machine ci --reason "the sort is stable now"
creepwatch history sort --machine ci  # every build, and every reference with its reason
```
The history is in .creepwatch/MACHINE.json, or in the folder that `--data` names.

| Exit code | Verdict | Meaning |
|-|-|-|
| 0 | learning, steady, faster? | There's no sign of a slowdown, or no reference yet. |
| 1 | SLOWER | A slowdown is confirmed. |
| 3 | unsure | Measure this build again, or the next one, as the output says. |
| 2 | | The command line, the input or the history has a mistake, or can't be read or written. |

## How it decides
- **A build** counts as the median of its timings. Recording it again adds to those timings.
- **The first reference** is the median of the first five builds.
- **Noise** is a standard deviation, learned from the last 40 builds. A change of up to 2% is always
  ignored, but small changes add up against the reference.
- **A slowdown** is confirmed when 3 of the last 4 builds are over three deviations slower than the
  reference, or 8 of the last 10 are over two, and the latest is over two.
- **It's unsure** when one of those rules lacks a single build, when the latest build alone is over
  three deviations slower, or when a slowdown seems to have gone.
- **An improvement** is confirmed when five builds in a row are over two deviations faster. Their
  median becomes the reference.
- **A step** names one build, and **a drift** a range. The range is an estimate, and a step that's
  small beside the noise is reported as a short drift.

## What's proved
- Recording never makes a reference slower. Every rise of a reference has an acceptance with its
  reason, and no command but `accept` calls the code that accepts.
- An alarm takes three builds that each have two timings over 2% slower than the reference.
- For a given reference and noise, no one build's median can make the difference between a calm
  verdict (steady or faster?) and an alarm. That a stray timing can't do so by way of the noise is
  only tested.
- Recording only sets a reference that three builds have each matched or beaten with two timings.
- Recording a build that a benchmark already has gives it no second place in that history.
- If the last three medians since the reference was set are each slower by over 2% and over three
  deviations, the judgment is an alarm. Passing it the right builds and noise is only tested.

## What's checked at run time
A reason can't be blank. A history file is refused if it belongs to another machine, or if its
reference rises without an acceptance.

## What's only tested
- That machines don't affect each other. Each has its own file, and is judged by itself.
- Learning the noise, the 8-of-10 rule, when an improvement is confirmed, the level that's accepted
  and the range of builds. In seeded trials, noise alone raises an alarm in at most 3 of 100
  histories of 100 builds.
- Reading timings, the output and the exit codes.
- That a save is all or nothing through kills, power cuts and failing disks, and that commands can
  run at the same time.
- Size. A history of two million timings is 33 MB, and a record on it takes about 0.2 s and 170 MB.
