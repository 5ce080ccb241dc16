# Notes

## Open questions
- Which are "the five builds that the reference came from", for an accepted one? I took the last
  five when it was accepted, as the search for a slowdown's range does. Some of those may have been
  fast, and then a build is named unless they're replaced too.

## Rules that must always hold
1. The reference never gets slower unless I accept the slowdown, with a written reason. A new
   reason has at least one letter or decimal digit, in any script.
2. One stray timing never raises an alarm, whether it's in the history or in a run that's compared.
3. One stray timing never tightens the reference. It never takes a corrected one below the median
   that its builds have without it.
4. A build counts once on a machine, however often I record it.
5. Timings from one machine never affect the results of another.
6. A lasting slowdown is reported, however slowly it crept in, with any builds involved. From a
   benchmark's fortieth build, that holds in smooth medians however timings spread within a run. A
   coarse timer keeps its allowance.
7. A command that fails or is killed never loses or half-writes my history.
8. `compare` writes nothing to the history folder, and works where that's read-only.
9. A change is never blamed for a slowdown that its base already had. SLOWER and "slower?" take three
   runs that are over 2% slower than the base's median.
10. After a replace, the build has just the new timings, and every other build has the timings that
    it had.
11. Replacing twice with the same input leaves the same history as replacing once.

## Other rules that a user would notice
- Lines with the same benchmark name add up to one run. Blank lines and those that begin with `#`
  are skipped.
- A timing needs a unit, is kept to the picosecond, and is from 0.001ns to about 106 days. Input
  with any mistake is refused whole, including a timing of zero.
- The median of an even number of timings is the faster of the middle two.
- Benchmark and build names are single printable words. A machine's name is ASCII letters, digits,
  `.`, `_` and `-`, and doesn't begin with `.`.
- Builds are in the order in which a benchmark first got timings for them on that machine. Names are
  never interpreted. An old build that is first measured late, as in a bisection, or a build of
  another branch, counts as the newest, so record those in another history folder.
- Another measurement can be of the same build or the next. More timings of a build sharpen its one
  median, and can clear a doubt. Only further builds can confirm a change, so a slowdown in the very
  last build stays "unsure".
- A recorded run with exactly the same timings as one that its build has is a retry, and is ignored.
  With a coarse timer it may have been real, and then one stray decides whether a whole run counts.
  A replacing run is never a retry, and a run that it threw away is new if it's recorded later.
- A `record` that ignores runs writes one line on standard error, such as `creepwatch: ignored 1
  repeated run` or `creepwatch: ignored 2 repeated runs`, counting benchmarks. Its output and exit
  code are as usual. One that ignores none, or fails, writes no such line.
- A slowdown that covers most of a benchmark's first five builds becomes part of its first reference.
- Only builds after a reference was set can confirm a change from it. Measuring the builds that it
  was made from again doesn't move it, unless that's with `--replace`.
- Replacing one of the five builds that a first or a lowered reference was made from corrects it in
  place, while it's in force. That counts any reruns that the other four have by now. Its ceiling
  can fall even if its level stays. An improvement is judged after that, against the corrected
  reference.
- A replacement doesn't relearn the noise or its ceiling, unless the build is new to the benchmark.
- The noise is relearned when a new build arrives, from the builds before it. While there's any sign
  of a slowdown it can only fall. It's widened while there are few builds, and for a coarse timer.
- A timer's tick is the longest time that a run's timings are all multiples of. From the fortieth
  build, it's no longer than a tick that the builds share. The last 40 are dealt into five groups
  for that, and three groups have to show a finer tick, so that one or two odd timings don't.
- The noise's ceiling is relearned with it. While there's an alarm, or a sign of a slowdown that
  remains when each build is forgiven one timing, it becomes the lower of the old ceiling and the
  relearned one. The ceilings aren't printed. A noise or a reference that was saved without a ceiling
  is its own.
- A file's noise is taken on trust until the next new build, so editing it can silence an alarm.
- Any limit has some timing that tips it, so rules 2 and 3 are a margin: a stray never raises an
  alarm for a slowdown that isn't there without it, and never confirms an improvement unless five
  builds show it without the stray. It can still decide whether those five are enough, and if that
  improvement is then lost, the alarm stands. It can also hide the first good build after a slowdown.
  `compare` has the same margin, so a stray can make a change "slower?" or "unsure".
- A stray can shift a new reference as far as the next build's median. Builds in between are then
  "slower?" until that's accepted.
- "slower?" never becomes an alarm just by lasting, since one stray timing could then raise it. A
  reference's ceiling only falls when it's corrected, so with few, noisy timings a real slowdown can
  exit with 3 for ever.
- A slowdown can be accepted once it's named, as "slower?" or SLOWER, which takes three slow builds.
- A history file that lists a build twice is refused by every command, until it's mended by hand.
- A slowdown's level, which `accept` makes the reference, is the median of the slow builds among the
  last five. So it can lag a drift, and a drift that goes on raises a new alarm.
- A slowdown can be "a reference kept from older timings" after reruns, as well as after
  replacements. An acceptance keeps the words that it was saved with, whatever is replaced later.
- `accept` refuses a reason that has no letter or digit with exit 2, and changes nothing. The
  invisible fillers that Unicode calls letters, such as U+3164, don't count. A history that already
  has such a reason still opens.
- `accept` with several benchmarks accepts all of them or none.
- `record` reports only the benchmarks in its input, each as of its latest build. `check` also
  reports those that are no longer measured, so name the ones that you want.
- `check` fails with 2 for a folder, machine or benchmark that has no history. Otherwise its exit
  code is the worst verdict's, where an alarm is worse than a doubt.
- `compare` has a row for each benchmark in its files, sorted by the code points of the name. Its
  remarks are in the same order. A row that's "learning" or "no base" shows no base, changes or noise.
- A benchmark that the machine has never recorded is "learning (0 of 5)" in `compare`. One that's
  learning is never "no base".
- A base's median is of all the timings that it has today, including reruns.
- `compare` fails with 2, and prints no table, if the machine's history is missing or refused, if
  `record` would refuse a file, if a file name or `-` is written twice, or if no benchmark of the
  machine has any build that `--base` names. A `--base` may be repeated or unknown.
- File names are compared as they're written, so `a` and `./a` are two runs, as a copy would be.
- `compare` reads its files in the order of their names, and names the first one that it refuses.
