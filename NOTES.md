# Notes

## Rules that must always hold
The proofs cite these by number.

1. The reference never gets slower unless I accept the slowdown, with a written reason. A new reason
   has at least one letter or decimal digit, in any script. The invisible fillers that Unicode calls
   letters, such as U+3164, don't count.
2. One stray timing never raises an alarm, whether it's in the history or in a run that's compared.
   Any limit has some timing that tips it, so this is a margin: there's never an alarm for a
   slowdown that isn't there without the stray. A stray can still make a verdict "slower?" or
   "unsure", and can hide the first good build after a slowdown.
3. One stray timing never tightens the reference. It never confirms an improvement unless five
   builds show it without the stray, and never takes a corrected reference below the median that its
   builds have without it. This is a margin too. A stray can decide whether those five are enough,
   and if that improvement is then lost, the alarm stands. It can also shift a new reference as far
   as the next build's median, and builds in between are then "slower?" until that's accepted.
4. A build counts once on a machine, however often I record it. Every command refuses a history file
   that lists one twice, until it's mended by hand.
5. Timings from one machine never affect the results of another.
6. A lasting slowdown is reported, however slowly it crept in, with any builds involved. From a
   benchmark's fortieth build, that holds in smooth medians however timings spread within a run. A
   coarse timer keeps its allowance.
7. A command that fails or is killed never loses or half-writes my history.
8. `compare` writes nothing to the history folder, and works where that's read-only.
9. A change is never blamed for a slowdown that its base already had. SLOWER and "slower?" take
   three runs that are over 2% slower than the base's median.
10. After a replace, the build has just the new timings, and every other build has the timings that
    it had. Replacing again with the same input changes nothing.

## Other rules that a user would notice
**Input**
- Lines with the same benchmark name add up to one run. Blank lines and those that begin with `#`
  are skipped.
- A timing is kept to the picosecond, and is from 0.001ns to about 106 days, so zero is a mistake.
- The median of an even number of timings is the faster of the middle two.
- Benchmark and build names are single printable words. A machine's name is ASCII letters, digits,
  `.`, `_` and `-`, and doesn't begin with `.`.

**Builds and runs**
- Builds are in the order in which a benchmark first got timings for them on that machine. Names are
  never interpreted. An old build that is first measured late, as in a bisection, or a build of
  another branch, counts as the newest, so record those in another history folder.
- More timings of a build sharpen its one median, and can clear a doubt. Only further builds can
  confirm a change, so a slowdown in the very last build stays "unsure".
- A retry is a run with exactly the same timings as one that its build has. With a coarse timer it
  may have been real, and then one stray decides whether a whole run counts.
- A `record` that ignores retries writes one line, such as `creepwatch: ignored 1 repeated run` or
  `creepwatch: ignored 2 repeated runs`, counting benchmarks. One that fails writes no such line.

**The reference**
- A reference's five builds are the last five when it was set or accepted. Only later builds can
  confirm a change from it, so a slowdown that covers most of a benchmark's first five builds
  becomes part of its first reference.
- Measuring those five again doesn't move it, unless that's with `--replace`. A correction counts
  any reruns that the other four have by now, and an improvement is then judged against the
  corrected reference.
- A reference's ceiling only falls when it's corrected, which it can do even if the level stays. So
  with few, noisy timings a real slowdown can exit with 3 for ever.
- A slowdown can be "a reference kept from older timings" after reruns, as well as after
  replacements. An acceptance keeps the words that it was saved with, whatever is replaced later.

**Noise**
- The noise and its ceiling are relearned when a new build arrives, from the builds before it, and
  are widened while there are few builds. While there's any sign of a slowdown, the noise can only
  fall. So can its ceiling, while there's an alarm, or a sign of a slowdown that remains when each
  build is forgiven one timing.
- A timer's tick is the longest time that a run's timings are all multiples of. From the fortieth
  build, it's no longer than a tick that the builds share. The last 40 are dealt into five groups
  for that, and three groups have to show a finer tick, so that one or two odd timings don't.
- The ceilings aren't printed. A noise or a reference that was saved without a ceiling is its own.

**Commands**
- `accept` with several benchmarks accepts all of them or none.
- `record` reports only the benchmarks in its input, each as of its latest build. `check` also
  reports those that are no longer measured, so name the ones that you want.
- `check` fails with 2 for a folder, machine or benchmark that has no history. Otherwise its exit
  code is the worst verdict's, where an alarm is worse than a doubt.
- `compare` has a row for each benchmark in its files, sorted by the code points of the name. Its
  remarks are in the same order. A row that's "learning" or "no base" shows no base, changes or
  noise. A benchmark that the machine has never recorded is "learning (0 of 5)".
- A base's median is of all the timings that it has today, including reruns.
- `compare` fails with 2, and prints no table, if the machine's history is missing or refused, if
  `record` would refuse a file, if a file name or `-` is written twice, or if no benchmark of the
  machine has any build that `--base` names. A `--base` may be repeated or unknown.
- `compare` takes file names as they're written, so `a` and `./a` are two runs, as a copy would be.
  It reads the files in the order of their names, and names the first one that it refuses.
