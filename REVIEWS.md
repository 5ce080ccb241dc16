# Reviews

## 2027-01-07, at bdfcb28
Below, timings are in ms, for one benchmark, and builds are b1, b2 and so on. A lone number is a
build with three equal timings.

### What I tried
All of it was on the built program:
- 3,200 drawn histories of 100 builds, with known steps, creep and improvements, in up to 3% of
  noise, with and without a cold timing.
- 400 random records and replacements of the smallest and largest timings, with `accept`, `compare`
  and `history` between them. Nothing panicked.
- Odd names and numbers, files that were joined, and the program's own output as its input.
- A history that's cut short or behind a link, a full standard output, 60 commands at once, and kills
  during a record. Nothing was lost. A linked folder works, and a linked history file is refused.
- 50,000 benchmarks, and 500,000 timings in a build. The slowest command took under 3 s.

### Bugs
1. **A lasting slowdown of 90% is never reported, if the cold timing is just twice the others.**
   - Input: ten builds of `sort 20ms 10ms 10ms`, and then 100 of `sort 38ms 19ms 19ms`.
   - Right: a step at b11, by rule 6 of NOTES.md. No median varies except at the step, and no timer
     is coarse enough to explain it, since one that gives both 19 and 20 ticks at least every 1 ms.
     With `21ms 10ms 10ms` for the first ten, it's SLOWER at b13.
   - Seen: every record exits with 0, and b110 is `19.00ms 10.00ms +90.0% 55.0% steady`. `compare`
     passes three such runs against b10, too. With 40 builds of `20 10 10` and then `39 19 20`, the
     doubling is "steady" for 20 builds.
2. **Joining files that begin with a byte order mark splits a benchmark in two, and hides its
   slowdown.**
   - Input: five builds of `sort` at 100. Then, for b6 to b8, `cat a b | creepwatch record …`, where
     `a` is `\xef\xbb\xbfscan 5ms 5ms 5ms\n` and `b` is `\xef\xbb\xbfsort 200ms 200ms 200ms\n`.
   - Right: `sort` is SLOWER, or the input is refused. The program takes a file that has the mark,
     and NOTES.md says that names are printable words.
   - Seen: exit 0 each time. The timings go to a new benchmark, whose name is U+FEFF and `sort`.
     `check` shows two rows that both read `sort`, one steady at 100 and one learning at 200.
     `--replace` leaves the real one's bad timings, and `history sort` doesn't show the new builds.
3. **After a replacement, a build at which nothing changed is blamed for a slowdown.**
   - Input: five builds at 100, and five at 50, as with the wrong flags. Replace each of b6 to b10
     with 100, and record three more at 100.
   - Right: all 13 builds are at 100, so no build should be named as the cause. That holds even if
     the reference has to stay at 50 until it's accepted (the first question below).
   - Seen: `50.00ms -> 100.0ms (+100.0%), a drift over build b6. Fix it, or accept it.` `accept`
     saves that blame for good. `history` says that 50 was "confirmed by builds b6 to b10", under a
     table that has them all at 100. The same with a first reference blames b1.

### For the owner to decide
README.md, NOTES.md or the ticket allows each of these. I saw each, and each could hurt a user.

**Replacing**
- **Should a replacement undo a reference that was too fast?** The ticket says that it becomes the
  five builds' median, and SPEC.md that it never gets slower unless accepted. In bug 3 it stays at
  50, and nothing says that the correction was withheld. CI exits with 3, and then with 1, and
  `accept` only works after three more builds.
- **Should one timing be able to lower the reference for good?** After 100, 100 and six builds at
  110, replacing b3 with `100 110 110` leaves it at 110. With `100 1 110` it falls to 100, and the
  verdict is "slower?". Replacing b3 again doesn't bring it back. SPEC.md says that one stray can't
  tighten the reference. A mistyped run, `11 11 11`, does the same, and leaves it SLOWER.
- **Should a replacement be able to end an alarm without moving any median?** After three builds at
  100 and five at 120, replacing b1 with `100 100 900` turns SLOWER into "slower?".
- **Should an accepted level outlive its timings?** Accept three bad builds at 150, over a reference
  of 100, and replace them with 100. Five builds at 140 then pass, as an improvement.

**Slowdowns that pass, or never become an alarm**
- **Cold timings.** After three builds near `200 100 101`, 60 builds of `260 130 131` end at
  "slower?". So do five runs of a change that's 50% slower than a base of `201 100 101`.
- **The first five builds.** 100, 100 and six builds at 150 are "steady".
- **Accepting after a partial fix.** After five builds at 100, and 200, 200, 200 and 110, `accept`
  sets 200. `compare` then passes a change to 190, which is 73% slower than its base.
- **A misspelled or renamed benchmark** passes `compare` as "learning".

**Misleading answers**
- **A large step can be given a very long range.** Of 500 drawn histories with a 50% step at b30 in
  1% of noise, four named a drift of over ten builds at b100, such as "b30 to b100". None missed b30.
- **An old build that's recorded late,** as in a bisection, turns SLOWER into "may be fixed".
- **One file can be three runs.** `compare a ./a .//a` is SLOWER from one measurement.

## 2027-01-07, a second review, at 0aeb72c
The code is as it was for the review above, so its bugs and questions still stand. Timings and
builds are written the same way.

### What I tried
All of it was on the built program, and where the first review didn't look:
- Noise that changes: slowdowns that also spread the timings out, a revert and a second landing,
  builds that fall at two levels, a machine that gets noisier, and histories of 1,000 builds.
- README.md's CI job, in real git clones, both full and shallow.
- The command line: empty, repeated and missing values, names that begin with `-` or have quotes,
  nested `--data` folders, pipes as files, closed streams, and unusual ways to write a number. I
  found no bug there.
- A history file that has a benchmark twice or an unknown field, and a copy under another name. Each
  is refused.
- 10,000 benchmarks of 45 builds, 200,000 builds, 10,000 reruns of each build, and `check` with
  50,000 names. The slowest command took 4 s.

### Bugs
Bugs 1 and 2 aren't the first review's bug 1: they don't need round timings. Each happened in 100 of
100 histories with 0.5% of random jitter on every timing. Both examples have three timings in a run.
With five evenly spread timings, a creep like bug 1's was caught.

1. **A creep to twice the time is never reported, if the timings spread out as it goes,** as with a
   leak that slows each repetition more than the last.
   - Input: ten builds of `98 100 102`. Then, for k from 1 to 200, a build of `98`, `100 + k/2` and
     `102 + k`. The last is `98 200 302`.
   - Right: SLOWER, with a drift from about b11. Rule 6 of NOTES.md says "however slowly it crept
     in". The medians rise by 0.5ms at every build and never fall. Going straight from the first ten
     builds to `98 200 302` is SLOWER at b14, so only the slowness hides it.
   - Seen: all 210 records exit with 0, and b210 is `200.0ms 100.0ms +100.0% 48.8% steady`.
     `compare --base b10` passes three runs of `98 200 302` as well.
2. **A confirmed slowdown that's reverted passes for good when it lands again.**
   - Input: ten builds of `99 100 101`, 25 of `110 151 200`, five of `99 100 101`, and then 100 more
     of `110 151 200`.
   - Right: SLOWER again, with a step at b41, by rule 6. The same timings were SLOWER from b13 to
     b35, against the same reference. Nobody accepted them, and each is slower than every good one.
   - Seen: the noise goes from 1.4% at b39 to 34.9% at b40, the fifth good build in a row. There,
     `compare` passes three runs of `110 151 200`. Every record from b41 exits with 0, and b140 is
     `151.0ms 100.0ms +51.0% 34.8% steady`.
   - It takes 15 slow builds before the revert. With 14, the second landing exits with 3 for the 60
     builds that I tried. An unrelated step at b41, to `149 150 151`, passes for 15 builds too.
3. **In a shallow clone, README.md's CI job judges a change against the wrong base.**
   - Input: record main's commits, six at 100, then one at 150, and two at 100. Branch from the one
     at 150, with a change that's at 150 too. Run the job by `sh -e`, in a clone of that branch made
     with `git clone --depth 1`, which is how many CI services check out.
   - Right: exit 0 and "was already slower", as in a full clone, or exit 2 since there's no base to
     be found. Rule 9 says that a change is never blamed for its base's slowdown.
   - Seen: git prints two errors, and the job goes on against main's latest build. It exits with 1,
     and says `100.0ms -> 150.0ms (+50.0%), slow in 3 of 3 runs`. The reverse happens too: with the
     base at 100 and main's last two at 150, a change to 150 exits with 0, and with 1 in a full clone.

### For the owner to decide
- **Should builds that fall at two levels be learned as noise?** Code layout or two kinds of runner
  can cause that. I drew each build at 105 with a chance of 30%, and otherwise at 100, with 0.5% of
  jitter. Of 100 such benchmarks, 92 were SLOWER at some build from b101 to b200, though nothing had
  changed. The noise read about 0.8%, where the builds' deviation is 2.3%. Builds that alternate
  between 100 and 105 exit with 3 from b9 on, with 0.0% of noise.
- **Should a machine that gets noisier raise alarms?** When the noise between builds went from 0.5%
  to 4% around the same level, 35 of 100 benchmarks were SLOWER at some point. All were steady again
  100 builds later.
- **Is exit 3 too common for a large suite?** README.md says that CI shouldn't ignore it. With 100
  unchanged benchmarks, and 2% of normal noise between builds, 518 of 1,000 records exited with 3,
  and four with 1.
- **Should names that look the same be one benchmark?** `café` with U+00E9, and with `e` and U+0301,
  get two rows and two histories, as in the first review's bug 2.
