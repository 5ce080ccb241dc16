# Reviews

## 2027-01-07, at bdfcb28
Below, timings are in ms, for one benchmark, and builds are b1, b2 and so on. A lone number is a
build with three equal timings.

### What I tried
All of it was on the built program:
- 3,200 drawn histories of 100 builds, with known steps, creep and improvements, in up to 3% of
  noise, with and without a cold timing.
- 400 random records and replacements of the smallest and largest timings, with `accept`, `compare`
  and `history` between them. Nothing panicked.
- Odd names and numbers, files that were joined, and the program's own output as its input.
- A history that's cut short or behind a link, a full standard output, 60 commands at once, and kills
  during a record. Nothing was lost. A linked folder works, and a linked history file is refused.
- 50,000 benchmarks, and 500,000 timings in a build. The slowest command took under 3 s.

### Bugs
1. **A lasting slowdown of 90% is never reported, if the cold timing is just twice the others.**
   - Input: ten builds of `sort 20ms 10ms 10ms`, and then 100 of `sort 38ms 19ms 19ms`.
   - Right: a step at b11, by rule 6 of NOTES.md. No median varies except at the step, and no timer
     is coarse enough to explain it, since one that gives both 19 and 20 ticks at least every 1 ms.
     With `21ms 10ms 10ms` for the first ten, it's SLOWER at b13.
   - Seen: every record exits with 0, and b110 is `19.00ms 10.00ms +90.0% 55.0% steady`. `compare`
     passes three such runs against b10, too. With 40 builds of `20 10 10` and then `39 19 20`, the
     doubling is "steady" for 20 builds.
2. **Joining files that begin with a byte order mark splits a benchmark in two, and hides its
   slowdown.**
   - Input: five builds of `sort` at 100. Then, for b6 to b8, `cat a b | creepwatch record …`, where
     `a` is `\xef\xbb\xbfscan 5ms 5ms 5ms\n` and `b` is `\xef\xbb\xbfsort 200ms 200ms 200ms\n`.
   - Right: `sort` is SLOWER, or the input is refused. The program takes a file that has the mark,
     and NOTES.md says that names are printable words.
   - Seen: exit 0 each time. The timings go to a new benchmark, whose name is U+FEFF and `sort`.
     `check` shows two rows that both read `sort`, one steady at 100 and one learning at 200.
     `--replace` leaves the real one's bad timings, and `history sort` doesn't show the new builds.
3. **After a replacement, a build at which nothing changed is blamed for a slowdown.**
   - Input: five builds at 100, and five at 50, as with the wrong flags. Replace each of b6 to b10
     with 100, and record three more at 100.
   - Right: all 13 builds are at 100, so no build should be named as the cause. That holds even if
     the reference has to stay at 50 until it's accepted (the first question below).
   - Seen: `50.00ms -> 100.0ms (+100.0%), a drift over build b6. Fix it, or accept it.` `accept`
     saves that blame for good. `history` says that 50 was "confirmed by builds b6 to b10", under a
     table that has them all at 100. The same with a first reference blames b1.

### For the owner to decide
README.md, NOTES.md or the ticket allows each of these. I saw each, and each could hurt a user.

**Replacing**
- **Should a replacement undo a reference that was too fast?** The ticket says that it becomes the
  five builds' median, and SPEC.md that it never gets slower unless accepted. In bug 3 it stays at
  50, and nothing says that the correction was withheld. CI exits with 3, and then with 1, and
  `accept` only works after three more builds.
- **Should one timing be able to lower the reference for good?** After 100, 100 and six builds at
  110, replacing b3 with `100 110 110` leaves it at 110. With `100 1 110` it falls to 100, and the
  verdict is "slower?". Replacing b3 again doesn't bring it back. SPEC.md says that one stray can't
  tighten the reference. A mistyped run, `11 11 11`, does the same, and leaves it SLOWER.
- **Should a replacement be able to end an alarm without moving any median?** After three builds at
  100 and five at 120, replacing b1 with `100 100 900` turns SLOWER into "slower?".
- **Should an accepted level outlive its timings?** Accept three bad builds at 150, over a reference
  of 100, and replace them with 100. Five builds at 140 then pass, as an improvement.

**Slowdowns that pass, or never become an alarm**
- **Cold timings.** After three builds near `200 100 101`, 60 builds of `260 130 131` end at
  "slower?". So do five runs of a change that's 50% slower than a base of `201 100 101`.
- **The first five builds.** 100, 100 and six builds at 150 are "steady".
- **Accepting after a partial fix.** After five builds at 100, and 200, 200, 200 and 110, `accept`
  sets 200. `compare` then passes a change to 190, which is 73% slower than its base.
- **A misspelled or renamed benchmark** passes `compare` as "learning".

**Misleading answers**
- **A large step can be given a very long range.** Of 500 drawn histories with a 50% step at b30 in
  1% of noise, four named a drift of over ten builds at b100, such as "b30 to b100". None missed b30.
- **An old build that's recorded late,** as in a bisection, turns SLOWER into "may be fixed".
- **One file can be three runs.** `compare a ./a .//a` is SLOWER from one measurement.
