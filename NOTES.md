# Notes

## Open questions about the spec
The spec is a short brief. These are the readings that were chosen, which the owner may want to
change.

- **Is "another measurement" the same build again, or the next one?** Either. More timings of a
  build sharpen its one median, and can clear a doubt. Only further builds can confirm a change,
  since each build contributes once. So a slowdown in the very last build stays "unsure".
- **What order are builds in?** The order in which a benchmark first got timings for them on that
  machine. Names are never interpreted. An old build that is first measured late, as in a bisection,
  or a build of another branch, counts as the newest, so record those in another history folder.
- **May a slowdown be accepted before it's confirmed?** No. One disturbed run would then set the
  reference.
- **What about a slowdown in a benchmark's first builds?** There's no reference to compare it with
  yet, so one that covers most of the first five builds becomes part of the first reference.

## Rules that must always hold
1. The reference never gets slower unless I accept the slowdown, with a written reason.
2. One stray timing never raises an alarm.
3. One stray timing never tightens the reference.
4. A build counts once on a machine, however often I record it.
5. Timings from one machine never affect the results of another.
6. A lasting slowdown is reported, however slowly it crept in, with the builds involved.
7. A command that fails or is killed never loses or half-writes my history.
