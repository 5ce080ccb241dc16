// Compares builds with a reference. A build is just its median here, so it has a single vote.
import ./noise { Noise, million }
import ./run
import ./timing { Timing }

// A reference is the median of this many builds.
pub const reference_builds = 5

// However quiet a benchmark is, a change of up to 2% is ignored. This is in millionths.
const min_change = 20_000

// A rule finds a slowdown if `votes` of the last `builds` are more than `deviations` too slow.
// The first is quick to see a large change, and the second sees a smaller one in the end.
pub table Rule | deviations: u8 | votes: Size | builds: Size {
  sharp        | 3              | 3           | 4
  sustained    | 2              | 8           | 10
}

// No rule looks further back than this many builds.
pub const max_voters = 10

pub type Finding =
  | steady
  | maybe_faster
  | maybe_slower
  | maybe_fixed    // A rule holds, but the latest build is fine.
  | likely_slower  // A rule holds, but it might not if one timing were different.
  | slower         // A rule holds. From `Series.finding` or `change.verdict`, this is the alarm.

// True if there's no sign of a slowdown.
pub fn Finding.is_calm(self) -> Bool { self is :steady | :maybe_faster }

// True if there's a slowdown to name, which may then be accepted.
pub fn Finding.is_slowdown(self) -> Bool { self is :likely_slower | :slower }

// What builds are compared with.
pub data Yardstick { reference: Timing, noise: Noise }

// The largest change that this rule puts down to noise, in millionths.
pub fn Yardstick.tolerance(self, rule: Rule) -> Int { max(min_change, rule.deviations * @noise) }

pub fn Yardstick.is_slow(self, median: Timing, rule: Rule) -> Bool {
  claim result == is_slower(median, @reference, rule.deviations * @noise)

  exceeds(median, @reference, @tolerance(rule))
}

pub fn Yardstick.is_fast(self, median: Timing, rule: Rule) -> Bool {
  exceeds(@reference, median, @tolerance(rule))
}

fn exceeds(slower: Timing, faster: Timing, millionths: Int) -> Bool {
  i128(slower - faster) * million > i128(faster) * millionths
}

fn Yardstick.missing_votes(self, voters: [Timing], rule: Rule) -> Int {
  rule.votes - voters.last_items(rule.builds).count(median => @is_slow(median, rule))
}

// `voters` are the builds since the reference was set, oldest first. `latest` is the last of them,
// or if there are none yet, the last build that the reference was made from.
//
// `:slower` isn't an alarm yet. `Yardsticks.judge` and then `Series.finding` each turn it into
// `:likely_slower` if one timing could have caused it.
pub fn Yardstick.judge(self, voters: [Timing], latest: Timing) -> Finding {
  // A slowdown takes three builds that are each over 2% slower than the reference.
  claim if result is :slower { voters.count(median => 100 * median > 102 * @reference) >= 3 }

  // One that lasts is found whatever came before it, and so however slowly it crept in.
  claim if @is_lasting(voters) and latest == voters[voters.size - 1] { result is :slower }

  missing = min(@missing_votes(voters, :sharp), @missing_votes(voters, :sustained))
  if missing <= 0 {
    return if @is_slow(latest, :sustained) { :slower } else { :maybe_fixed }
  }

  if missing == 1 or @is_slow(latest, :sharp) { return :maybe_slower }
  if @is_fast(latest, :sharp) { :maybe_faster } else { :steady }
}

// True if there's still a slowdown whichever one build is forgiven a timing. `lowest` has the
// lowest that one timing could take each voter.
pub fn Yardstick.is_slow_despite_a_stray(self, voters: [Timing], lowest: [Timing]) -> Bool {
  require voters.size == lowest.size
  claim result
    == every at in 0..voters.size { @shows_slowdown(voters.with_item_at(at, lowest[at])) }

  for doubted in 0..voters.size {
    var changed = copy voters
    changed[doubted] = lowest[doubted]
    if not @shows_slowdown(changed) { return false }
  }

  true
}

// A rule holds, and one of the last two builds is slow. To ask that of the latest would put off the
// alarm for ever, if each build had one fast timing.
pub fn Yardstick.shows_slowdown(self, voters: [Timing]) -> Bool {
  min(@missing_votes(voters, :sharp), @missing_votes(voters, :sustained)) <= 0
    and voters.last_items(2).any(median => @is_slow(median, :sustained))
}

// True if the last builds show an improvement, taking each at its median.
pub fn Yardstick.shows_improvement(self, voters: [Timing]) -> Bool {
  // That's when each of the last five is over 2% and over two deviations faster.
  claim result
    == (voters.size >= 5
      and voters.last_items(5).all(median => is_faster(median, @reference, @noise)))

  recent = voters.last_items(reference_builds)
  recent.size == reference_builds and recent.all(median => @is_fast(median, :sustained))
}

// Returns how slow the benchmark is now, going by those of the last builds that are slow. Either
// rule leaves at least three of them.
pub fn Yardstick.slow_level(self, voters: [Timing]) -> Timing {
  require @judge(voters, voters.last() else @reference) is :slower
  claim result > @reference
  claim is_slow_level(result, voters, @reference, @noise)

  run.median(voters.last_items(reference_builds).filter(median => @is_slow(median, :sustained)))
}

// How many of these builds are slow enough to have a say in a slowdown's level.
pub fn Yardstick.slow_count(self, medians: [Timing]) -> Int {
  medians.count(median => @is_slow(median, :sustained))
}

// One stray timing can move the reference and the noise, and so all the votes at once. `lenient`
// has the most that each could be without it, so a slowdown is only `:slower` if that finds it too.
pub data Yardsticks { usual: Yardstick, lenient: Yardstick }

pub fn Yardsticks.judge(self, voters: [Timing], latest: Timing) -> Finding {
  claim if @lenient.covers(@usual)
      and @lenient.is_lasting(voters)
      and latest == voters[voters.size - 1] {
    result is :slower
  }

  finding = @usual.judge(voters, latest)
  if finding is :slower and @lenient.judge(voters, latest) is not :slower { return :likely_slower }

  finding
}

// `highest` has the highest that one timing could take each voter. If that could spoil one of the
// five builds, it takes a sixth.
pub fn Yardsticks.is_improved(self, voters: [Timing], highest: [Timing]) -> Bool {
  // The reference's ceiling isn't used, since that would make an improvement easier.
  yardstick = Yardstick { reference: @usual.reference, noise: @lenient.noise }
  if not yardstick.shows_improvement(voters) { return false }

  yardstick.shows_improvement(highest) or yardstick.shows_improvement(voters[..voters.size - 1])
}

// This time is over 2% and over `millionths` slower than the reference.
pub spec fn is_slower(time: Int, reference: Int, millionths: Int) -> Bool {
  100 * time > 102 * reference and 1_000_000 * time > (1_000_000 + millionths) * reference
}

// The last three builds are over three deviations slower, or the last eight are over two.
pub spec fn Yardstick.is_lasting(self, voters: [Timing]) -> Bool {
  are_last_slower(voters, 3, @reference, 3 * @noise)
    or are_last_slower(voters, 8, @reference, 2 * @noise)
}

pub spec fn are_last_slower(voters: [Timing], count: Int, reference: Int, millionths: Int) -> Bool {
  0 <= count <= voters.size and every at in voters.size - count..voters.size {
    is_slower(voters[at], reference, millionths)
  }
}

// `level` is the median of those of the last five builds that are over two deviations slower.
pub spec fn is_slow_level(level: Int, voters: [Timing], reference: Int, noise: Int) -> Bool {
  slow = voters[max(voters.size - 5, 0)..].filter(time => is_slower(time, reference, 2 * noise))
  2 * slow.count(time => time <= level) >= slow.size
    and 2 * slow.count(time => time >= level) > slow.size
}

// This yardstick is at least as lenient as the other.
pub spec fn Yardstick.covers(self, other: Yardstick) -> Bool {
  @reference >= other.reference and @noise >= other.noise
}

// The reference is over 2% and over two deviations slower than this median.
pub spec fn is_faster(median: Int, reference: Int, noise: Int) -> Bool {
  100 * reference > 102 * median and 1_000_000 * reference > (1_000_000 + 2 * noise) * median
}

// Faster builds and a more lenient yardstick don't end the calm.
pub proof fn calm_stays_calm(
  strict: Yardstick,
  lenient: Yardstick,
  voters: [Timing],
  faster: [Timing],
  latest: Timing,
  faster_latest: Timing,
) {
  require lenient.covers(strict), faster_latest <= latest
  require faster.size == voters.size, every at in 0..voters.size { faster[at] <= voters[at] }
  claim if strict.judge(voters, latest).is_calm() { lenient.judge(faster, faster_latest).is_calm() }

  votes_keep_order(strict, lenient, voters.last_items(4), faster.last_items(4), :sharp)
  votes_keep_order(strict, lenient, voters.last_items(10), faster.last_items(10), :sustained)
}

// Slower builds and a stricter yardstick don't end a slowdown.
pub proof fn slowdown_stays(
  strict: Yardstick,
  lenient: Yardstick,
  voters: [Timing],
  faster: [Timing],
) {
  require lenient.covers(strict)
  require faster.size == voters.size, every at in 0..voters.size { faster[at] <= voters[at] }
  claim if lenient.shows_slowdown(faster) { strict.shows_slowdown(voters) }

  votes_keep_order(strict, lenient, voters.last_items(4), faster.last_items(4), :sharp)
  votes_keep_order(strict, lenient, voters.last_items(10), faster.last_items(10), :sustained)
  votes_keep_order(strict, lenient, voters.last_items(2), faster.last_items(2), :sustained)
}

pub proof fn votes_keep_order(
  strict: Yardstick,
  lenient: Yardstick,
  voters: [Timing],
  faster: [Timing],
  rule: Rule,
) {
  require lenient.covers(strict)
  require faster.size == voters.size, every at in 0..voters.size { faster[at] <= voters[at] }
  claim faster.count(median => lenient.is_slow(median, rule))
    <= voters.count(median => strict.is_slow(median, rule))

  if voters.size > 0 {
    votes_keep_order(strict, lenient, voters[..voters.size - 1], faster[..faster.size - 1], rule)
  }
}

// Whatever one build measures, it can't make the difference between calm and `:slower`.
pub proof fn one_build_cannot_decide(
  yardstick: Yardstick,
  voters: [Timing],
  others: [Timing],
  stray: Int,
  latest: Timing,
  other_latest: Timing,
) {
  require others.size == voters.size
  require every at in 0..voters.size { at == stray or others[at] == voters[at] }

  claim if yardstick.judge(voters, latest).is_calm() {
    yardstick.judge(others, other_latest) is not :slower
  }
}

// A slowdown is still there with one build changed, if it had a vote to spare or that build is
// slow.
pub proof fn spare_vote_is_enough(
  yardstick: Yardstick,
  voters: [Timing],
  others: [Timing],
  stray: Int,
) {
  require others.size == voters.size <= max_voters
  require every at in 0..voters.size { at == stray or others[at] == voters[at] }

  claim if are_last_slower(voters, 4, yardstick.reference, 3 * yardstick.noise)
      or are_last_slower(voters, 9, yardstick.reference, 2 * yardstick.noise)
      or yardstick.is_lasting(others) {
    yardstick.shows_slowdown(others)
  }

  slow_builds_are_counted(yardstick, others, :sharp, 4, stray)
  slow_builds_are_counted(yardstick, others, :sustained, 9, stray)
  slow_builds_are_counted(yardstick, others, :sharp, 3, -1)
  slow_builds_are_counted(yardstick, others, :sustained, 8, -1)
}

// If the last `count` builds are slow, except perhaps the one at `stray`, the rule has their votes.
proof fn slow_builds_are_counted(
  yardstick: Yardstick,
  voters: [Timing],
  rule: Rule,
  count: Int,
  stray: Int,
) {
  require 2 <= count <= rule.builds, voters.size <= max_voters

  spec first = voters.size - count
  claim if first >= 0 and every at in first..voters.size {
    at == stray or is_slower(voters[at], yardstick.reference, rule.deviations * yardstick.noise)
  } {
    yardstick.missing_votes(voters, rule) <= rule.votes - count + Int(stray >= 0)
      and voters.last_items(2).any(median => yardstick.is_slow(median, :sustained))
  }
}

// Either rule leaves three slow builds among the last five, and over half of the slow ones are at
// least at the slowdown's level.
pub proof fn slow_level_is_backed(yardstick: Yardstick, voters: [Timing], level: Int) {
  require 0 < voters.size <= max_voters
  require yardstick.judge(voters, voters[voters.size - 1]) is :slower
  require is_slow_level(level, voters, yardstick.reference, yardstick.noise)
  claim yardstick.slow_count(voters.last_items(5)) >= 3
  claim 2 * voters.last_items(5).count(time => time >= level)
    > yardstick.slow_count(voters.last_items(5))

  sharp_votes_are_slow(yardstick, voters.last_items(4))
  last_builds_keep_votes(yardstick, voters.last_items(5), 4)
  last_builds_keep_votes(yardstick, voters, 5)
  prove voters.last_items(5).last_items(4) == voters.last_items(4)
  prove voters.last_items(10) == voters
  slow_builds_are_among_all(yardstick, voters.last_items(5), level)
}

proof fn sharp_votes_are_slow(yardstick: Yardstick, voters: [Timing]) {
  require voters.size <= max_voters
  claim voters.count(median => yardstick.is_slow(median, :sharp)) <= yardstick.slow_count(voters)

  if voters.size > 0 { sharp_votes_are_slow(yardstick, voters[..voters.size - 1]) }
}

proof fn last_builds_keep_votes(yardstick: Yardstick, voters: [Timing], count: Size) {
  require voters.size <= max_voters
  claim 0
    <= yardstick.slow_count(voters) - yardstick.slow_count(voters.last_items(count))
    <= max(voters.size - count, 0)
}

proof fn slow_builds_are_among_all(yardstick: Yardstick, voters: [Timing], level: Int) {
  require voters.size <= max_voters

  spec slow = voters.filter(time => is_slower(time, yardstick.reference, 2 * yardstick.noise))
  claim slow.size == yardstick.slow_count(voters)
  claim slow.count(time => time >= level) <= voters.count(time => time >= level)

  if voters.size > 0 {
    slow_builds_are_among_all(yardstick, voters[..voters.size - 1], level)
  }
}
