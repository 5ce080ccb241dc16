// Compares builds with a reference. A build is just its median here, so it has a single vote.
part proofs/judge, specs/judge

import ./noise { Noise, million }
import ./run
import ./timing { Timing }

// A reference is the median of this many builds.
pub const reference_builds = 5

// However quiet a benchmark is, a change of up to 2% is ignored. This is in millionths.
const min_tolerance = 20_000

// A rule finds a slowdown if `votes` of the last `builds` are more than `deviations` too slow.
// The first is quick to see a large change, and the second sees a smaller one in the end.
pub table Rule | deviations: u8 | votes: Size | builds: Size {
  sharp        | 3              | 3           | 4
  sustained    | 2              | 8           | 10
}

// No rule looks further back than this many builds.
pub const max_voters = 10

pub type Finding =
  | steady
  | maybe_faster
  | maybe_slower
  | maybe_fixed    // A rule holds, but the latest build is fine.
  | likely_slower  // A rule holds, but it might not if one timing were different.
  | slower         // A rule holds. From `Series.finding` or `change.verdict`, this is the alarm.

// True if there's no sign of a slowdown.
pub fn Finding.is_calm(self) -> Bool { self is :steady | :maybe_faster }

// True if there's a slowdown to name, which may then be accepted.
pub fn Finding.is_slowdown(self) -> Bool { self is :likely_slower | :slower }

// What builds are compared with.
pub data Yardstick { reference: Timing, noise: Noise }

// The largest change that this rule puts down to noise, in millionths.
pub fn Yardstick.tolerance(self, rule: Rule) -> Int { max(min_tolerance, rule.deviations * @noise) }

pub fn Yardstick.is_slow(self, median: Timing, rule: Rule) -> Bool {
  claim result == is_slower(median, @reference, rule.deviations * @noise)

  exceeds(median, @reference, @tolerance(rule))
}

pub fn Yardstick.is_fast(self, median: Timing, rule: Rule) -> Bool {
  exceeds(@reference, median, @tolerance(rule))
}

fn exceeds(slower: Timing, faster: Timing, millionths: Int) -> Bool {
  i128(slower - faster) * million > i128(faster) * millionths
}

fn Yardstick.missing_votes(self, voters: [Timing], rule: Rule) -> Int {
  rule.votes - voters.last_items(rule.builds).count(median => @is_slow(median, rule))
}

// `voters` are the builds since the reference was set, oldest first. `latest` is the last of them,
// or if there are none yet, the last build that the reference was made from.
//
// `:slower` isn't an alarm yet. `Yardsticks.judge` and then `Series.finding` each turn it into
// `:likely_slower` if one timing could have caused it.
pub fn Yardstick.judge(self, voters: [Timing], latest: Timing) -> Finding {
  // A slowdown takes three builds that are each over 2% slower than the reference.
  claim if result is :slower { voters.count(median => 100 * median > 102 * @reference) >= 3 }

  // One that lasts is found whatever came before it, and so however slowly it crept in.
  claim if @is_lasting(voters) and latest == voters[voters.size - 1] { result is :slower }

  missing = min(@missing_votes(voters, :sharp), @missing_votes(voters, :sustained))
  if missing <= 0 {
    return if @is_slow(latest, :sustained) { :slower } else { :maybe_fixed }
  }

  if missing == 1 or @is_slow(latest, :sharp) { return :maybe_slower }
  if @is_fast(latest, :sharp) { :maybe_faster } else { :steady }
}

// True if there's still a slowdown whichever one build is forgiven a timing. `lowest` has the
// lowest that one timing could take each voter.
pub fn Yardstick.is_slow_despite_a_stray(self, voters: [Timing], lowest: [Timing]) -> Bool {
  require voters.size == lowest.size
  claim result
    == every at in 0..voters.size { @shows_slowdown(voters.with_item_at(at, lowest[at])) }

  for doubted in 0..voters.size {
    var changed = copy voters
    changed[doubted] = lowest[doubted]
    if not @shows_slowdown(changed) { return false }
  }

  true
}

// A rule holds, and one of the last two builds is slow. To ask that of the latest would put off the
// alarm for ever, if each build had one fast timing.
pub fn Yardstick.shows_slowdown(self, voters: [Timing]) -> Bool {
  min(@missing_votes(voters, :sharp), @missing_votes(voters, :sustained)) <= 0
    and voters.last_items(2).any(median => @is_slow(median, :sustained))
}

// True if the last builds show an improvement, taking each at its median.
pub fn Yardstick.shows_improvement(self, voters: [Timing]) -> Bool {
  // That's when each of the last five is over 2% and over two deviations faster.
  claim result
    == (voters.size >= 5
      and voters.last_items(5).all(median => is_faster(median, @reference, 2 * @noise)))

  recent = voters.last_items(reference_builds)
  recent.size == reference_builds and recent.all(median => @is_fast(median, :sustained))
}

// Returns how slow the benchmark is now, going by those of the last builds that are slow. Either
// rule leaves at least three of them.
pub fn Yardstick.slow_level(self, voters: [Timing]) -> Timing {
  require @judge(voters, voters.last() else @reference) is :slower
  claim result > @reference
  claim is_slow_level(result, voters, @reference, @noise)

  run.median(voters.last_items(reference_builds).filter(median => @is_slow(median, :sustained)))
}

pub fn Yardstick.slow_count(self, medians: [Timing], rule: Rule) -> Int {
  medians.count(median => @is_slow(median, rule))
}

// One stray timing can move the reference and the noise, and so all the votes at once. `lenient`
// has the most that each could be without it, so a slowdown is only `:slower` if that finds it too.
pub data Yardsticks { usual: Yardstick, lenient: Yardstick }

pub fn Yardsticks.judge(self, voters: [Timing], latest: Timing) -> Finding {
  claim if @lenient.covers(@usual)
      and @lenient.is_lasting(voters)
      and latest == voters[voters.size - 1] {
    result is :slower
  }

  finding = @usual.judge(voters, latest)
  if finding is :slower and @lenient.judge(voters, latest) is not :slower { return :likely_slower }

  finding
}

// `highest` has the highest that one timing could take each voter. If that could spoil one of the
// five builds, it takes a sixth.
pub fn Yardsticks.is_improved(self, voters: [Timing], highest: [Timing]) -> Bool {
  // The reference's ceiling isn't used, since that would make an improvement easier.
  yardstick = Yardstick { reference: @usual.reference, noise: @lenient.noise }
  if not yardstick.shows_improvement(voters) { return false }

  yardstick.shows_improvement(highest) or yardstick.shows_improvement(voters[..voters.size - 1])
}
