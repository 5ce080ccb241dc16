// Lemmas about votes, which the proofs about a history use.
part of judge

// Faster builds and a more lenient yardstick don't end the calm.
pub proof fn calm_stays_calm(
  strict: Yardstick,
  lenient: Yardstick,
  voters: [Timing],
  faster: [Timing],
  latest: Timing,
  faster_latest: Timing,
) {
  require lenient.covers(strict), faster_latest <= latest
  require faster.size == voters.size, every at in 0..voters.size { faster[at] <= voters[at] }
  claim if strict.judge(voters, latest).is_calm() { lenient.judge(faster, faster_latest).is_calm() }

  votes_keep_order(strict, lenient, voters.last_items(4), faster.last_items(4), :sharp)
  votes_keep_order(strict, lenient, voters.last_items(10), faster.last_items(10), :sustained)
}

// Slower builds and a stricter yardstick don't end a slowdown.
pub proof fn slowdown_stays(
  strict: Yardstick,
  lenient: Yardstick,
  voters: [Timing],
  faster: [Timing],
) {
  require lenient.covers(strict)
  require faster.size == voters.size, every at in 0..voters.size { faster[at] <= voters[at] }
  claim if lenient.shows_slowdown(faster) { strict.shows_slowdown(voters) }

  votes_keep_order(strict, lenient, voters.last_items(4), faster.last_items(4), :sharp)
  votes_keep_order(strict, lenient, voters.last_items(10), faster.last_items(10), :sustained)
  votes_keep_order(strict, lenient, voters.last_items(2), faster.last_items(2), :sustained)
}

pub proof fn votes_keep_order(
  strict: Yardstick,
  lenient: Yardstick,
  voters: [Timing],
  faster: [Timing],
  rule: Rule,
) {
  require lenient.covers(strict)
  require faster.size == voters.size, every at in 0..voters.size { faster[at] <= voters[at] }
  claim faster.count(median => lenient.is_slow(median, rule))
    <= voters.count(median => strict.is_slow(median, rule))

  if voters.size > 0 {
    votes_keep_order(strict, lenient, voters[..voters.size - 1], faster[..faster.size - 1], rule)
  }
}

// Whatever one build measures, it can't make the difference between calm and `:slower`.
pub proof fn one_build_cannot_decide(
  yardstick: Yardstick,
  voters: [Timing],
  others: [Timing],
  stray: Int,
  latest: Timing,
  other_latest: Timing,
) {
  require others.size == voters.size
  require every at in 0..voters.size { at == stray or others[at] == voters[at] }

  claim if yardstick.judge(voters, latest).is_calm() {
    yardstick.judge(others, other_latest) is not :slower
  }
}

// A slowdown is still there with one build changed, if it had a vote to spare or that build is
// slow.
pub proof fn spare_vote_is_enough(
  yardstick: Yardstick,
  voters: [Timing],
  others: [Timing],
  stray: Int,
) {
  require others.size == voters.size <= max_voters
  require every at in 0..voters.size { at == stray or others[at] == voters[at] }

  claim if are_last_slower(voters, 4, yardstick.reference, 3 * yardstick.noise)
      or are_last_slower(voters, 9, yardstick.reference, 2 * yardstick.noise)
      or yardstick.is_lasting(others) {
    yardstick.shows_slowdown(others)
  }

  slow_builds_are_counted(yardstick, others, :sharp, 4, stray)
  slow_builds_are_counted(yardstick, others, :sustained, 9, stray)
  slow_builds_are_counted(yardstick, others, :sharp, 3, -1)
  slow_builds_are_counted(yardstick, others, :sustained, 8, -1)
}

// If the last `count` builds are slow, except perhaps the one at `stray`, the rule has their votes.
proof fn slow_builds_are_counted(
  yardstick: Yardstick,
  voters: [Timing],
  rule: Rule,
  count: Int,
  stray: Int,
) {
  require 2 <= count <= rule.builds, voters.size <= max_voters

  spec first = voters.size - count
  claim if first >= 0 and every at in first..voters.size {
    at == stray or is_slower(voters[at], yardstick.reference, rule.deviations * yardstick.noise)
  } {
    yardstick.missing_votes(voters, rule) <= rule.votes - count + Int(stray >= 0)
      and voters.last_items(2).any(median => yardstick.is_slow(median, :sustained))
  }
}

// Either rule leaves three slow builds among the last five, and over half of the slow ones are at
// least at the slowdown's level.
pub proof fn slow_level_is_backed(yardstick: Yardstick, voters: [Timing], level: Int) {
  require 0 < voters.size <= max_voters
  require yardstick.judge(voters, voters[voters.size - 1]) is :slower
  require is_slow_level(level, voters, yardstick.reference, yardstick.noise)
  claim yardstick.slow_count(voters.last_items(5), :sustained) >= 3
  claim 2 * voters.last_items(5).count(time => time >= level)
    > yardstick.slow_count(voters.last_items(5), :sustained)

  sharp_votes_are_slow(yardstick, voters.last_items(4))
  last_builds_keep_votes(yardstick, voters.last_items(5), 4)
  last_builds_keep_votes(yardstick, voters, 5)
  prove voters.last_items(5).last_items(4) == voters.last_items(4)
  prove voters.last_items(10) == voters
  slow_builds_are_among_all(yardstick, voters.last_items(5), level)
}

proof fn sharp_votes_are_slow(yardstick: Yardstick, voters: [Timing]) {
  require voters.size <= max_voters
  claim voters.count(median => yardstick.is_slow(median, :sharp))
    <= yardstick.slow_count(voters, :sustained)

  if voters.size > 0 { sharp_votes_are_slow(yardstick, voters[..voters.size - 1]) }
}

proof fn last_builds_keep_votes(yardstick: Yardstick, voters: [Timing], count: Size) {
  require voters.size <= max_voters
  claim 0
    <= yardstick.slow_count(voters, :sustained)
      - yardstick.slow_count(voters.last_items(count), :sustained)
    <= max(voters.size - count, 0)
}

proof fn slow_builds_are_among_all(yardstick: Yardstick, voters: [Timing], level: Int) {
  require voters.size <= max_voters

  spec slow = voters.filter(time => is_slower(time, yardstick.reference, 2 * yardstick.noise))
  claim slow.size == yardstick.slow_count(voters, :sustained)
  claim slow.count(time => time >= level) <= voters.count(time => time >= level)

  if voters.size > 0 {
    slow_builds_are_among_all(yardstick, voters[..voters.size - 1], level)
  }
}
