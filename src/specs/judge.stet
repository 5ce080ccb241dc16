// The terms that claims use for slow and fast. A tolerance is in millionths, so each claim says how
// many deviations it means.
part of judge

// This time is over 2% and over `millionths` slower than the reference.
pub spec fn is_slower(time: Int, reference: Int, millionths: Int) -> Bool {
  100 * time > 102 * reference and 1_000_000 * time > (1_000_000 + millionths) * reference
}

// The reference is over 2% and over `millionths` slower than this time.
pub spec fn is_faster(time: Int, reference: Int, millionths: Int) -> Bool {
  is_slower(reference, time, millionths)
}

// Over half of these timings are slower.
pub spec fn is_mostly_slow(timings: [Timing], reference: Int, millionths: Int) -> Bool {
  2 * timings.count(time => is_slower(time, reference, millionths)) > timings.size
}

// And over half would still be, if one of them weren't.
pub spec fn is_surely_slow(timings: [Timing], reference: Int, millionths: Int) -> Bool {
  2 * (timings.count(time => is_slower(time, reference, millionths)) - 1) > timings.size
}

// At least half of these timings are faster.
pub spec fn is_half_fast(timings: [Timing], reference: Int, millionths: Int) -> Bool {
  2 * timings.count(time => is_faster(time, reference, millionths)) >= timings.size
}

// And half would still be, if one of them weren't.
pub spec fn is_surely_fast(timings: [Timing], reference: Int, millionths: Int) -> Bool {
  2 * (timings.count(time => is_faster(time, reference, millionths)) - 1) >= timings.size
}

pub spec fn are_last_slower(voters: [Timing], count: Int, reference: Int, millionths: Int) -> Bool {
  0 <= count <= voters.size and every at in voters.size - count..voters.size {
    is_slower(voters[at], reference, millionths)
  }
}

// The last three builds are over three deviations slower, or the last eight are over two.
pub spec fn Yardstick.is_lasting(self, voters: [Timing]) -> Bool {
  are_last_slower(voters, 3, @reference, 3 * @noise)
    or are_last_slower(voters, 8, @reference, 2 * @noise)
}

// `level` is the median of those of the last five builds that are over two deviations slower.
pub spec fn is_slow_level(level: Int, voters: [Timing], reference: Int, noise: Int) -> Bool {
  slow = voters[max(voters.size - 5, 0)..].filter(time => is_slower(time, reference, 2 * noise))
  2 * slow.count(time => time <= level) >= slow.size
    and 2 * slow.count(time => time >= level) > slow.size
}

// This yardstick is at least as lenient as the other.
pub spec fn Yardstick.covers(self, other: Yardstick) -> Bool {
  @reference >= other.reference and @noise >= other.noise
}
