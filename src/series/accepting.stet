// Accepts a slowdown, which is the only way that a reference gets slower.
part of series

pub type NewReason = Reason where it.char_list().any(is_readable), "must have a letter or a digit"

// Unicode counts a few invisible fillers, such as U+3164, among the letters.
fn is_readable(c: Char) -> Bool {
  (unicode.is_letter(c) or unicode.is_digit(c)) and not unicode.is_default_ignorable(c)
}

pub data NoSlowdown {}

// Makes the present slowdown's level the reference.
pub fn Series.accept(edit self, reason: NewReason) {
  claim succeeds == ((old self).finding() is some(:likely_slower | :slower))
  claim if fails { self == old self }
  claim @builds == old @builds and @noise == old @noise and @noise_ceiling == old @noise_ceiling
  claim if succeeds {
    @references.last() is some(added)
      and @references == old @references + [added]
      and added.cause is :accepted(acceptance)
      and acceptance.reason == reason
      and acceptance.slowdown == (old self).slowdown()
      and added.level == acceptance.slowdown.level
      and added.builds_seen == @builds.size
      and added.ceiling == (old self).highest_slow_level()
  }

  // The reference only gets slower with a reason that has a letter or a digit.
  claim if succeeds {
    @references.last()?.cause is some(:accepted(acceptance))
      and acceptance.reason.char_list().any(c => unicode.is_letter(c) or unicode.is_digit(c))
  }

  slowdown = @slowdown() else fail NoSlowdown {}
  level = slowdown.level
  cause = Cause.accepted(Acceptance { reason, slowdown })
  ceiling = @highest_slow_level()
  @references.push(Reference { level, builds_seen: @builds.size, cause, ceiling })
}
