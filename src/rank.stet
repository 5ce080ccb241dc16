// Picks numbers by their rank.

// Up to this size, counting is faster than sorting, even in the worst order.
const max_counted = 40

// Returns the value that a sort would put at this position.
pub fn nth(values: [Int], position: Int) -> Int {
  require 0 <= position < values.size
  claim is_nth(values, position, result)

  if values.size <= max_counted {
    nth_by_counting(values, position)
  } else {
    values.sorted()[position]
  }
}

// Finds the greatest value that has at most `position` below it. The noise's ceiling takes over a
// hundred medians, and this needs no copy for them.
fn nth_by_counting(values: [Int], position: Int) -> Int {
  require 0 <= position < values.size
  claim is_nth(values, position, result)

  var found = Int.min_value(), limit = Int.max_value()
  for at, value in values {
    invariant values.count(each => each < found) <= position < values.count(each => each <= limit)
    invariant every done in values[..at] { done <= found or done > limit }

    if found < value <= limit {
      if values.count(each => each < value) <= position { found = value } else { limit = value - 1 }
    }
  }

  found
}

// Returns the middle value, or the lower of the middle two.
pub fn low_middle(values: [Int]) -> Int {
  require values.size > 0

  nth(values, (values.size - 1) / 2)
}

// Returns the middle value, or the mean of the middle two.
pub fn middle(values: [Int]) -> Int {
  require values.size > 0
  claim values.any(each => each <= result) and values.any(each => each >= result)

  lower = low_middle(values)
  if values.size % 2 == 1 { lower } else { Int((i128(lower) + nth(values, values.size / 2)) / 2) }
}

// The most that `low_middle` could be if any one of three or more values were replaced.
pub fn highest_low_middle(values: [Int]) -> Int {
  require values.size >= 2

  nth(values, (values.size - 1) / 2 + 1)
}

// The same for `middle`.
pub fn highest_middle(values: [Int]) -> Int {
  require values.size >= 2

  upper = nth(values, min(values.size / 2 + 1, values.size - 1))
  Int((i128(highest_low_middle(values)) + upper) / 2)
}

pub spec fn is_nth(values: [Int], position: Int, value: Int) -> Bool {
  values.count(each => each < value) <= position < values.count(each => each <= value)
}

// Each value is at most the other list's, except perhaps at `stray`.
pub spec fn is_below(values: [Int], others: [Int], stray: Int) -> Bool {
  values.size == others.size
    and every at in 0..values.size { at == stray or values[at] <= others[at] }
}

// Raising values doesn't lower any rank, and one exception only costs one place.
pub proof fn ranks_keep_order(
  values: [Int],
  others: [Int],
  stray: Int,
  position: Int,
  other_position: Int,
  value: Int,
  other: Int,
) {
  require is_below(values, others, stray)
  require is_nth(values, position, value), is_nth(others, other_position, other)
  require other_position >= position + Int(0 <= stray < values.size)
  claim value <= other

  counts_keep_order(values, others, stray, other)
}

pub proof fn counts_keep_order(values: [Int], others: [Int], stray: Int, limit: Int) {
  require is_below(values, others, stray)
  claim values.count(each => each <= limit) + Int(0 <= stray < values.size)
    >= others.count(each => each <= limit)

  if values.size > 0 {
    counts_keep_order(values[..values.size - 1], others[..others.size - 1], stray, limit)
  }
}

pub proof fn middles_keep_order(values: [Int], others: [Int]) {
  require values.size > 0, is_below(values, others, -1)
  claim low_middle(values) <= low_middle(others)
  claim middle(values) <= middle(others)

  spec low = (values.size - 1) / 2
  spec high = values.size / 2
  ranks_keep_order(values, others, -1, low, low, nth(values, low), nth(others, low))
  ranks_keep_order(values, others, -1, high, high, nth(values, high), nth(others, high))
}

pub proof fn highest_middles_cover_a_stray(values: [Int], others: [Int], stray: Int) {
  require values.size >= 3, is_below(values, others, stray)
  claim low_middle(values) <= highest_low_middle(others)
  claim middle(values) <= highest_middle(others)

  spec low = (values.size - 1) / 2
  spec high = values.size / 2
  ranks_keep_order(values, others, stray, low, low + 1, nth(values, low), nth(others, low + 1))
  ranks_keep_order(values, others, stray, high, high + 1, nth(values, high), nth(others, high + 1))
}

expect nth([30, -10, 20], 1) == 20
expect low_middle([40, 10, 30, 20]) == 20
expect middle([40, 10, 30, 20]) == 25
expect middle([9000, 10, 20]) == 20
expect highest_low_middle([40, 10, 30, 20]) == 30
expect highest_middle([40, 10, 30, 20]) == 35

test "each rank is where a sort would put it" (values: List<Int>, copies: u8) {
  repeated = List.filled(1 + copies % 8, values).flat_map(each => each)
  for position, value in repeated.sorted() { expect nth(repeated, position) == value }
}
