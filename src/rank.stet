// Picks numbers by their rank.

// Up to this size, counting is faster than sorting, even in the worst order.
const max_counted = 40

// Returns the value that a sort would put at this position.
pub fn nth(values: [Int], position: Int) -> Int {
  require 0 <= position < values.size

  if values.size <= max_counted {
    nth_by_counting(values, position)
  } else {
    values.sorted()[position]
  }
}

// Finds the greatest value that has at most `position` below it. The noise's ceiling takes over a
// hundred medians, and this needs no copy for them.
fn nth_by_counting(values: [Int], position: Int) -> Int {
  require 0 <= position < values.size

  var found = Int.min_value(), limit = Int.max_value()
  for value in values {
    if found < value <= limit {
      if values.count(each => each < value) <= position { found = value } else { limit = value - 1 }
    }
  }

  found
}

// Returns the middle value, or the lower of the middle two.
pub fn low_middle(values: [Int]) -> Int {
  require values.size > 0

  nth(values, (values.size - 1) / 2)
}

// Returns the middle value, or the mean of the middle two.
pub fn middle(values: [Int]) -> Int {
  require values.size > 0

  lower = low_middle(values)
  if values.size % 2 == 1 { lower } else { (lower + nth(values, values.size / 2)) / 2 }
}

// Returns the values in order, with the least replaced by another of the greatest. No change to one
// value could raise any rank but the last by more.
pub fn one_raised(values: [Int]) -> List<Int> {
  require values.size > 0

  ordered = values.sorted()
  List.filled_by(values.size, at => ordered[min(at + 1, values.size - 1)])
}

expect nth([30, -10, 20], 1) == 20
expect low_middle([40, 10, 30, 20]) == 20
expect middle([40, 10, 30, 20]) == 25
expect middle([9000, 10, 20]) == 20
expect one_raised([40, 10, 30, 20]) == [20, 30, 40, 40]

test "each rank is where a sort would put it" (values: List<Int>, copies: u8) {
  repeated = List.filled(1 + copies % 8, values).flat_map(each => each)
  for position, value in repeated.sorted() { expect nth(repeated, position) == value }
}
