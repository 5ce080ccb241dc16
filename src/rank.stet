// Picks numbers by their rank.

// Returns the value that a sort would put at this position.
pub fn nth(values: [Int], position: Int) -> Int {
  require 0 <= position < values.size

  values.sorted()[position]
}

// Returns the middle value, or the lower of the middle two.
pub fn low_middle(values: [Int]) -> Int {
  require values.size > 0

  nth(values, (values.size - 1) / 2)
}

// Returns the middle value, or the mean of the middle two.
pub fn middle(values: [Int]) -> Int {
  require values.size > 0

  ordered = values.sorted()
  (ordered[(values.size - 1) / 2] + ordered[values.size / 2]) / 2
}

// Returns the values in order, with the least replaced by another of the greatest. No change to one
// value could raise any rank but the last by more.
pub fn one_raised(values: [Int]) -> List<Int> {
  require values.size > 0

  ordered = values.sorted()
  List.filled_by(values.size, at => ordered[min(at + 1, values.size - 1)])
}

expect nth([30, -10, 20], 1) == 20
expect low_middle([40, 10, 30, 20]) == 20
expect middle([40, 10, 30, 20]) == 25
expect middle([9000, 10, 20]) == 20
expect one_raised([40, 10, 30, 20]) == [20, 30, 40, 40]
