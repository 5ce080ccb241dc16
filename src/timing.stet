// Timings, and how people write them.

// How long a benchmark took, in picoseconds, since the fastest take less than a nanosecond.
pub type Timing = Int where it >= 1

table Unit | suffix: Str | picoseconds: F64 {
  seconds  | "s"         | 1e12
  millis   | "ms"        | 1e9
  micros   | "us"        | 1e6
  nanos    | "ns"        | 1e3
}

// Reads a number with a unit, such as "12.5ms". Returns none unless it's positive and fits.
pub fn parse(word: Str) -> Timing? {
  plain = word.replace("µ", "u").replace("μ", "u")  // The micro sign, and the Greek letter.

  // Every suffix ends with the first one's, so the last match is the right one.
  unit = try Unit.all.last_where(unit => plain.ends_with(unit.suffix))
  number = try plain.trim_suffix(unit.suffix).to_float()
  Timing.of(try (number * unit.picoseconds).round().to_int())
}

// Writes a timing to four digits, in the largest unit that suits it.
pub fn format(timing: Timing) -> Text {
  unit = Unit.all.first_where(unit => F64(timing) >= unit.picoseconds) else Unit.nanos
  number = F64(timing) / unit.picoseconds
  places = if number < 10.0 { 3 } else if number < 100.0 { 2 } else { 1 }
  "{number.to_fixed(places)}{unit.suffix}"
}

test "each unit is read" {
  expect parse("2s") == 2_000_000_000_000
  expect parse("12.5ms") == 12_500_000_000
  expect parse(each("7us", "7µs", "7μs", "7e-6s")) == 7_000_000
  expect parse("0.312ns") == 312
}

test "what isn't a positive timing is refused" {
  expect parse(each("", "12", "ms", "1m", "1mms", "1,5ms", "0ms", "-1ms", "0.0001ns")) is none
  expect parse(each("nans", "infs", "1e7s", "1e999s")) is none
}

test "a timing is written in the unit that suits it" {
  expect format(312) == "0.312ns"
  expect format(1_000_000) == "1.000us"
  expect format(12_345_000_001) == "12.35ms"
  expect format(250_000_000_000_000) == "250.0s"
}
