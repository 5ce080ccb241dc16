// Reads the timings of one build. Each line has a benchmark's name and then its timings.
import ./name { Name }
import ./run { Run }
import ./timing { Timing }

pub type Problem =
  | not_utf8
  | empty
  | bad_name(line: Int)
  | bad_timing(line: Int, word: Text)
  | too_few(benchmark: Name, count: Int)

pub fn Problem.message(self) -> Text {
  match self {
    :not_utf8 => "the input isn't UTF-8"
    :empty => "the input has no timings"
    :bad_name(line) => "line {line}: the benchmark's name has a space or a control character"
    :bad_timing(line, word) =>
      "line {line}: \"{word}\" isn't a timing, such as 12.5ms, from 0.001ns to 106 days"
    :too_few(benchmark, count) =>
      "{benchmark} has {count.with_noun("timing", "timings")}, and needs at least {run.min_timings}"
  }
}

// Returns each benchmark's run. Lines with the same name add up to one run.
pub fn parse(input: [u8]) -> Map<Name, Run> {
  text = input.utf8() else fail Problem.not_utf8
  var found = Map<Name, List<Timing>>()
  for index, line in text.trim_prefix("\u{feff}").lines() {
    words = line.words().list()
    first = words.first() else continue
    if first.starts_with("#") { continue }

    benchmark = Name.of(first) else fail Problem.bad_name(index + 1)
    edit timings = found.get_or_insert(benchmark, [])
    for word in words[1..] {
      timings.push(timing.parse(word) else fail Problem.bad_timing(index + 1, word))
    }
  }

  if found.is_empty() { fail Problem.empty }

  var runs = Map<Name, Run>()
  for benchmark, timings in found {
    runs[benchmark] = Run.of(timings) else fail Problem.too_few(benchmark, timings.size)
  }

  runs
}

test "lines with one name are joined, and comments and blank lines are skipped" {
  runs = parse("\u{feff}# build 7\r\nsort 1ns\t2ns\r\n\n  scan 4ns 5ns 6ns\nsort 3ns")
  expect runs.keys() == ["sort", "scan"]
  expect runs.values() == [[1000, 2000, 3000], [4000, 5000, 6000]]
}

test "each mistake is named" {
  expect parse([0xff]) fails :not_utf8
  expect parse("# nothing\n") fails :empty
  expect parse("\na\u{1b} 1ns 1ns 1ns") fails :bad_name(2)
  expect parse("sort 1ns 2 3ns") fails :bad_timing(1, "2")
  expect parse("sort 1ns 2ns") fails :too_few("sort", 2)
}

test "damaged input is refused, or gives whole runs" (position: u8, new_byte: u8?) {
  var input = copy "# note\nsort 1.5ms 2µs 3e1ns\nscan 1s 2s 3s\n".bytes
  index = Int(position) % input.size
  if new_byte is some(byte) { input[index] = byte } else { input.truncate(index) }
  runs = parse(input) catch _ { return }
  expect runs.size > 0 and runs.all((_, timings) => timings.size >= 3)
}
