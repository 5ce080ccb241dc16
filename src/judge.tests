// With 2% of noise, the sharp rule's limit is 1060 and the sustained rule's is 1040.
const noisy = Yardstick { reference: 1000, noise: 20_000 }
const quiet = Yardstick { reference: 1000, noise: 0 }

fn Yardstick.after(self, voters: [Timing]) -> Finding { @judge(voters, voters[voters.size - 1]) }

test "a step is doubted twice, and then confirmed" {
  expect noisy.after([1000, 1060]) == :steady
  expect noisy.after([1000, 1061]) == :maybe_slower
  expect noisy.after([1000, 1061, 1061]) == :maybe_slower
  expect noisy.after([1000, 1061, 1061, 1061]) == :slower
  expect noisy.after([1061, 1061, 1000, 1061]) == :slower
}

test "one slow build is forgotten at once, and two aren't" {
  expect noisy.after([9000, 1000]) == :steady
  expect noisy.after([9000, 9000, 1000]) == :maybe_slower
  expect noisy.after([9000, 9000, 1000, 1000, 1000]) == :steady
}

test "a small change takes more builds" {
  expect noisy.after(List.filled(6, 1041)) == :steady
  expect noisy.after(List.filled(7, 1041)) == :maybe_slower
  expect noisy.after(List.filled(8, 1041)) == :slower
  expect noisy.after(List.filled(50, 1040)) == :steady
}

test "2% is ignored even with no noise" {
  expect quiet.after(List.filled(50, 1020)) == :steady
  expect quiet.after(List.filled(3, 1021)) == :slower
}

test "one good build doesn't clear a slowdown" {
  expect noisy.after([1100, 1100, 1100, 1000]) == :maybe_fixed
}

test "an improvement takes five fast builds in a row" {
  expect noisy.after([900]) == :maybe_faster
  expect not noisy.shows_improvement([900, 900, 900, 900])
  expect not noisy.shows_improvement([900, 900, 962, 900, 900])
  expect noisy.shows_improvement([1000, 961, 1, 910, 920, 900])
}

test "the slow level leaves out the builds before the step" {
  expect noisy.slow_level([1000, 1000, 1210, 1190, 1200]) == 1200
}

test "every slowdown has a slow level" (steps: List<u8>) {
  voters: List<Timing> = steps.map(step => 1030 + Int(step % 4) * 15)
  if not voters.is_empty() and noisy.after(voters) is :slower {
    expect noisy.slow_level(voters) > 1040
  }
}

test "the largest timings and noise don't overflow" {
  huge = Int.max_value()
  expect Yardstick { reference: 1, noise: 1000 * million }.after([huge, huge, huge]) == :slower
  expect Yardstick { reference: huge, noise: 1000 * million }.after([1]) == :maybe_faster
}
