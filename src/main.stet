// The creepwatch command.
import cli
import io
import system
import ./input
import ./run
import ./timing

// Prints the median of each benchmark's timings.
data Options { file: cli.FileOrDash? }

Options is cli.Cli { file as "FILE" }

fn print_medians(options: Options) {
  for benchmark, timings in input.parse(io.reader_or_stdin(options.file?.path()).read_all()) {
    Console.print("{benchmark} {timing.format(run.median(timings))}")
  }
}

fn main() -> u8 {
  options = cli.read<Options>("creepwatch") catch e { return cli.report(e) }
  print_medians(options) catch e {
    message = match e {
      input.Problem(problem) => problem.message()
      io.Error(error) => "{error}"
    }

    return io.report(2, "creepwatch: {system.unquoted_line(message)}")
  }

  0
}
