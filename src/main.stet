// The creepwatch command.
import cli
import io
import system
import ./input
import ./name { MachineName, Name }
import ./report
import ./store

// Keeps benchmark history for each machine, and catches sudden slowdowns and slow creep.
data Options {
  data: cli.File?,  // the history folder (default: .creepwatch)
  command: Command,
}

type Command =
  // add a build's timings, from lines like "sort 9ms 8ms 9ms"
  | record(file: cli.FileOrDash?, Record)

data Record {
  machine: MachineName,  // the machine that ran the benchmarks
  build: Name,           // the build that was measured, such as a commit
}

Options is cli.Cli { data as "--data FOLDER", command as "COMMAND" }
Record is cli.Cli { machine as "-m --machine NAME", build as "-b --build NAME" }

const error_code: u8 = 2

fn record(folder: Path, file: Path?, options: Record) -> u8 {
  runs = input.parse(io.reader_or_stdin(file).read_all())
  saved = store.change(folder, options.machine, (edit found) => found.record(options.build, runs))
  standings = report.standings(saved, benchmark => runs.has(benchmark))
  io.write_stdout(standings.text)
  standings.outcome.exit_code
}

fn run(options: Options) -> u8 {
  folder: Path = options.data?.path() else ".creepwatch"
  match options.command {
    :record(file, details) => record(folder, file?.path(), details)
  }
}

fn main() -> u8 {
  options = cli.read<Options>("creepwatch") catch e { return cli.report(e) }
  run(options) catch e {
    message = match e {
      input.Problem(problem) => problem.message()
      store.Problem(problem) => problem.message()
      io.Error(error) => "{error}"
    }

    io.report(error_code, "creepwatch: {system.unquoted_line(message)}")
  }
}
