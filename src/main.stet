// The creepwatch command.
import cli
import io
import system
import ./input
import ./machine
import ./measurements
import ./name { MachineName, Name }
import ./report
import ./series { NewReason }
import ./store

// Keeps benchmark history for each machine, and catches sudden slowdowns and slow creep.
data Options {
  data: cli.File?,  // the history folder (default: .creepwatch)
  command: Command,
}

type Command =
  // add a build's timings, from lines such as "sort 9.1ms 8.9ms 9ms", and judge them
  | record(file: cli.FileOrDash?, Record)
  // judge what has been recorded, for these benchmarks or all
  | check(benchmarks: List<Name>, Check)
  // judge a change without recording it, from a file of timings for each run
  | compare(files: List<cli.FileOrDash>, Compare)
  // make slowdowns marked SLOWER or "slower?" the new references
  | accept(benchmarks: SomeNames, Accept)
  // list a benchmark's builds, and each change of its reference
  | history(benchmark: Name, History)

type SomeNames = List<Name> where it.size > 0

data Record {
  machine: MachineName,  // the machine that ran the benchmarks
  build: Name,           // the build that was measured, such as a commit
  replace: Bool,         // discard the build's earlier timings, for the benchmarks in the input
}

data Check {
  machine: MachineName?,  // just this machine (default: each in turn)
}

data Compare {
  machine: MachineName,  // the machine that ran the benchmarks
  // the build that the change started from, then any ancestors (default: the latest)
  bases: List<Name>,
}

data Accept {
  machine: MachineName,  // the machine that got slower
  reason: NewReason,     // why the slowdown is acceptable
}

data History {
  machine: MachineName,  // the machine that ran the benchmark
}

Options is cli.Cli { data as "--data FOLDER", command as "COMMAND" }
Record is cli.Cli { machine as "-m --machine NAME", build as "-b --build NAME" }
Check is cli.Cli { machine as "-m --machine NAME" }
Compare is cli.Cli { machine as "-m --machine NAME", bases as "--base BUILD" }
Accept is cli.Cli { machine as "-m --machine NAME", reason as "-r --reason TEXT" }
History is cli.Cli { machine as "-m --machine NAME" }

const error_code: u8 = 2

// A file is only ever written by an update, which is all or nothing.
claim never uses files except [files.read, io.make_folders, io.update]

fn record(folder: Path, file: Path?, options: Record) -> u8 {
  runs = input.parse(io.reader_or_stdin(file).read_all())
  mode: machine.Mode = if options.replace { :replace } else { :add }
  (saved, retries) =
    store.update(folder, options.machine, (edit found) => found.record(options.build, runs, mode))

  standings = report.standings(saved, benchmark => runs.has(benchmark))
  io.write_stdout(standings.text)

  // This comes last, so that a record that fails doesn't say it.
  if retries > 0 {
    noun = if retries == 1 { "run" } else { "runs" }
    io.print_error("creepwatch: ignored {retries} repeated {noun}")
  }

  standings.outcome.exit_code
}

fn check(folder: Path, benchmarks: [Name], options: Check) -> u8 {
  machine_names = if options.machine is some(one) { [one] } else { store.machine_names(folder) }
  var sections = List<Text>(), outcome = report.Outcome.fine, unknown = copy benchmarks
  for machine_name in machine_names {
    saved = store.load(folder, machine_name)
    unknown.retain(benchmark => not saved.benchmarks.has(benchmark))
    standings = report.standings(saved, each => benchmarks.is_empty() or benchmarks.has(each))
    sections.push(standings.text)
    outcome = outcome.worse(standings.outcome)
  }

  // A misspelled name mustn't pass for a healthy benchmark.
  if unknown.first() is some(benchmark) { fail machine.Problem.unknown(benchmark) }

  io.write_stdout(sections.join("\n"))
  outcome.exit_code
}

fn compare(folder: Path, files: [cli.FileOrDash], options: Compare) -> u8 {
  // It writes no file, and makes no folder or lock.
  claim never uses files except [files.read]

  measured = measurements.read_runs(files)
  saved = store.load(folder, options.machine)
  bases = Set.of(options.bases)

  // A misspelled base is a mistake, which no further run would mend.
  if not bases.is_empty() and not saved.has_any_build(bases) { fail machine.Problem.unknown_builds }

  comparison = report.comparison(saved, bases, measured)
  io.write_stdout(comparison.text)
  comparison.outcome.exit_code
}

fn accept(folder: Path, benchmarks: Set<Name>, options: Accept) -> u8 {
  // An update would start a history for an unknown machine.
  _ = store.load(folder, options.machine)
  (saved, _) = store.update(folder, options.machine, (edit found) => {
    for benchmark in benchmarks { found.accept(benchmark, options.reason) }
  })

  for benchmark, history in saved.benchmarks {
    if not benchmarks.has(benchmark) { continue }
    description = report.describe_reference(history, history.references.size - 1)
    io.write_stdout("{benchmark}: {description}\n")
  }

  0
}

fn show_history(folder: Path, benchmark: Name, options: History) -> u8 {
  saved = store.load(folder, options.machine)
  history = saved.benchmarks.get(benchmark) else fail machine.Problem.unknown(benchmark)
  io.write_stdout(report.timeline(history))
  0
}

fn run(options: Options) -> u8 {
  // No other command accepts a slowdown.
  claim if options.command is not :accept(_, _) { series.Series.accept never called }

  folder: Path = options.data?.path() else ".creepwatch"
  match options.command {
    :record(file, details) => record(folder, file?.path(), details)
    :check(benchmarks, details) => check(folder, benchmarks, details)
    :compare(files, details) => compare(folder, files, details)
    :accept(benchmarks, details) => accept(folder, Set.of(benchmarks), details)
    :history(benchmark, details) => show_history(folder, benchmark, details)
  }
}

fn main() -> u8 {
  options = cli.read<Options>("creepwatch") catch e { return cli.report(e) }
  run(options) catch e {
    message = match e {
      input.Problem(problem) => problem.message()
      measurements.Problem(problem) => problem.message()
      store.Problem(problem) => problem.message()
      machine.Problem(problem) => problem.message()
      io.Error(error) => "{error}"
    }

    io.report(error_code, "creepwatch: {system.unquoted_line(message)}")
  }
}
