// Gathers the input of `compare`, in which each file is a separate measurement of one change.
import cli
import io
import ./change { Runs }
import ./input
import ./name { Name }

pub type Problem = repeated(file: Text) | refused(file: Text, input.Problem)

pub fn Problem.message(self) -> Text {
  match self {
    :repeated(file) => "{file} is named more than once, but is only one run"
    :refused(file, problem) => "{file}: {problem.message()}"
  }
}

// Gives each benchmark a run for each file that names it. With no files, it reads standard input.
pub fn read_runs(files: [cli.FileOrDash]) -> Map<Name, Runs> {
  // They're sorted, so that their order doesn't even decide which mistake is reported.
  sorted = files.sorted_by(file => file.text())
  for at in 1..sorted.size {
    if sorted[at].text() == sorted[at - 1].text() { fail Problem.repeated(source(sorted[at])) }
  }

  var measured = Map<Name, Runs>()
  if files.is_empty() { add_runs(edit measured, none) }
  for file in sorted { add_runs(edit measured, file) }

  measured
}

fn add_runs(edit measured: Map<Name, Runs>, file: read cli.FileOrDash?) {
  contents = io.reader_or_stdin(file?.path()).read_all()
  found = input.parse(contents) catch e { fail Problem.refused(source(file), e) }
  for benchmark, timings in found {
    if edit measured.get(benchmark) is some(runs) {
      runs.push(timings)
    } else {
      measured[benchmark] = [timings]
    }
  }
}

// What a message calls this input.
fn source(file: read cli.FileOrDash?) -> Text {
  if file?.file() is some(named) { named.text() } else { "standard input (-)" }
}
