// best-answer plan FOLDER
import cli
import io
import settings
import ./job { Job }
import ./span

// Gets the best checked answer that a command's modes can give before a deadline.
type Action =
  | plan(folder: cli.File)  // show the job's modes

Action is cli.Cli

fn show_plan(folder: Path) {
  job = settings.json_file<Job>("{folder}/job.json")
  for mode in job.modes_best_first() {
    Console.print("{mode.name} {mode.quality} {span.describe(mode.estimate.length)}")
  }
}

fn main() -> u8 {
  :plan(folder) = cli.read<Action>("best-answer") catch e { return cli.report(e) }
  show_plan(folder.path()) catch e { return io.report(2, "best-answer: {e}") }
  0
}
