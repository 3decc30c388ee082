// best-answer run|plan FOLDER --by DEADLINE [--shift NAME] [--watch]
import cli
import exec
import io
import sockets
import unix { Stderr }
import ./assignment { Assignment }
import ./attempt
import ./grade
import ./history
import ./inputs
import ./job { Name }
import ./lookup
import ./moves { Position, Problem }
import ./output { ErrorQueue, OutputQueue, QueuedErrors, QueuedOutput }
import ./plan
import ./rounds
import ./run
import ./shift
import ./wording

// Gets the best checked answer that a command's modes can give before a deadline.
// FOLDER holds job.json, and the history and the answers are kept there too.
type Action =
  | run(folder: cli.File, Options)   // make attempts, and publish the best checked answer
  | plan(folder: cli.File, Options)  // show the forecasts and the first attempt, and run nothing

data Options {
  due: Text,     // the deadline: 05:30, 2027-03-01T05:30:00Z, or 45m from now
  shift: Name?,  // what the answer is for (default: the deadline's date)
  watch: Bool,   // stay until the last call, and plan again if the inputs change
}

Action is cli.Cli
Options is cli.Cli { due as "--by DEADLINE", shift as "--shift NAME" }

// No code can get around the functions whose claims protect the answer and the reserve.
claim never uses shift.Shift.replace_answer except [shift.Shift.publish]
claim never uses shift.Shift.publish except [attempt.make]
claim never uses attempt.make except [rounds.play]
claim never uses rounds.play except [run.to_the_end]
claim never uses attempt.recheck except [run.to_the_end]
claim never uses exec.start except [attempt.make, attempt.recheck]

// A signal stops the attempt as its cutoff would, and then ends this program.
fn run_job(assignment: Assignment) -> u8 {
  grace = assignment.job.stop_grace.length + assignment.job.margin.length
  (exit_code, received) =
    sockets.until_signal([:int, :term, :hup], grace, () => run.to_the_end(assignment))
  if received is some(signal) { Signals.exit_with_signal(signal) }
  exit_code
}

fn show_plan(assignment: Assignment) -> u8 {
  look = inputs.first_look(assignment.folder, assignment.job.inputs)
  problem = Problem(assignment.job, history.load(assignment.history_file()))
  answer = lookup.published_in(assignment.shift_folder(), assignment.job.modes())
  held = grade.if_current(answer, look)?.quality
  now = Clock.now()
  left = assignment.due - now
  Console.print(assignment.title())
  wording.announce_staleness(answer, look)
  Console.print(wording.forecasts(problem, left))
  if plan.next(problem, Position.start(assignment.job, left, held)) is some(first) {
    wording.announce(assignment, problem, first, now)
  } else {
    Console.print("Nothing can improve on the published answer in time.")
  }

  0
}

fn load(folder: cli.File, options: Options) -> Assignment {
  Assignment.load(folder.path(), options.due, options.shift, options.watch)
}

fn perform(action: Action) -> u8 {
  match action {
    :run(folder, options) => run_job(load(folder, options))
    :plan(folder, options) => show_plan(load(folder, options))
  } catch e {
    io.report(2, "best-answer: {e}")
  }
}

fn perform_with_queued_output(action: Action) -> u8 {
  with OutputQueue = output.new_queue(), ErrorQueue = output.new_queue() {
    output.write_during(() => {
      with Console = QueuedOutput {}, Log, Stderr = QueuedErrors {} { perform(action) }
    })
  }
}

fn main() -> u8 {
  action = cli.read<Action>("best-answer") catch e { return cli.report(e) }
  if action is :run(_, _) { perform_with_queued_output(action) } else { perform(action) }
}
