// Keeps an eye on the inputs during a run.
import io
import tasks
import ./assignment { Assignment }
import ./inputs { Look }

pub type Watch { folder: Path, names: List<Text>, pub readonly latest: Look }

pub fn Watch.new(assignment: Assignment, take first: Look) -> Watch {
  Watch { folder: assignment.folder, names: assignment.job.inputs, latest: first }
}

// A signal doesn't cut it short, since the report rests on it.
pub fn Watch.look(edit self) {
  @take_in(tasks.uncanceled(forever, () => inputs.look(@folder, @names)))
}

fn Watch.take_in(edit self, take seen: Look) {
  for at, input in seen.inputs {
    if input.reading is :unreadable(cause) and @latest.inputs[at].reading is :holds(_) {
      io.print_error("warning: can't read an input: {cause}")
    }
  }

  @latest = seen
}
