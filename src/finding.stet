// The answer that a run's last look found, and how far the run can vouch for it.
import ./grade { Grade }
import ./inputs { Look }
import ./process { Exit }

// The exit code and the report's doubts both follow from this.
pub type Status =
  | checked         // It's in place and current, and has passed the check during this run.
  | unchecked       // It's in place and current, but hasn't had today's check.
  | rejected(Exit)  // It's in place and current, but today's check didn't pass it.
  | unconfirmed     // The look didn't show that it's still in place.
  | stale(inputs: List<Text>, recheck: Exit?)

pub data Finding { answer: Grade, is_from_earlier_run: Bool, status: Status }

// `is_seen` is whether the look read the answer from the disk. `found` is the one that the run
// began with, and `published` the last that it published.
pub fn Finding.new(
  answer: Grade,
  is_seen: Bool,
  look: Look,
  found: Grade?,
  published: Grade?,
) -> Finding {
  stale_inputs = look.mismatches(answer.basis)
  status: Status = if not stale_inputs.is_empty() {
    :stale(stale_inputs, none)
  } else if not is_seen {
    :unconfirmed
  } else if answer == published {
    :checked
  } else {
    :unchecked
  }

  Finding { answer, is_from_earlier_run: published is none and answer == found, status }
}

// Takes in how today's check ended on `rechecked`. That says nothing of an answer that has since
// taken its place.
pub fn Finding.add_recheck(edit self, rechecked: Grade, verdict: Exit) {
  is_same = @answer == rechecked
  @status = match @status {
    :stale(inputs, _) => :stale(inputs, if is_same { verdict } else { none })
    :checked | :unchecked | :rejected(_) if is_same => {
      if verdict is :exited(0) { :checked } else { :rejected(verdict) }
    }
    else => :unconfirmed
  }
}
