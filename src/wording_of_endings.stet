// How attempts and commands ended, and what cut them short.
part of wording

fn describe_attempt(made: Attempt) -> Text {
  took = span.describe(made.took)
  match made.ending {
    :unfinished(:out_of_time(stopped)) if made.mode.stopped_quality is not none => {
      "was abandoned after {took}, and its routes were discarded: it {describe_stop(stopped)}"
    }
    :unfinished(:out_of_time(_)) => "was abandoned after {took}"
    :unfinished(:not_started(cause)) => "couldn't start: {cause}"
    :unfinished(exit) => "{describe_exit(exit)} after {took}"
    :overtaken(upset) | :finished(:discarded(upset, _)) => {
      "was discarded after {took}, because {describe_upset(upset)}"
    }
    :finished(:published(_)) => "finished in {took}, and passed the check"
    :finished(:unchecked(exit)) => "finished in {took}, but the check {describe_verdict(exit)}"
    :finished(:too_late) => "finished in {took}, but too late to replace the published answer"
    :finished(:outranked(_)) => "finished in {took}, but its routes weren't both current and better"
    :finished(:disk_failed(cause)) => "finished in {took}, but couldn't be published: {cause}"
    :stopped(fate) => "was stopped after {took}, {describe_stopped_routes(fate)}"
  }
}

fn describe_stopped_routes(fate: Fate) -> Text {
  match fate {
    :published(_) => "and its routes passed the check and were published"
    :unchecked(:exited(code)) => "but the check rejected what it printed, with code {code}"
    :unchecked(exit) => "but its routes were discarded: the check {describe_exit(exit)}"
    :discarded(upset, _) => "but its routes were discarded: {describe_upset(upset)}"
    :too_late => "but its routes came too late to replace the published answer"
    :outranked(_) => "but its routes didn't improve on the published answer"
    :disk_failed(cause) => "but its routes couldn't be published: {cause}"
  }
}

fn describe_stop(stopped: exec.StopResult) -> Text {
  match stopped {
    :exited(code) => describe_exit(:exited(code))
    :killed(signal) => describe_exit(:killed(signal))
    :gone | :timed_out => "wasn't seen to exit"
  }
}

// How a check ended.
fn describe_verdict(exit: Exit) -> Text {
  if exit is :exited(0) { return "passed it" }
  if exit is :exited(code) { "rejected it with code {code}" } else { describe_exit(exit) }
}

fn describe_exit(exit: Exit) -> Text {
  match exit {
    :exited(code) => "failed with code {code}"
    :killed(signal) => "was killed by signal {signal}"
    :not_started(cause) => "couldn't start: {cause}"
    :out_of_time(_) => "took too long"
    :interrupted => "was interrupted"
  }
}

fn describe_upset(upset: Upset) -> Text {
  match upset {
    :changed_inputs => "the inputs changed"
    :removed_answer => "the answer was removed"
    :halted(:displaced_folder) => "the shift's folder was moved, replaced or removed"
    :halted(:written_by_hand) => "the answer was written by hand"
  }
}
