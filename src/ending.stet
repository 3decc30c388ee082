// How an attempt ended, and what that says about its mode.
import ./grade { Grade }
import ./history { Outcome }
import ./job { Mode }
import ./process { Exit }
import ./span { Span }
import ./upset { Upset }

pub type Ending =
  | unfinished(Exit)  // The planner gave no routes.
  | overtaken(Upset)  // It gave none, and an upset may be the reason.
  | finished(Fate)    // It gave its finished routes.
  | stopped(Fate)     // It gave routes when it was stopped at its cutoff.

// What became of the routes that a planner gave.
pub type Fate =
  | published(Grade)
  | unchecked(Exit)  // The check didn't succeed.
  | discarded(Upset, has_passed: Bool)
  | too_late
  | outranked(Grade)  // They're no better than the answer, or only it is current.
  | disk_failed(Text)

pub data Attempt {
  mode: Mode,
  started: Moment,
  took: Span,  // The planner's time alone.
  ending: Ending,
}

pub fn Attempt.fate(self) -> Fate? {
  match @ending {
    :finished(fate) | :stopped(fate) => fate
    :unfinished(_) | :overtaken(_) => none
  }
}

// Whether the check passed its routes, whatever became of them.
pub fn Attempt.has_passed(self) -> Bool {
  fate = @fate() else return false
  match fate {
    :published(_) | :too_late | :outranked(_) | :disk_failed(_) => true
    :discarded(_, has_passed) => has_passed
    :unchecked(_) => false
  }
}

pub fn Attempt.outcome(self) -> Outcome {
  // A success frees the reserve, and tells the forecasts how long the mode takes to finish.
  claim (result is :succeeded) == (@ending is :finished(:published(_)))

  match @ending {
    :finished(:published(_)) => :succeeded
    :stopped(_) | :overtaken(_) | :finished(:discarded(_, _)) => :abandoned
    :unfinished(:out_of_time(_) | :interrupted) => :abandoned
    :unfinished(_) | :finished(_) => :failed
  }
}

// Whether it says something about the mode, and not just about this machine or its operator.
pub fn Attempt.belongs_in_history(self) -> Bool {
  match @ending {
    :overtaken(_) | :finished(:discarded(_, _)) | :stopped(:discarded(_, _)) => false
    :stopped(_) | :finished(:published(_)) => true
    :unfinished(exit) | :finished(:unchecked(exit)) => not (exit is :interrupted | :not_started(_))
    :finished(:too_late | :outranked(_) | :disk_failed(_)) => false
  }
}
