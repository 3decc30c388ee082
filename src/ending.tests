import ./samples { graded, stoppable }

fn ended(ending: Ending) -> Attempt {
  Attempt { mode: stoppable(exact: 80).better[1], started: Moment.epoch(), took: 1h, ending }
}

fn in_history(ending: Ending) -> Outcome? {
  made = ended(ending)
  if made.belongs_in_history() { made.outcome() } else { none }
}

test in_history {
  :unfinished(:exited(9))                         => :failed
  :unfinished(:killed(11))                        => :failed
  :unfinished(:out_of_time(:exited(0)))           => :abandoned
  :unfinished(:interrupted)                       => none
  :unfinished(:not_started("no log"))             => none
  :overtaken(:changed_inputs)                     => none
  :finished(:published(graded("rough", 40)))      => :succeeded
  :finished(:unchecked(:exited(1)))               => :failed
  :finished(:unchecked(:out_of_time(:killed(9)))) => :failed
  :finished(:unchecked(:interrupted))             => none
  :finished(:unchecked(:not_started("no log")))   => none
  :finished(:discarded(:changed_inputs, true))    => none
  :finished(:too_late)                            => none
  :finished(:outranked(graded("rough", 40)))      => none
  :finished(:disk_failed("full"))                 => none
}

test "an attempt that was stopped early counts as abandoned, unless a change discarded it" (
  fate: Fate,
) {
  made = ended(:stopped(fate))
  expect made.outcome() == :abandoned
  expect made.belongs_in_history() == (fate is not :discarded(_, _))
}
