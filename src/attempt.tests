import ./samples { graded, stoppable }

fn ended(ending: Ending, is_stopped_early: Bool) -> Attempt {
  mode = stoppable(exact: 80).better[1]
  Attempt { mode, started: Moment.epoch(), took: 1h, is_stopped_early, ending }
}

fn in_history(ending: Ending) -> Outcome? {
  made = ended(ending, is_stopped_early: false)
  if made.belongs_in_history() { made.outcome() } else { none }
}

test in_history {
  :published(graded("rough", 40))       => :succeeded
  :unfinished(:exited(9))               => :failed
  :unfinished(:killed(11))              => :failed
  :unfinished(:out_of_time(:exited(0))) => :abandoned
  :unfinished(:interrupted)             => none
  :unfinished(:not_started("no log"))   => none
  :unchecked(:exited(1))                => :failed
  :unchecked(:out_of_time(:killed(9)))  => :failed
  :unchecked(:interrupted)              => none
  :unchecked(:not_started("no log"))    => none
  :overtaken(:changed_inputs)           => none
  :too_late                             => none
  :outranked(graded("rough", 40))       => none
  :disk_failed("full")                  => none
}

test "an attempt that was stopped early counts as abandoned, unless a change discarded it" (
  ending: Ending,
) {
  made = ended(ending, is_stopped_early: true)
  expect made.outcome() == :abandoned and made.belongs_in_history() == (ending is not :overtaken(_))
}
