fn in_history(ending: Ending) -> Outcome? {
  if ending.belongs_in_history() { ending.outcome() } else { none }
}

test in_history {
  :published(Grade { mode: "rough", quality: 40 }) => :succeeded
  :unfinished(:exited(9))                          => :failed
  :unfinished(:killed(11))                         => :failed
  :unfinished(:out_of_time)                        => :abandoned
  :unfinished(:interrupted)                        => none
  :unfinished(:not_started("no log"))              => none
  :unchecked(:exited(1))                           => :failed
  :unchecked(:out_of_time)                         => :failed
  :unchecked(:interrupted)                         => none
  :unchecked(:not_started("no log"))               => none
  :overtaken                                       => none
  :too_late                                        => none
  :outranked(Grade { mode: "rough", quality: 40 }) => none
  :disk_failed("full")                             => none
}
