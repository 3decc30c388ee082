// What can be done to a run from outside, besides sending it a signal.

// These end the run, as a signal would.
pub type Halt = displaced_folder | written_by_hand

// What can cut an attempt short, besides its cutoff and a signal.
pub type Upset = changed_inputs | removed_answer | halted(Halt)

// What has happened at any time since the run began.
pub data Disruptions {
  input_changes: Int = 0,  // Those that it has acted on.
  was_answer_removed: Bool = false,
  halted_by: Halt? = none,
}
