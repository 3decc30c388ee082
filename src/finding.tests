import ./inputs { Input }
import ./samples { graded }

const rough = graded("rough", 40)
const tuned = graded("tuned", 70)

// The status of rough's routes, which no record of the inputs goes with.
fn status_at_first(has_inputs: Bool, is_seen: Bool, published: Grade?) -> Status {
  var look = Look {}
  if has_inputs {
    look.inputs.push(Input { name: "farms", reading: :holds("Ash") })
  }

  Finding(rough, is_seen, look, none, published).status
}

test status_at_first {
  false, true, rough  => :checked
  false, true, tuned  => :unchecked
  false, true, none   => :unchecked
  false, false, rough => :unconfirmed
  true, true, rough   => :stale(["farms"], none)
  true, false, rough  => :stale(["farms"], none)
}

// The status of rough's routes, once the check of `rechecked` has exited with this code.
fn status_after_recheck(status: Status, rechecked: Grade, code: Int) -> Status {
  var finding = Finding { answer: rough, is_from_earlier_run: true, status }
  finding.add_recheck(rechecked, :exited(code))
  finding.status
}

test status_after_recheck {
  :unchecked, rough, 0              => :checked
  :unchecked, rough, 1              => :rejected(:exited(1))
  :checked, rough, 1                => :rejected(:exited(1))
  :unchecked, tuned, 0              => :unconfirmed
  :unconfirmed, rough, 0            => :unconfirmed
  :stale(["farms"], none), rough, 0 => :stale(["farms"], :exited(0))
  :stale(["farms"], none), tuned, 0 => :stale(["farms"], none)
}
