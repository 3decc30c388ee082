// Keeps an eye on the inputs and the shift during a run, and decides which changes it acts on.
import clock
import tasks
import ./assignment { Assignment }
import ./inputs { Basis, Look }
import ./process
import ./site { Site }
import ./upset { Disruptions, Halt, Upset }
import ./wording

// The pause between looks. After a look that took longer, it's that long, to leave the planner some
// of the machine.
const look_interval = 500ms

// How long the inputs have to stay the same before a new round.
const quiet_time = 1s

pub type Watch {
  folder: Path,
  names: List<Text>,
  site: Site,
  pub readonly last_call: Moment,
  pub readonly latest: Look,
  // What the rounds take the inputs to hold. It ignores changes after the last call.
  pub readonly assumed: Look,
  changed_inputs: List<Text> = [],  // Those that call for a new round.
  upset_at: MonotonicTime,
  is_answer_in_place: Bool,          // Even a stale one counts.
  is_removal_pending: Bool = false,  // The answer's removal calls for a new round.
  pub readonly disruptions: Disruptions = Disruptions {},
}
  claim every method { @last_call <= old @last_call }
  claim every method {
    @disruptions.was_answer_removed or not old @disruptions.was_answer_removed
  }

pub fn Watch.new(
  assignment: Assignment,
  site: Site,
  first: Look,
  is_answer_in_place: Bool,
  last_call: Moment,
) -> Watch {
  claim result.last_call == last_call

  Watch {
    folder: assignment.folder,
    names: assignment.job.inputs,
    site,
    last_call,
    latest: first,
    assumed: first,
    upset_at: Clock.monotonic(),
    is_answer_in_place,
  }
}

pub fn Watch.bring_last_call_forward(edit self, to: Moment) { @last_call = min(@last_call, to) }

// The change to act on. It stays until `settle`, or for good if it has halted the run.
pub fn Watch.upset(self) -> Upset? {
  if @disruptions.halted_by is some(halt) { return :halted(halt) }
  if not @changed_inputs.is_empty() { return :changed_inputs }
  if @is_removal_pending { :removed_answer } else { none }
}

pub fn Watch.is_upset(self) -> Bool { @upset() is not none }

pub fn Watch.is_halted(self) -> Bool { @disruptions.halted_by is not none }

pub fn Watch.has_lost_answer(self) -> Bool {
  @disruptions.was_answer_removed and not @is_answer_in_place
}

// A signal doesn't cut it short, since the report rests on it.
pub fn Watch.look(edit self) {
  claim last inputs.look returned seen and identical(@latest, seen)

  seen = tasks.uncanceled(forever, () => inputs.look(@folder, @names))
  @look_at_shift()
  @take_in(seen)
}

// A disk error shows nothing, and may well pass.
pub fn Watch.look_at_shift(edit self) {
  // In this order, an answer that went with its folder isn't taken for one that was removed.
  (is_answer_in_place, is_displaced) = tasks.uncanceled(
    forever,
    () => (@site.is_answer_in_place(), @site.is_displaced()),
  ) catch _ {
    return
  }

  if is_displaced { @halt(:displaced_folder) }
  if not @is_halted() { @note_answer(is_answer_in_place) }
}

// Publishing has to call this too, or an answer could come and go between two looks.
pub fn Watch.note_answer(edit self, is_in_place: Bool) {
  // After the last call, a removal stops no attempt.
  claim @is_removal_pending == old @is_removal_pending
    or (last Clock.now returned now and now < @last_call)

  if @is_answer_in_place and not is_in_place {
    wording.announce_removal()
    @disruptions.was_answer_removed = true
    @upset_at = Clock.monotonic()
    if Clock.now() < @last_call { @is_removal_pending = true }
  }

  @is_answer_in_place = is_in_place
}

pub fn Watch.halt(edit self, cause: Halt) {
  if @is_halted() { return }
  wording.announce_halt(cause)
  @disruptions.halted_by = cause
}

// Routes that are planned while an input is unreadable can never be current. So whatever that holds
// when it's back, it will call for a new round.
pub fn Watch.begin_attempt(edit self) -> Basis {
  claim last Look.basis(seen) returned result and identical(seen, old @latest)

  for at, input in @latest.inputs {
    if input.reading is :unreadable(_) { @assumed.inputs[at] = input }
  }

  @latest.basis()
}

// Keeps looking while `work` runs, and cancels it if there's a change to act on.
pub fn Watch.during<R>(edit self, work: fn() -> R) -> R {
  tasks.cancel_when_with(edit self, work, watch => watch.look_until(now => now.is_upset()))
}

// Waits for a change to act on, or until the last call.
pub fn Watch.stay(edit self) {
  last_call = @last_call
  @during(() => wait_until(last_call))
  @look()
}

// Waits until the inputs are quiet, or until the last call, and then accepts them as they are.
pub fn Watch.settle(edit self) {
  claim before clock.sleep_until(until, _) { until == old @last_call }
  claim @last_call == old @last_call

  last_call = @last_call
  tasks.cancel_when_with(
    edit self,
    () => wait_until(last_call),
    watch => watch.look_until(now => {
      now.is_halted() or Clock.monotonic() - now.upset_at >= quiet_time
    }),
  )

  if Clock.now() >= last_call or tasks.is_canceled() { @look() }
  @assume_latest()
  @is_removal_pending = false
  if not @changed_inputs.is_empty() { @disruptions.input_changes += 1 }
  @changed_inputs.clear()
}

fn wait_until(moment: Moment) { _ = clock.sleep_until(moment, process.clock_check_interval) }

fn Watch.look_until(edit self, is_done: fn(Watch) -> Bool) {
  var pause = look_interval
  while not is_done(self) and tasks.sleep(pause) is :woke {
    began = Clock.monotonic()
    seen = inputs.look(@folder, @names)
    if tasks.is_canceled() { return }
    @look_at_shift()
    @take_in(seen)
    pause = max(look_interval, Clock.monotonic() - began)
  }
}

fn Watch.take_in(edit self, take seen: Look) {
  // After the last call, a change stops no attempt and starts no round.
  claim @changed_inputs == old @changed_inputs or (last Clock.now returned now and now < @last_call)

  // The inputs may only seem to have changed because they went with the folder.
  if @is_halted() {
    @latest = seen
    return
  }

  var differing = List<Text>()
  for at, input in seen.inputs {
    match input.reading {
      :holds(_) => if input != @assumed.inputs[at] { differing.push_unique(input.name) }
      :unreadable(cause) => if @latest.inputs[at].reading is :holds(_) {
        wording.announce_unreadable(cause)
      }
    }
  }

  @latest = seen
  if differing.is_empty() or Clock.now() >= @last_call { return }

  unnamed = differing.filter(name => not @changed_inputs.has(name))
  if not unnamed.is_empty() { wording.announce_changes(unnamed) }
  @changed_inputs.append(unnamed)
  @upset_at = Clock.monotonic()
  @assume_latest()
}

// Being unreadable isn't a change.
fn Watch.assume_latest(edit self) {
  for at, input in @latest.inputs {
    if input.reading is :holds(_) { @assumed.inputs[at] = input }
  }
}
