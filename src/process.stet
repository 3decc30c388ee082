// Runs the job's commands, and stops them along with every process that they started.
import clock { Timer }
import error
import exec { Exec }
import io
import tasks
import ./job { Words }

// How often to look at the wall clock, in case it was set or the machine was suspended.
pub const clock_check_interval = 250ms

// How often to see whether a command has failed, and left helpers that needn't be waited for.
const failure_check_interval = 500ms

// In /proc/PID/stat, counting from the state that follows the name. See proc_pid_stat(5).
const exit_status_field = 49

pub type Exit =
  | exited(Int)
  | killed(Int)
  | not_started(Text)
  | out_of_time(exec.StopResult)  // How it ended once it was told to stop.
  | interrupted

pub data Invocation {
  words: Words,
  folder: Path,
  input: exec.Stdio = :discard,
  output: exec.Stdio,
  error: exec.Stdio,
}

// Fails unless the command names a program that can be run from `folder`.
pub fn require_program(words: Words, folder: Path) {
  exec.check_exists(command_for(words), exec.Start { folder }) catch e {
    fail error.other("can't run {words[0]}: {e}")
  }
}

// At `cutoff` the command gets SIGTERM, and after `grace` SIGKILL. If it exits with 0 before then,
// its helpers have `grace` to finish, but it counts as running until they have.
pub fn Invocation.run_until(self, cutoff: Moment, grace: Duration) -> Exit {
  claim before exec.start(_, given) { given.group == :tree(grace) }
  claim before clock.sleep_until(until, _) { until == cutoff }
  claim before exec.stop(_, _, patience) { patience == grace }
  claim last Invocation.run(invoked, _, _) returned result and identical(invoked, self)

  @run(grace, () => { _ = clock.sleep_until(cutoff, clock_check_interval) })
}

// After `limit` the command is killed, with no grace.
pub fn Invocation.run_for(self, limit: Duration) -> Exit {
  claim before exec.start(_, given) { given.group == :tree(0s) }
  claim before Timer.sleep(length) { length == limit }
  claim before exec.stop(_, _, patience) { patience == 0s }
  claim last Invocation.run(invoked, _, _) returned result and identical(invoked, self)

  @run(0s, () => { _ = Timer.sleep(limit) })
}

fn Invocation.run(self, grace: Duration, wait_for_cutoff: concurrent fn()) -> Exit {
  // The system tracks every descendant, and a child that hasn't been seen to end is stopped.
  claim before exec.start(_, given) {
    given.group == :tree(grace)
      and identical(given.input, @input)
      and identical(given.output, @output)
  }

  claim exec.start never returned :started(_)
    or exec.wait_for_end returned :exited(_) | :killed(_)
    or exec.stop called

  // An exit code is the command's own, and never that of one that was cut short.
  claim if result is :exited(code) {
    last exec.wait_for_end returned :exited(seen) and seen == code and exec.stop never called
  }

  // How one that was out of time ended is its own too.
  claim if result is :out_of_time(ending) { last exec.stop returned seen and seen == ending }

  options = exec.Start {
    folder: @folder,
    input: @input,
    output: @output,
    error: @error,
    // A process that was left behind could change the answer after its check, or slow the fallback.
    group: :tree(grace),
  }

  child = match exec.start(command_for(@words), options) {
    :started(started) => started
    :not_runnable => return :not_started("it isn't a program")
    :failed(:canceled) => return :interrupted
    :failed(cause) => return :not_started("{cause}")
  }

  match tasks.cancel_when(() => wait_for_end(child, grace), wait_for_cutoff) {
    :exited(code) => :exited(code)
    :killed(signal) => :killed(signal)
    :gone => panic("nothing else waits for the child")
    :timed_out => {
      // Even if it now exits with 0, it was cut short, and so isn't of its mode's quality.
      stopped = exec.stop(child, :term, grace)
      if tasks.is_canceled() { :interrupted } else { :out_of_time(stopped) }
    }
  }
}

// The system gives helpers their grace however the command ended, but a failure has no use for it.
fn wait_for_end(child: exec.Child, grace: Duration) -> exec.StopResult {
  if grace > 0s {
    pid = Exec.pid(child)
    ending = tasks.cancel_when(() => exec.wait_for_end(child), () => wait_for_failure(pid))
    if ending is not :timed_out { return ending }
    if has_failed(pid) { _ = Exec.signal(child, :kill, group: true) }
  }

  exec.wait_for_end(child)
}

fn wait_for_failure(pid: Int) {
  var pause = 10ms
  while tasks.sleep(pause) is :woke and not has_failed(pid) {
    pause = min(pause * 2, failure_check_interval)
  }
}

// Until its helpers have gone, a command that has ended is a zombie, whose status only /proc shows.
// If that can't be read, they just get their grace.
fn has_failed(pid: Int) -> Bool {
  stat = io.read("/proc/{pid}/stat") catch _ { return false }
  fields = (stat.cut_last(')').1 else return false).words().list()
  fields.first() == "Z".bytes
    and fields.get(exit_status_field) is some(status)
    and status != "0".bytes
}

fn command_for(words: Words) -> Command { exec.any_program(words[0], words[1..]) }
