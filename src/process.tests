import exec { FakeExec, FakeStreams, Script, Scripts }
import sim
import system { FakeDisk }

with Exec, Scripts = FakeExec.new(), Net = FakeStreams.new()
with Fs, Disk, FileInfo, FileControl = FakeDisk.new()

// Runs a script with a cutoff in 60s and 5s of grace, and returns its exit and the seconds taken.
fn timed(script: Script) -> (Exit, Int) {
  sim.set_max_delay(0ms)
  Exec.register("planner", script)
  began = Clock.now()
  planner = Invocation { words: ["planner"], folder: "dairy", output: :discard, error: :discard }
  exit = planner.run_until(began + 60s, 5s)
  (exit, (Clock.now() - began).seconds())
}

test "a command that ends by itself gets no signal" {
  expect timed(Script { steps: [:sleep(20s)], code: 3 }) == (:exited(3), 20)
  expect Exec.signals == []
}

test "a slow command is stopped at the cutoff" {
  expect timed(Script { steps: [:sleep(1h)] }) == (:out_of_time(:killed(15)), 60)
  expect Exec.signals[0] == :term
}

test "a command that ignores SIGTERM is killed after the grace" {
  expect timed(Script { steps: [:sleep(1h)], ignores_signals: true })
    == (:out_of_time(:killed(9)), 65)
}

test "a command that exits within the grace is still out of time, and its code is kept" {
  code = each(0, 3)
  expect timed(Script { steps: [:sleep(62s)], code, ignores_signals: true })
    == (:out_of_time(:exited(code)), 62)
}

test "a check is killed at its limit, with no grace" {
  sim.set_max_delay(0ms)
  Exec.register("checker", Script { steps: [:sleep(1h)], ignores_signals: true })
  began = Clock.now()
  checker = Invocation { words: ["checker"], folder: "dairy", output: :discard, error: :discard }
  expect checker.run_for(10s) == :out_of_time(:killed(9)) and (Clock.now() - began).seconds() == 10
}

test "a cancel stops the command, and isn't taken for its being slow" {
  ended = tasks.cancel_when(
    () => timed(Script { steps: [:sleep(1h)] }),
    () => { _ = tasks.sleep(10500ms) },
  )
  expect ended == (:interrupted, 10)
}

test "a file that isn't a program doesn't start" {
  expect timed(Script { runnable: false }) == (:not_started("it isn't a program"), 0)
}

// Takes the name, the state and the wait status that /proc gives a process.
fn reads_as_failed(name: Str, state: Str, status: Int) -> Bool {
  Fs.files["/proc/7/stat"] = concat(["7 ({name}) {state}{" 1".repeat(48)} {status}\n"])
  has_failed(7)
}

test reads_as_failed {
  "sh", "Z", 768    => true
  "sh", "Z", 9      => true
  "sh", "Z", 0      => false
  "sh", "T", 19     => false
  "a) Z (b", "S", 0 => false
}
