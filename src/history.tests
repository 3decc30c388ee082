import system { FakeDisk, FakeLog }
import ./samples { past_runs }

with Fs, Disk, FileInfo, FileControl = FakeDisk.new(), Log = FakeLog.new()

test "runs read back in order, starting from no file" {
  expect load("history") == []
  runs = past_runs("exact", :abandoned, 90m) + past_runs("rough", :succeeded, 1500us)
  record("history", runs)
  expect load("history") == runs and Log.lines == []
}

test "a line that a crash tore is reported, and the others are kept" {
  Fs.files["history"] = copy `{"mode":"exact","outcome":"succeeded","took":"1`.bytes
  runs = past_runs("rough", :failed, 3s)
  record("history", runs)
  expect load("history") == runs
  expect Log.lines == ["warning: damaged lines in the history: 1"]
}

test "a history that can't be used only causes warnings" {
  Fs.files["history"] = []
  Fs.denied = ["history"]
  record("history", past_runs("rough", :failed, 3s))
  expect load("history") == [] and Log.lines.size == 2
}

test "a locked history holds up the exit for a minute at most" {
  _lock = io.lock("history")
  began = Clock.monotonic()
  record("history", past_runs("rough", :failed, 3s))
  expect Clock.monotonic() - began < 61s and Log.lines.size == 1
}
