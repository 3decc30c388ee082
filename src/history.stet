// The record of past attempts, which has one line of JSON for each, oldest first.
import io
import json { Json }
import ./span { WrittenSpan }

// How long to wait while another process has the file locked.
const lock_patience = 1m

// An abandoned run only shows that the mode would have needed longer than it was given.
pub type Outcome = succeeded | failed | abandoned

pub data PastRun { mode: Text, outcome: Outcome, took: WrittenSpan, started: Moment? = none }

pub PastRun is Json { is_saved = true }

// The trucks need routes whatever has happened to the history, so damage is only a warning.
pub fn load(file: Path) -> List<PastRun> {
  var runs = List<PastRun>(), damaged_lines = 0
  open(file).each_line(line => {
    if line.utf8() is some(text) and json.try_decode<PastRun>(text) is some(run) {
      runs.push(run)
    } else if not line.trim().is_empty() {
      damaged_lines += 1
    }
  }) catch e {
    if e.reason is not :missing { Log.line("warning: can't read the history: {e}") }
  }

  if damaged_lines > 0 {
    Log.line("warning: damaged lines in the history: {damaged_lines}")
  }

  runs
}

// Reading a pipe or a device might never end.
fn open(file: Path) -> io.Reader {
  opened = io.open(file)
  if opened.stat().kind is not :file { fail opened.error(:not_file) }
  opened.into_reader()
}

pub fn record(file: Path, runs: [PastRun]) {
  lines = runs.map(run => "{json.encode(run)}\n").join("")
  io.append_lines(file, lines, wait: lock_patience) catch e {
    Log.line("warning: can't add to the history: {e}")
  }
}
