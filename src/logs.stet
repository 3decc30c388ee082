// Each mode's log in a shift's folder, which takes the errors of its planner and of the check.
import exec
import io
import ./job { Name }
import ./site { Site }

// Routes matter more than a log. Each command asks afresh, since the last may have filled it.
pub fn stream(site: Site, mode: Name) -> exec.Stdio {
  log: Path = "{site.path}/{mode}.log"
  prepare(log) catch e {
    Log.line("warning: running without a log: {e}")
    return :discard
  }

  :file(log, :append)
}

// Fails unless a command could add to the log. It's created here, and not by the child's start, so
// that it gets the umask's permissions.
fn prepare(log: Path) {
  file = io.open_to_write(log, durable: false)
  if file.stat().kind is not :file { fail file.error(:not_file) }

  // A log that opens may still be unable to grow, as at a quota, and a command can die of that.
  size = file.size()
  file.add("\n")
  file.resize(size)
}
