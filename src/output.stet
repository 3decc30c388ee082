// Keeps whoever reads a run's output from holding the run up.
//
// An ordinary print blocks the whole program while its reader isn't reading, and stops it if the
// reader has gone. Either would cost the fallback its turn. So a run's prints only join a queue,
// and other tasks write them out.
import exec { Exec }
import io
import net { Net }
import queue { Queue, Request, Response }
import system { LogRecord }
import tasks
import unix { Stderr }

// How long a run that has ended waits for its last lines to be read.
const reader_patience = 2s

// Each stream has its own queue, so that one that's stuck doesn't hold up the other.
pub shared port OutputQueue = Queue<List<u8>> { handle }
pub shared port ErrorQueue = Queue<List<u8>> { handle }

fn outputs(take request: Request<List<u8>>) -> Response<List<u8>> { OutputQueue.handle(request) }

fn errors(take request: Request<List<u8>>) -> Response<List<u8>> { ErrorQueue.handle(request) }

pub fn new_queue() -> Queue<List<u8>> { Queue.new(system.no_limit) }

pub data QueuedOutput {}
pub data QueuedErrors {}

pub QueuedOutput is Console {
  fn print(self, text: Str) { _ = queue.try_put(outputs, concat([text, "\n"])) }
  fn line(self, line: LogLine) { @print("{line}") }
}

pub QueuedErrors is Log {
  forward is_enabled

  fn line(self, line: LogLine) { _ = queue.try_put(errors, concat(["{line}\n"])) }
  fn record(self, record: LogRecord) { _ = queue.try_put(errors, concat(["{record}\n"])) }
}

pub QueuedErrors is Stderr {
  fn write(self, bytes: [u8]) -> Stderr.write {
    _ = queue.try_put(errors, bytes)
    :done
  }
}

// Writes out the queues while `work` fills them, and returns its exit code. Whatever can't be
// written is dropped.
pub fn write_during(work: fn() -> u8) -> u8 {
  tasks.cancel_when(
    () => {
      exit_code = work()
      queue.close(outputs)
      queue.close(errors)
      _ = tasks.sleep(reader_patience)  // This ends as soon as everything has been written.
      exit_code
    },
    () => { _ = tasks.all(write_outputs, write_errors) },
  )
}

fn write_outputs() {
  while queue.pop(outputs) is :ok(bytes) {
    io.write_stdout(bytes) catch _ {}
    _ = tasks.sleep(0s)  // In a log of both streams, a warning stays ahead of its plan.
  }
}

fn write_errors() {
  // Unlike `Stderr.write`, a write to this lets other tasks run while it waits.
  stream = Exec.standard_stream(:error)
  while queue.pop(errors) is :ok(bytes) {
    match stream {
      :ok(connection) => _ = Net.write(connection, bytes)
      :failed(_) => _ = Stderr.write(bytes)
    }
  }
}
