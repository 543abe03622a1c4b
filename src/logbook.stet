// Keeps the log's reader from getting in the way of a shutdown. What's printed waits in memory for
// tasks of its own to write it, and is dropped if the reader has gone or fallen too far behind.
import exec
import io
import net
import tasks
import time

const max_waiting_bytes = 1 << 20  // for each stream
const added = tasks.Notify.new()

type Stream = output | error

type Backlog { pieces: Deque<List<u8>> = Deque(), bytes: Int = 0 }
type Backlogs { output: Backlog = Backlog {}, error: Backlog = Backlog {} }

shared port Waiting = Backlogs { add, next }

default Waiting = Backlogs {}

fn Backlogs.add(edit self, stream: Stream, take piece: List<u8>) {
  edit backlog = if stream is :output { @output } else { @error }
  if backlog.bytes >= max_waiting_bytes { return }
  backlog.bytes += piece.size
  backlog.pieces.push_back(piece)
  added.wake_all()
}

fn Backlogs.next(edit self, stream: Stream) -> List<u8>? {
  edit backlog = if stream is :output { @output } else { @error }
  piece = try backlog.pieces.pop_front()
  backlog.bytes -= piece.size
  piece
}

// Adds a line to standard output, with the time.
pub fn log(message: Str) {
  Waiting.add(:output, "{time.format(Clock.now())} {message}\n".into_bytes())
}

// Adds a line to standard error.
pub fn complain(message: Str) { Waiting.add(:error, "{message}\n".into_bytes()) }

// Runs `work` while the log is written. It's given a pipe for commands to use as their standard
// error, which is always read.
pub fn keep<E>(work: fn(net.ConnId) fails E) {
  (read_end, write_end) = match Exec.pipe() {
    :ok(read_end, write_end) => (read_end, write_end)
    :failed(cause) => fail NoPipe { reason: "{cause}" }
  }

  from_commands = read_end.id()
  stderr: net.ConnId? = if Exec.standard_stream(:error) is :ok(conn) { conn } else { none }
  tasks.cancel_when(
    () => work(write_end.id()),
    () => {
      _ = tasks.all(
        () => keep_writing(:output, stderr),
        () => keep_writing(:error, stderr),
        () => collect(from_commands),
      )
    },
  ) catch e {
    flush(stderr)
    fail e
  }

  flush(stderr)
}

fn flush(stderr: net.ConnId?) {
  tasks.uncanceled(1s, () => {
    for stream in Stream.all {
      while Waiting.next(stream) is some(piece) { write(stream, piece, stderr) }
    }
  })
}

pub data NoPipe { reason: Text }

fn collect(pipe: net.ConnId) {
  loop {
    var piece = List<u8>()
    if Net.read(pipe, edit piece, 1 << 16) is not :ok(_) { return }
    Waiting.add(:error, piece)
  }
}

fn keep_writing(stream: Stream, stderr: net.ConnId?) {
  while added.wait_for_item(() => Waiting.next(stream)) is :ok(piece) {
    write(stream, piece, stderr)
  }
}

// There's nowhere to report a failure.
fn write(stream: Stream, piece: [u8], stderr: net.ConnId?) {
  match stream {
    :output => io.write_stdout(piece) catch _ {}
    :error => if stderr is some(conn) { _ = Net.write(conn, piece) }
  }
}
