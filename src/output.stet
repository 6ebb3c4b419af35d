// Writes to standard output, and fails if it can't. A reader that has closed the pipe ends the
// program quietly.
import io
import tasks

// The runtime stops the program with 101 once 64 MB have been lost, even within one write.
const piece_size = 1 << 20

const closed_pipe_code = 141

// Buffers the many small writes that `fill` makes with the function that it's given.
pub fn write_with(fill: fn(fn([u8]) fails io.Error) fails io.Error) {
  io.with_stdout(add => {
    fill(bytes => for piece in bytes.chunks(piece_size) { add(piece) })
  }) catch io.Error { reason: :closed, .. } {
    // SIGPIPE would have ended the program by now, unless whoever started it has that ignored.
    tasks.quit(closed_pipe_code)
  }
}

pub fn write(bytes: [u8]) { write_with(add => add(bytes)) }

pub fn print(line: Str) { write("{line}\n") }
