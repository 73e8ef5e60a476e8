// Pieces together the lines that a feed is sent, without ever waiting for one. The listener could
// wait for the rest of a line, but would then take in 64 KB from a client that doesn't read.
import server/listener { Connection, EndReason }
import ./protocol

pub type LineReader {
  unfinished: List<u8> = [],
  pub readonly deadline: MonotonicTime? = none,  // for the rest of the line, if one has begun
}

pub fn LineReader.new() -> LineReader { LineReader {} }

// How much longer the client has to finish its line.
pub fn LineReader.time_left(self) -> Duration {
  deadline = @deadline else return forever
  max(deadline - Clock.monotonic(), 0s)
}

// Takes the input that has arrived, up to the end of a line. Returns none if there's no end yet.
pub fn LineReader.take_line(edit self, edit connection: Connection) -> List<u8>? {
  // A line has 30 seconds from its first piece, and a whole one leaves no deadline behind.
  claim if succeeds {
    if result is not none {
      @deadline is none
    } else if old @deadline is not none {
      @deadline == old @deadline
    } else {
      last Clock.monotonic returned time and @deadline == time + 30s
    }
  }

  room = protocol.max_line_size - @unfinished.size
  if connection.buffered().has('\n') {
    @deadline = none
    return replace(edit @unfinished, []) + connection.read_line(room)
  }

  if connection.buffered_size() > room { fail EndReason.too_long }
  @unfinished.extend(connection.buffered())
  connection.skip(connection.buffered_size())
  if @deadline is none { @deadline = Clock.monotonic() + protocol.line_timeout }
  none
}
