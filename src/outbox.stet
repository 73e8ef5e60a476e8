// Sends replies in small batches, so that a client that doesn't read keeps to its share of memory.
// Left to itself, the listener would hold back 64 KB of replies to send them together, and the
// longest list of stages is larger still.
import server/listener { Connection }

const batch_size = 4 << 10

pub type Outbox {
  unflushed_size: Int = 0,
  has_sent_batch: Bool = false,  // since the last request began
}

pub fn Outbox.new() -> Outbox { Outbox {} }

// Sends a whole reply, or the last piece of one.
pub fn Outbox.send(edit self, edit connection: Connection, reply: Str) {
  connection.send(reply)
  @unflushed_size += reply.size
}

// Begins a reply that may be long. A Text that grew by itself would take nearly two batches.
pub fn Outbox.begin_piece(first_line: Str) -> Text {
  var piece = ""
  piece.reserve(batch_size)
  piece.add(first_line)
  piece
}

// Adds a line to it. If that would make `piece` larger than a batch, what it has is sent first.
pub fn Outbox.add_line(edit self, edit connection: Connection, edit piece: Text, line: Str) {
  if piece.size + line.size > batch_size {
    connection.send(piece)
    piece.clear()
    @flush(edit connection)
  }

  piece.add(line)
}

// Sends the batch if it's full, and returns whether the last request filled one. That may wait for
// the client, so it's done between requests, when the reply itself no longer takes up memory.
pub fn Outbox.finish_request(edit self, edit connection: Connection) -> Bool {
  if @unflushed_size >= batch_size { @flush(edit connection) }
  replace(edit @has_sent_batch, false)
}

fn Outbox.flush(edit self, edit connection: Connection) {
  connection.flush()
  @unflushed_size = 0
  @has_sent_batch = true
}
