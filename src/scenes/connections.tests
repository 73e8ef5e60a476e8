// Lines, their limits and timeouts, and when a connection is closed.
import server/scenarios { wait, write_bytes, write_bytes_until }
import ../model { stamp }
import ./broker { announce, operate, receive, receive_last, send, supply, with_server }
import ./samples { load_busy_table, load_tables }

with scenarios

test "a client that sends many requests at once gets every reply in order, however late it reads" {
  count = each(99, 100, 101, 111, 112, 113, 114, 250)  // About 112 periods fill 4 KB.
  with_server(() => {
    load_tables()
    periods = List.filled_by(count, at => "{stamp(at)} {stamp(at + 1)} {1 + at % 16}")
    for at, part in periods.chunks(200).list() { operate("STATEMENT s{at} {part.join(" ")}") }

    requests = "STAGES\nPING\nOUTAGES m1\nOUTAGES\n".repeat(50)
    replies = "OK {count}\n{periods.join("\n")}\nPONG\nOK 0\nERR args\n".repeat(50)
    _ = write_bytes_until("eager", requests, 0s, _ => true)
    wait(30s)
    expect receive("eager") == replies.trim_end()
  })
}

test "a connection that isn't a feed is closed after five silent minutes" {
  with_server(() => {
    for client in ["silent", "pinging"] { expect send(client, "PING") == "PONG" }
    wait(297s)
    expect send("pinging", "PING") == "PONG"
    expect receive("silent") == ""
    wait(3s)
    expect receive_last("silent") == "BYE idle"
    expect send("pinging", "PING") == "PONG"
  })
}

test "a line may have 512 bytes, or 32 KB after signing in" {
  with_server(() => {
    for (client, size) in [("stranger", 512), ("supplier", 32_768)] {
      expect send(client, "PING".pad_end(size)) == "PONG"
      expect send(client, "PING".pad_end(size + 1)) == "BYE too_long"
    }
  })
}

test "a line that's unfinished after 30 seconds closes the connection, even a feed" {
  with_server(() => {
    load_tables()
    expect send("m1", "SUBSCRIBE m1 30") == "OK 0"
    for client in ["stranger", "m1"] {
      expect write_bytes(client, "PI", 28s).bytes() == ""
      expect write_bytes(client, "", 3s).bytes() == "BYE idle\n"
    }
  })
}

test "a feed has 30 seconds and 512 bytes for each line, however the line is split" {
  with_server(() => {
    load_tables()
    expect send("m1", "SUBSCRIBE m1 30") == "OK 0"
    expect write_bytes("m1", "PING".pad_end(500), 20s).bytes() == ""
    expect write_bytes("m1", "{" ".repeat(12)}\r\nP", 1s).bytes() == "PONG\n"
    expect write_bytes("m1", "I", 20s).bytes() == ""
    (rest, goodbye) = each(
      ("NG", "BYE idle\n"),
      ("NG".pad_end(511), "BYE too_long\n"),
      ("{"NG".pad_end(511)}\n", "BYE too_long\n"),
    )
    expect write_bytes("m1", rest, 11s).bytes() == goodbye
  })
}

test "a ping that was finished in time is answered, though its feed was behind for longer" {
  with_server(() => {
    load_busy_table()
    expect write_bytes("stalled", "SUBSCRIBE m1 1\nPI", 1s).bytes() == "OK 0\n"
    announce("2027-01-07T12:00 2027-04-07T00:00 1")
    _ = write_bytes_until("stalled", "NG\n", 0s, _ => true)
    wait(40s)
    expect receive("stalled").ends_with("PONG")
  })
}

test "a line that's too long closes the connection, before or after subscribing" {
  with_server(() => {
    load_tables()
    expect send("m1", "SUBSCRIBE m1 30") == "OK 0"
    for client in ["stranger", "m1"] {
      reply = write_bytes(client, "x".repeat(600), 1s)
      expect reply.bytes() == "BYE too_long\n" and reply.is_closed()
    }
  })
}

test "a command with the wrong number of words is refused, and the connection stays open" {
  with_server(() => {
    for line in [
      "LOGIN", "PING x", "SUBSCRIBE m1", "STAGES x", "OUTAGES", "ANNOUNCE", "TABLE", "METER m1",
      "RETIRE", "EXEMPT", "UNEXEMPT", "STATEMENT", "STATEMENTS x", "WITHDRAW", "WITHDRAW a b",
    ] {
      expect send("supplier", line) == "ERR args"
    }

    supply("TABLE langa")
  })
}

test "a line that isn't a command closes the connection, and the lines after it aren't run" {
  with_server(() => {
    reply = write_bytes("stranger", "HELLO\nSTAGES\n", 1s)
    expect reply.bytes() == "ERR unknown\n"
    expect reply.is_closed()
  })
}
