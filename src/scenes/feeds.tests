// A subscriber's list, its updates and its pings.
import server/scenarios { checkpoint, close, send_sigterm, wait, write_bytes }
import ./broker { announce, receive, receive_last, send, send_last, set_clock, supply, with_server }
import ./samples { load_tables }

with scenarios

test "a subscriber gets its outages, and then only its own changes" {
  with_server(() => {
    load_tables()
    announce("2027-01-07T12:00 2027-01-09T00:00 2")
    expect send("m1", "SUBSCRIBE m1 30")
      == "OK 2\n2027-01-07T16:00 2027-01-07T18:30\n2027-01-07T22:00 2027-01-08T00:30"
    expect send("m2", "SUBSCRIBE m2 30") == "OK 1\n2027-01-08T08:00 2027-01-08T10:30"

    announce("2027-01-07T21:00 2027-01-08T05:00 3")
    expect receive("m1") == """
      UPDATE 2027-01-07T12:00 1
      CHANGE 2027-01-07T22:00 2027-01-08T00:30 2027-01-07T22:00 2027-01-08T02:30
      """
    expect receive("m2") == ""

    supply("METER m2 soweto")
    expect receive("m2") == """
      UPDATE 2027-01-07T12:00 3
      REMOVE 2027-01-08T08:00 2027-01-08T10:30
      ADD 2027-01-07T16:00 2027-01-07T18:30
      ADD 2027-01-07T22:00 2027-01-08T02:30
      """
    expect receive("m1") == ""

    supply("EXEMPT area soweto 2027-01-07T12:00 2027-01-07T19:00")
    for meter in ["m1", "m2"] {
      expect receive(meter) == "UPDATE 2027-01-07T12:00 1\nREMOVE 2027-01-07T16:00 2027-01-07T18:30"
    }

    supply("RETIRE m1")
    expect receive_last("m1") == "BYE retired"
    expect send_last("late", "SUBSCRIBE m1 30") == "ERR meter"
  })
}

test "an outage that's under way keeps its start, and one that ends isn't a change" {
  with_server(() => {
    load_tables()
    announce("2027-01-07T12:00 2027-01-09T00:00 2")
    _ = send("m1", "SUBSCRIBE m1 30")
    set_clock("2027-01-08T00:10")
    announce("2027-01-08T00:10 2027-01-09T00:00 3")
    expect receive("m1") == """
      UPDATE 2027-01-08T00:10 1
      CHANGE 2027-01-07T22:00 2027-01-08T00:30 2027-01-07T22:00 2027-01-08T02:30
      """

    announce("2027-01-08T00:10 2027-01-09T00:00 0")
    expect receive("m1") == "UPDATE 2027-01-08T00:10 1\nREMOVE 2027-01-07T22:00 2027-01-08T02:30"
  })
}

test "an outage that's under way is removed and added again when it's joined to a later one" {
  with_server(() => {
    supply("TABLE soweto 7/11:00-12:30/1 7/13:00-14:00/1 7/12:30-13:00/2")
    supply("METER m1 soweto")
    announce("2027-01-07T00:00 2027-01-08T00:00 1")
    _ = send("m1", "SUBSCRIBE m1 30")

    announce("2027-01-07T12:00 2027-01-08T00:00 2")
    expect receive("m1") == """
      UPDATE 2027-01-07T12:00 3
      REMOVE 2027-01-07T11:00 2027-01-07T12:30
      REMOVE 2027-01-07T13:00 2027-01-07T14:00
      ADD 2027-01-07T11:00 2027-01-07T14:00
      """
    wait(3h)
    expect receive("m1") == ""
  })
}

test "outages that a fast clock hid are added once it's put right" {
  with_server(() => {
    load_tables()
    announce("2027-01-07T12:00 2027-01-09T00:00 1")
    set_clock("2028-01-01T00:00")
    expect send("m1", "SUBSCRIBE m1 30") == "OK 0"
    set_clock("2027-01-07T12:00")
    wait(1m)
    expect receive("m1") == "UPDATE 2027-01-07T12:00 1\nADD 2027-01-07T16:00 2027-01-07T18:30"
  })
}

test "a subscriber may ping, even in pieces, without holding up its feed" {
  with_server(() => {
    load_tables()
    expect write_bytes("m1", "SUBSCRIBE m1 30\nPING\nPING\nPI", 1s).bytes() == "OK 0\nPONG\nPONG\n"
    announce("2027-01-07T12:00 2027-01-09T00:00 1")
    expect receive("m1") == "UPDATE 2027-01-07T12:00 1\nADD 2027-01-07T16:00 2027-01-07T18:30"
    expect send("m1", "NG") == "PONG"
    expect send_last("m1", "STAGES") == "ERR unknown"
  })
}

test "a ping with a space after it doesn't end a feed" {
  with_server(() => {
    load_tables()
    expect send("m1", "PING ") == "PONG"
    expect send("m1", "SUBSCRIBE m1 30") == "OK 0"
    expect send("m1", "PING ") == "PONG"
  })
}

test "a feed takes just the lines as a ping that any other connection does" {
  edges = ["", " ", "\t ", "\r", "x", " x"]
  with_server(() => {
    load_tables()
    for word in ["PING", "ping", "STAGES", ""] {
      for before in edges {
        for after in edges {
          line = "{before}{word}{after}"
          is_ping = send("other", line) == "PONG"
          expect send("m1", "SUBSCRIBE m1 30") == "OK 0"
          expect send("m1", line) == if is_ping { "PONG" } else { "ERR unknown" }
          for client in ["other", "m1"] { close(client) }
        }
      }
    }
  })
}

test "a silent subscriber stays connected, and a shutdown doesn't wait for it" {
  with_server(() => {
    load_tables()
    expect send("m1", "SUBSCRIBE m1 30") == "OK 0"
    wait(7m)
    since = checkpoint()
    send_sigterm()
    expect since.exit_codes() == [0] and checkpoint().at - since.at < 1000
    expect receive("m1") == "BYE shutdown"
  })
}
