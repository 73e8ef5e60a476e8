// Several clients that act at the same time.
import tasks
import server/scenarios { checkpoint }
import ./broker {
  operator_token, outages_after, receive, receive_last, second_operator_token, send, supplier_token,
  with_server,
}
import ./samples { load_tables }

with scenarios

test "when several clients act at once, each subscriber ends up with the saved outages" {
  with_server(() => {
    load_tables()
    expect send("second operator", "LOGIN operator {operator_token}") == "OK"
    first_lines = send("early", "SUBSCRIBE m1 30")
    requests: List<(Text, Text)> = [
      ("late", "SUBSCRIBE m1 30"),
      ("wide", "SUBSCRIBE m1 30 45"),
      ("operator", "ANNOUNCE 2027-01-07T12:00 2027-01-09T00:00 4"),
      ("second operator", "ANNOUNCE 2027-01-07T18:00 2027-01-09T00:00 2"),
      ("supplier", "EXEMPT meter m1 2027-01-07T16:00 2027-01-07T17:00"),
    ]
    replies = simulate(only: [], () => tasks.map(requests, ((client, line)) => send(client, line)))
    expect replies[2..].all(reply => reply == "OK")

    saved = send("anyone", "OUTAGES m1")
    expect saved == "OK 2\n2027-01-07T17:00 2027-01-07T20:30\n2027-01-07T22:00 2027-01-08T02:30"
      or saved == "OK 2\n2027-01-07T17:00 2027-01-07T18:30\n2027-01-07T22:00 2027-01-08T00:30"
    expect outages_after([first_lines, receive("early")]) == outages_after([saved])
    expect outages_after([replies[0], receive("late")]) == outages_after([saved])

    widened = if saved.ends_with("02:30") {
      "OK 1\n2027-01-07T16:15 2027-01-08T03:15"
    } else {
      "OK 2\n2027-01-07T16:15 2027-01-07T19:15\n2027-01-07T21:15 2027-01-08T01:15"
    }

    expect outages_after([replies[1], receive("wide")]) == outages_after([widened])
  })
}

test "when a statement, its retry and its withdrawal race, nobody sees part of it" {
  with_server(() => {
    load_tables()
    for client in ["retrying", "withdrawing", "checking"] {
      expect send(client, "LOGIN operator {second_operator_token}") == "OK"
    }

    expect send("m1", "SUBSCRIBE m1 30") == "OK 0"
    line = "STATEMENT s 2027-01-07T12:00 2027-01-09T00:00 4 2027-01-07T19:00 2027-01-09T00:00 0"
    requests: List<(Text, Text)> = [
      ("operator", line),
      ("retrying", line),
      ("withdrawing", "WITHDRAW s"),
      ("checking", "PREVIEW {line}"),
      ("anyone", "STAGES"),
    ]
    since = checkpoint()
    replies = simulate(only: [], () => tasks.map(requests, ((client, sent)) => send(client, sent)))
    expect since.log_lines().count(logged => logged.contains("announced")) == 1

    whole = "OK 1\n2027-01-07T12:00 2027-01-07T19:00 4"
    expect replies[3] is "OK 1\nsoweto 180 0" | "OK 0" | "ERR taken"
    expect replies[4] == "OK 0" or replies[4] == whole

    added = "UPDATE 2027-01-07T12:00 1\nADD 2027-01-07T16:00 2027-01-07T19:00"
    news = receive("m1")
    if replies[2] == "OK" {
      expect replies[..2].sorted() is ["OK" | "ERR taken", "OK"]
      expect send("anyone", "STAGES") == "OK 0"
      expect news == "" or news == "{added}\n{added.replace("ADD", "REMOVE")}"
    } else {
      expect replies[..3] == ["OK", "OK", "ERR statement"]
      expect send("anyone", "STAGES") == whole and news == added
    }
  })
}

test "a feed that's keeping up ends when one supplier retires its meter as another adds it" {
  with_server(() => {
    load_tables()
    expect send("second supplier", "LOGIN supplier {supplier_token}") == "OK"
    expect send("m1", "SUBSCRIBE m1 30") == "OK 0"

    requests: List<(Text, Text)> = [
      ("supplier", "RETIRE m1"),
      ("second supplier", "METER m1 soweto"),
    ]
    replies = simulate(only: [], () => tasks.map(requests, ((client, line)) => send(client, line)))
    expect replies == ["OK", "OK"]
    expect receive_last("m1") == "BYE retired"
  })
}
