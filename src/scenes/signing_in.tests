// What each role may do, and that tokens stay secret.
import server/scenarios { checkpoint, close, count_writes_containing, write_bytes }
import ./broker {
  announce, operator_token, second_operator_token, send, send_last, supplier_token, with_server,
}
import ./samples { load_tables }

with scenarios

test "only a supplier can change tables, meters and exemptions" {
  with_server(() => {
    load_tables()
    announce("2027-01-07T12:00 2027-01-09T00:00 1")
    for client in ["stranger", "operator"] {
      for line in [
        "TABLE langa",
        "METER m2 soweto",
        "RETIRE m2",
        "EXEMPT meter m2 2027-01-08T00:00 2027-01-09T00:00",
        "UNEXEMPT area langa 2027-01-08T00:00 2027-01-09T00:00",
      ] {
        expect send(client, line) == "ERR denied"
      }
    }

    expect send("anyone", "OUTAGES m2") == "OK 1\n2027-01-08T08:00 2027-01-08T10:30"
  })
}

test "only an operator can announce" {
  with_server(() => {
    for client in ["stranger", "supplier"] {
      expect send(client, "ANNOUNCE 2027-01-07T16:00 2027-01-07T18:00 8") == "ERR denied"
    }

    expect send("anyone", "STAGES") == "OK 0"
  })
}

test "a wrong token, or another role's, closes the connection" {
  with_server(() => {
    login = each("operator guess", "operator {supplier_token}", "supplier {operator_token}")
    reply = write_bytes("stranger", "LOGIN {login}\nSTAGES\n", 1s)
    expect reply.bytes() == "ERR token\n"
    expect reply.is_closed()
  })
}

test "a connection has just the role that it last signed in with, and others have none" {
  with_server(() => {
    expect send("operator", "LOGIN supplier {supplier_token}") == "OK"
    expect send("operator", "TABLE langa") == "OK"
    expect send("operator", "ANNOUNCE 2027-01-07T16:00 2027-01-07T18:00 8") == "ERR denied"

    close("supplier")
    expect send("supplier", "TABLE langa") == "ERR denied"
  })
}

test "staff who subscribe have just a meter's rights, and a meter's limit on a line" {
  with_server(() => {
    load_tables()
    for client in ["supplier", "operator"] { expect send(client, "SUBSCRIBE m1 30") == "OK 0" }
    expect send("supplier", "PING".pad_end(512)) == "PONG"
    expect send_last("supplier", "PING".pad_end(513)) == "BYE too_long"
    expect send_last("operator", "ANNOUNCE 2027-01-07T12:00 2027-01-08T00:00 1") == "ERR unknown"
    expect send("anyone", "STAGES") == "OK 0"
  })
}

test "no token is ever logged, saved or sent back" {
  with_server(() => {
    since = checkpoint()
    token = second_operator_token
    for at, (line, reply) in [
      ("LOGIN operator {token}", "OK"),
      ("LOGIN supplier {token}", "ERR token"),
      ("LOGIN operator {token}x", "ERR token"),
      ("LOGIN admin {token}", "ERR unknown"),
      ("LOGIN {token}", "ERR args"),
      ("login operator {token}", "ERR unknown"),
    ] {
      expect send("client {at}", line) == reply
    }

    load_tables()
    expect send("client 0", "ANNOUNCE 2027-01-07T16:00 2027-01-07T18:00 8") == "OK"

    // These show that the searches below would find a token.
    expect since.places_reached("omar") == [:log] and count_writes_containing("soweto") > 0
    for secret in [operator_token, second_operator_token, supplier_token] {
      expect since.places_reached(secret) == [] and count_writes_containing(secret) == 0
    }
  })
}
