// What PREVIEW says, and that it changes nothing.
import server/scenarios { checkpoint, count_writes_containing, set_disk_fault, wait }
import ./broker { announce, operate, receive, send, set_clock, sign_in_staff, supply, with_server }
import ./samples { follow_soweto, friday, load_tables }

with scenarios

test "a preview counts each area's minutes from the current one on, in byte order of name" {
  with_server(() => {
    load_tables()
    for area in ["a_", "Zulu", "a-", "a9"] { supply("TABLE {area} 7/23:00-23:01/1") }
    supply("TABLE quiet")
    supply("EXEMPT area langa 2027-01-08T08:00 2027-01-08T08:20")
    supply("EXEMPT meter m1 2027-01-07T00:00 2027-01-09T00:00")
    announce("2027-01-07T12:00 2027-01-07T19:00 1")

    set_clock("2027-01-07T18:29")
    wait(30s)
    sign_in_staff()
    periods = "2027-01-07T12:00 2027-01-07T19:00 0 2027-01-07T22:00 2027-01-09T00:00 2"
    expect send("operator", "PREVIEW STATEMENT s {periods}")
      == "OK 6\nZulu 1 0\na- 1 0\na9 1 0\na_ 1 0\nlanga 130 0\nsoweto 150 1"
    expect send("operator", "PREVIEW ANNOUNCE 2027-01-07T12:00 2027-01-07T18:29 8") == "OK 0"
  })
}

test "a preview gets the refusal that its request would" {
  with_server(() => {
    operate(friday)
    for (client, request, reply) in [
      ("operator", "ANNOUNCE 2027-01-07T16:00 2027-01-07T18:00", "ERR args"),
      ("operator", "ANNOUNCE 2027-01-07T16:00 2027-01-07T16:00 1", "ERR time"),
      ("operator", "ANNOUNCE 2027-01-07T16:00 2027-04-07T12:01 1", "ERR range"),
      ("operator", "STATEMENT s 2027-01-07T16:00 2027-01-07T18:00 17", "ERR stage"),
      ("operator", "STATEMENT fri 2027-01-07T16:00 2027-01-07T18:00 1", "ERR taken"),
      ("operator", "WITHDRAW sat", "ERR statement"),
      ("operator", "WITHDRAW s/t", "ERR name"),
      ("supplier", "WITHDRAW fri", "ERR denied"),
      ("stranger", friday, "ERR denied"),
    ] {
      for line in ["PREVIEW {request}", request] { expect send(client, line) == reply }
    }
  })
}

test "nothing else can be previewed, and the connection stays open" {
  with_server(() => {
    for request in ["", "PING", "HELLO", "TABLE a", "RETIRE m/1", "PREVIEW WITHDRAW s"] {
      for client in ["operator", "supplier"] {
        expect send(client, "PREVIEW {request}") == "ERR args"
      }
    }
  })
}

test "a preview isn't saved, logged or sent to a feed, and works while the disk is full" {
  with_server(() => {
    follow_soweto()
    operate("STATEMENT calm 2027-01-09T00:00 2027-01-10T00:00 0")
    lists = send("anyone", "STAGES\nSTATEMENTS")
    since = checkpoint()
    if each(false, true) { set_disk_fault(:full, optional: true) }  // Nothing should run into it.
    for (request, reply) in [
      (friday, "OK 2\nalex 90 0\nsoweto 270 0"),
      ("WITHDRAW calm", "OK 1\nalex 150 0"),
      ("ANNOUNCE 2027-01-08T15:00 2027-01-09T00:00 0", "OK 1\nsoweto 0 90"),
    ] {
      expect send("operator", "PREVIEW {request}") == reply
    }

    expect receive("m1") == "" and send("anyone", "STAGES\nSTATEMENTS") == lists
    expect since.log_lines() == [] and count_writes_containing("fri") == 0
  })
}
