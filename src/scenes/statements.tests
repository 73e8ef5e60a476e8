// Named statements, with their retries and withdrawals.
import server/scenarios { checkpoint, set_disk_fault, wait }
import ./broker {
  announce, announce_many, operate, receive, restart_after_power_loss, second_operator_token, send,
  set_clock, supply, with_server,
}
import ./samples { follow_soweto, friday }

with scenarios

// ## Statements

test "a statement is one change, so a feed gets just the net difference" {
  with_server(() => {
    follow_soweto()
    operate(friday)
    expect receive("m1") == """
      UPDATE 2027-01-07T12:00 1
      ADD 2027-01-08T22:00 2027-01-09T02:30
      REMIND 2027-01-08T22:00 2027-01-09T02:30
      """

    // This one cancels both outages, and then restores them.
    operate(
      "STATEMENT same 2027-01-08T00:00 2027-01-10T00:00 0 2027-01-08T09:00 2027-01-09T05:00 6"
    )
    expect receive("m1") == ""
  })
}

test "a statement's periods are announced from left to right, whatever their times" {
  with_server(() => {
    periods: List<Text> = [
      "2027-01-09T00:00 2027-01-10T00:00 2",
      "2027-01-08T10:00 2027-01-08T11:00 8",
      "2027-01-08T00:00 2027-01-09T06:00 4",
      "2027-01-09T12:00 2027-01-09T13:00 0",
    ]
    operate("STATEMENT week {periods.join(" ")}")
    expect send("anyone", "STAGES") == """
      OK 3
      2027-01-08T00:00 2027-01-09T06:00 4
      2027-01-09T06:00 2027-01-09T12:00 2
      2027-01-09T13:00 2027-01-10T00:00 2
      """
  })
}

test "a statement with any fault is refused whole, and doesn't use up its name" {
  with_server(() => {
    good = " 2027-01-08T00:00 2027-01-09T00:00 1"
    for (words, reply) in [
      ("", "ERR args"),
      ("s", "ERR args"),
      ("s 2027-01-08T00:00", "ERR args"),
      ("s{good} 2027-01-08T00:00 2027-01-09T00:00", "ERR args"),
      ("s/1{good}", "ERR name"),
      ("s{good} 2027-01-07T16:00 2027-01-07T16:00 1", "ERR time"),
      ("s{good} 2027-01-07T16:00 2027-01-07T18:00 17", "ERR stage"),
      ("s{good} 2026-12-31T11:59 2027-01-07T18:00 1", "ERR range"),
      ("s 2027-01-07T16:00 2027-04-07T12:01 1{good}", "ERR range"),
      ("s{good.repeat(201)}", "ERR full"),
    ] {
      expect send("operator", "STATEMENT {words}") == reply
    }

    for client in ["stranger", "supplier"] {
      expect send(client, "STATEMENT s{good}") == "ERR denied"
    }

    expect send("anyone", "STAGES") == "OK 0"
    operate("STATEMENT s{good.repeat(199)} 2026-12-31T12:00 2027-04-07T12:00 16")
  })
}

test "a statement is logged once, with its operator's name and all of its periods" {
  with_server(() => {
    since = checkpoint()
    operate("STATEMENT long{" 2027-01-08T00:00 2027-01-09T00:00 16".repeat(200)}")
    expect send("operator", "STATEMENT old 2026-01-07T16:00 2027-01-08T05:00 5") == "ERR range"
    period = `, stage 16 for "2027-01-08T00:00 2027-01-09T00:00"`
    expect since.log_lines().filter(line => line.contains("olga"))
      == ["\"olga\" announced statement long{period.repeat(200)}"]
  })
}

// ## Retries

test "a retry changes nothing, whoever sends it and whatever has happened since" {
  with_server(() => {
    follow_soweto()
    operate(friday)
    announce("2027-01-09T00:00 2027-01-09T05:00 0")
    stages = send("anyone", "STAGES")
    restart_after_power_loss()
    expect send("second operator", "LOGIN operator {second_operator_token}") == "OK"

    // By February it's out of range, and a new statement would forget these stages.
    since = checkpoint()
    for now in ["2027-01-07T12:01", "2027-02-01T00:00"] {
      set_clock(now)
      expect send("second operator", friday) == "OK"
      operate(friday.replace("2027-01-08T00:00", "2027-01-07T24:00"))
    }

    set_clock("2027-01-07T12:02")
    expect send("later", "STAGES") == stages
    expect send("later", "STATEMENTS") == "OK 1\nfri 2027-01-07T12:00 standing"
    expect not since.log_lines().any(line => line.contains("announced"))
    expect send("supplier", friday) == "ERR denied"
  })
}

test "a remembered name is taken, unless the periods and their order are the same" {
  with_server(() => {
    first = "2027-01-08T00:00 2027-01-09T00:00"
    second = "2027-01-10T00:00 2027-01-11T00:00"
    operate("STATEMENT s {first} 1 {second} 2")
    for periods in [
      "{first} 1",
      "{first} 1 {second} 3",
      "{second} 2 {first} 1",
      "{first} 1 {second} 2 {second} 2",
    ] {
      expect send("operator", "STATEMENT s {periods}") == "ERR taken"
    }

    expect send("anyone", "STAGES") == "OK 2\n{first} 1\n{second} 2"
    operate("STATEMENT S {first} 3")
  })
}

test "a statement is remembered until 100 more announcements have been accepted" {
  with_server(() => {
    period = "2027-01-09T00:00 2027-01-09T05:00"
    operate("STATEMENT sat {period} 6")
    set_clock("2027-01-07T12:01")
    operate("STATEMENT next 2027-02-01T00:00 2027-02-02T00:00 2")
    announce_many(98)

    // None of these counts.
    operate("STATEMENT sat {period} 6")
    expect send("operator", "STATEMENT sat {period} 5") == "ERR taken"
    expect send("operator", "ANNOUNCE 2026-01-07T16:00 2027-01-08T05:00 5") == "ERR range"
    supply("TABLE soweto")
    restart_after_power_loss()

    next = "next 2027-01-07T12:01 standing"
    expect send("anyone", "STATEMENTS") == "OK 2\nsat 2027-01-07T12:00 standing\n{next}"
    announce_many(1)
    expect send("anyone", "STATEMENTS") == "OK 1\n{next}"
    announce_many(1)
    expect send("anyone", "STATEMENTS") == "OK 0"
    expect send("anyone", "STAGES") == "OK 2\n{period} 6\n2027-02-01T00:00 2027-02-02T00:00 1"
    operate("STATEMENT sat {period} 5")
  })
}

test "a retry isn't confirmed while the statement is still on its way to the disk" {
  with_server(() => {
    expect send("second operator", "LOGIN operator {second_operator_token}") == "OK"
    set_disk_fault(:slow(5s))
    for client in ["operator", "second operator"] { expect send(client, friday) == "" }
    expect send("anyone", "STATEMENTS") == "OK 0"

    wait(10s)
    for client in ["operator", "second operator"] { expect receive(client) == "OK" }
    expect send("anyone", "STATEMENTS") == "OK 1\nfri 2027-01-07T12:00 standing"
  })
}

// ## Withdrawals

test "a withdrawal brings back what was overridden, and later announcements still govern" {
  with_server(() => {
    follow_soweto()
    operate(friday)
    announce("2027-01-09T00:00 2027-01-09T05:00 0")
    operate("STATEMENT gap 2027-01-11T00:00 2027-01-12T00:00 4 2027-01-09T12:00 2027-01-09T13:00 0")
    _ = receive("m1")

    expect send("second operator", "LOGIN operator {second_operator_token}") == "OK"
    expect send("second operator", "WITHDRAW fri") == "OK"
    expect receive("m1") == "UPDATE 2027-01-07T12:00 1\nREMOVE 2027-01-08T22:00 2027-01-09T00:00"

    restart_after_power_loss()
    operate("WITHDRAW gap")
    expect send("anyone", "STAGES")
      == "OK 2\n2027-01-08T00:00 2027-01-09T00:00 2\n2027-01-09T05:00 2027-01-10T00:00 2"
  })
}

test "a statement is withdrawn just once, by an operator, and keeps its name" {
  with_server(() => {
    operate(friday)
    since = checkpoint()
    for client in ["stranger", "supplier"] { expect send(client, "WITHDRAW fri") == "ERR denied" }
    expect send("operator", "WITHDRAW sat") == "ERR statement"
    expect send("operator", "WITHDRAW f/ri") == "ERR name"
    expect send("anyone", "STATEMENTS") == "OK 1\nfri 2027-01-07T12:00 standing"

    set_clock("2027-01-07T12:01")
    for _ in 0..2 { operate("WITHDRAW fri") }
    expect send("operator", friday) == "ERR taken"
    expect send("anyone", "STAGES") == "OK 0"
    expect send("anyone", "STATEMENTS") == "OK 1\nfri 2027-01-07T12:00 withdrawn"
    expect since.log_lines().filter(line => line.contains("withdrew"))
      == [`"olga" withdrew statement fri`]
  })
}

test "a statement that's no longer remembered stays in force, or withdrawn, for good" {
  with_server(() => {
    operate("STATEMENT kept 2027-01-09T00:00 2027-01-10T00:00 6")
    operate("STATEMENT slip 2027-01-09T00:00 2027-01-11T00:00 8")
    operate("STATEMENT last 2027-01-08T00:00 2027-01-12T00:00 1")
    operate("WITHDRAW slip")

    // A withdrawn statement counts toward the 100, and its withdrawal doesn't.
    announce_many(97)
    expect send("anyone", "STATEMENTS").starts_with("OK 3")
    announce_many(2)
    for name in ["kept", "slip"] {
      expect send("operator", "WITHDRAW {name}") == "ERR statement"
    }

    operate("WITHDRAW last")
    expect send("anyone", "STAGES")
      == "OK 2\n2027-01-09T00:00 2027-01-10T00:00 6\n2027-02-01T00:00 2027-02-02T00:00 1"
  })
}

test "a withdrawal while the clock is fast leaves the other announcements in force" {
  with_server(() => {
    supply("TABLE soweto 7/16:00-18:30/1")
    supply("METER m1 soweto")
    announce("2027-01-07T16:00 2027-01-09T00:00 1")
    operate("STATEMENT later 2027-01-20T00:00 2027-01-21T00:00 2")
    set_clock("2027-02-07T12:00")
    operate("WITHDRAW later")

    set_clock("2027-01-07T12:05")
    for _ in 0..2 {
      expect send("operator", "STAGES") == "OK 1\n2027-01-07T16:00 2027-01-09T00:00 1"
      expect send("operator", "OUTAGES m1") == "OK 1\n2027-01-07T16:00 2027-01-07T18:30"
      restart_after_power_loss()
    }
  })
}
