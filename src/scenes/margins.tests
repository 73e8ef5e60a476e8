// Feeds with a safety margin.
import server/scenarios { wait }
import ./broker { announce, operate, receive, send, send_last, set_clock, supply, with_server }

with scenarios

// Meter m1 has a cut from 12:40 to 14:30, and m2 had one that ended at 11:55.
fn load_midday_cuts() {
  supply("TABLE soweto 7/12:40-14:30/2 7/22:00-24:00/4")
  supply("TABLE alex 7/09:30-11:55/2")
  supply("METER m1 soweto")
  supply("METER m2 alex")
  announce("2027-01-07T00:00 2027-01-08T00:00 2")
}

// Meter m1 has a cut from 11:00 to 13:30, and two feeds, of which "wide" has a margin of 10.
fn follow_thursday(now: Str) {
  set_clock(now)
  supply("TABLE soweto 7/11:00-13:30/1")
  supply("METER m1 soweto")
  operate("STATEMENT thu 2027-01-07T00:00 2027-01-08T00:00 1")
  expect send("wide", "SUBSCRIBE m1 30 10") == "OK 1\n2027-01-07T10:50 2027-01-07T13:40"
  _ = send("plain", "SUBSCRIBE m1 30")
}

test "a margin widens one feed's list, updates and reminders, and nobody else's" {
  with_server(() => {
    load_midday_cuts()
    wide = "2027-01-07T12:30 2027-01-07T14:40"
    expect send("wide", "SUBSCRIBE m1 30 10") == "OK 1\n{wide}\nREMIND {wide}"
    for (client, line) in [
      ("plain", "SUBSCRIBE m1 30"),
      ("zero", "SUBSCRIBE m1 30 0"),
      ("anyone", "OUTAGES m1"),
    ] {
      expect send(client, line) == "OK 1\n2027-01-07T12:40 2027-01-07T14:30"
    }

    statement = "STATEMENT eve 2027-01-07T16:00 2027-01-08T00:00 4"
    expect send("operator", "PREVIEW {statement}") == "OK 1\nsoweto 120 0"
    operate(statement)
    update = "UPDATE 2027-01-07T12:00 1"
    expect receive("wide") == "{update}\nADD 2027-01-07T21:50 2027-01-08T00:10"
    for client in ["plain", "zero"] {
      expect receive(client) == "{update}\nADD 2027-01-07T22:00 2027-01-08T00:00"
    }

    supply("EXEMPT meter m1 2027-01-07T23:00 2027-01-08T00:00")
    expect receive("wide")
      == "{update}\nCHANGE 2027-01-07T21:50 2027-01-08T00:10 2027-01-07T21:50 2027-01-07T23:10"
    operate("WITHDRAW eve")
    expect receive("wide") == "{update}\nREMOVE 2027-01-07T21:50 2027-01-07T23:10"
  })
}

test "an outage has begun at its earlier start, and hasn't ended until its later end" {
  with_server(() => {
    load_midday_cuts()
    expect send("ending", "SUBSCRIBE m2 30 10") == "OK 1\n2027-01-07T09:20 2027-01-07T12:05"
    expect send("ended", "SUBSCRIBE m2 30 5") == "OK 0"
    expect send("begun", "SUBSCRIBE m1 30 60") == "OK 1\n2027-01-07T11:40 2027-01-07T15:30"
  })
}

test "a margin costs the reminder if the wider outage has begun when it's announced" {
  with_server(() => {
    supply("TABLE soweto 7/12:20-14:00/1")
    supply("METER m1 soweto")
    expect send("coming", "SUBSCRIBE m1 30 19") == "OK 0"
    expect send("begun", "SUBSCRIBE m1 30 20") == "OK 0"

    announce("2027-01-07T12:00 2027-01-08T00:00 1")
    outage = "2027-01-07T12:01 2027-01-07T14:19"
    expect receive("coming") == "UPDATE 2027-01-07T12:00 1\nADD {outage}\nREMIND {outage}"
    expect receive("begun") == "UPDATE 2027-01-07T12:00 1\nADD 2027-01-07T12:00 2027-01-07T14:20"
  })
}

test "a cut that's cancelled or ended early takes its margin with it" {
  with_server(() => {
    load_midday_cuts()
    wide = "2027-01-07T12:30 2027-01-07T14:40"
    expect send("m1", "SUBSCRIBE m1 29 10") == "OK 1\n{wide}"
    announce("2027-01-07T12:40 2027-01-07T14:30 0")
    wait(2m)
    expect receive("m1") == "UPDATE 2027-01-07T12:00 1\nREMOVE {wide}"

    // The stage is 0 on both sides of this cut.
    announce("2027-01-07T00:00 2027-01-08T00:00 0")
    announce("2027-01-07T12:40 2027-01-07T14:30 2")
    expect receive("m1") == "UPDATE 2027-01-07T12:02 1\nADD {wide}\nREMIND {wide}"

    // The minutes from 12:55 have passed, so they stay.
    set_clock("2027-01-07T13:00")
    announce("2027-01-07T12:55 2027-01-08T00:00 0")
    expect receive("m1")
      == "UPDATE 2027-01-07T13:00 1\nCHANGE {wide} 2027-01-07T12:30 2027-01-07T13:10"
  })
}

test "a cut that's called off while it's under way leaves its margin, on an open feed" {
  (staff, cancellation) = each(
    ("operator", "WITHDRAW thu"),
    ("operator", "ANNOUNCE 2027-01-07T00:00 2027-01-08T00:00 0"),
    ("supplier", "EXEMPT meter m1 2027-01-07T00:00 2027-01-08T00:00"),
    ("supplier", "TABLE soweto"),
  )
  with_server(() => {
    follow_thursday("2027-01-07T12:00")
    expect send(staff, cancellation) == "OK"
    expect receive("wide") == """
      UPDATE 2027-01-07T12:00 1
      CHANGE 2027-01-07T10:50 2027-01-07T13:40 2027-01-07T10:50 2027-01-07T12:10
      """
    expect receive("plain") == "UPDATE 2027-01-07T12:00 1\nREMOVE 2027-01-07T11:00 2027-01-07T13:30"
    expect send("anyone", "OUTAGES m1") == "OK 0" and send("new", "SUBSCRIBE m1 30 10") == "OK 0"

    set_clock("2027-01-07T12:05")
    announce("2027-01-09T00:00 2027-01-10T00:00 2")
    wait(6m)
    expect receive("wide") == ""
  })
}

test "a cut that's called off goes whole if no minute of it has passed, and stays if all have" {
  (now, news) = each(
    ("2027-01-07T10:55", "UPDATE 2027-01-07T10:55 1\nREMOVE 2027-01-07T10:50 2027-01-07T13:40"),
    ("2027-01-07T11:00", "UPDATE 2027-01-07T11:00 1\nREMOVE 2027-01-07T10:50 2027-01-07T13:40"),
    ("2027-01-07T13:35", ""),
  )
  with_server(() => {
    follow_thursday(now)
    operate("WITHDRAW thu")
    expect receive("wide") == news
  })
}

test "a meter that moves during a cut keeps its passed minutes, on an open feed with a margin" {
  with_server(() => {
    follow_thursday("2027-01-07T12:00")
    supply("TABLE alex 7/12:15-13:00/1")
    supply("METER m1 alex")
    expect receive("wide") == """
      UPDATE 2027-01-07T12:00 1
      CHANGE 2027-01-07T10:50 2027-01-07T13:40 2027-01-07T10:50 2027-01-07T13:10
      """
    expect receive("plain") == """
      UPDATE 2027-01-07T12:00 1
      CHANGE 2027-01-07T11:00 2027-01-07T13:30 2027-01-07T12:15 2027-01-07T13:00
      REMIND 2027-01-07T12:15 2027-01-07T13:00
      """

    outage = "2027-01-07T12:05 2027-01-07T13:10"
    expect send("new", "SUBSCRIBE m1 30 10") == "OK 1\n{outage}\nREMIND {outage}"
  })
}

test "a fast clock neither leaves a feed with a cancelled cut, nor costs it a margin" {
  with_server(() => {
    follow_thursday("2027-01-07T12:00")
    supply("TABLE soweto 7/16:00-18:30/1")
    _ = receive("wide")

    set_clock("2027-02-07T12:00")
    supply("TABLE soweto")
    set_clock("2027-01-07T12:05")
    wait(1m)
    expect receive("wide") == "UPDATE 2027-01-07T12:05 1\nREMOVE 2027-01-07T15:50 2027-01-07T18:40"
    wait(7h)
    expect receive("wide") == ""
  })
}

test "cuts whose margins meet are one outage with one reminder, even once the first is over" {
  with_server(() => {
    load_midday_cuts()
    supply("TABLE soweto 7/12:40-14:30/2 7/14:50-16:00/2")
    joined = "2027-01-07T12:30 2027-01-07T16:10"
    expect send("m1", "SUBSCRIBE m1 300 10") == "OK 1\n{joined}\nREMIND {joined}"

    // The margins cover this gap, so the list stays as it was.
    supply("EXEMPT meter m1 2027-01-07T13:00 2027-01-07T13:20")
    expect receive("m1") == ""

    set_clock("2027-01-07T14:40")
    expect send("late", "SUBSCRIBE m1 300 10") == "OK 1\n{joined}"
    supply("EXEMPT meter m1 2027-01-07T14:50 2027-01-07T14:51")
    second = "2027-01-07T14:41 2027-01-07T16:10"
    for client in ["m1", "late"] {
      expect receive(client)
        == "UPDATE 2027-01-07T14:40 1\nCHANGE {joined} {second}\nREMIND {second}"
    }
  })
}

test "a bad margin is reported after a bad name or lead, and before an unknown meter" {
  with_server(() => {
    load_midday_cuts()
    for (words, reply) in [
      ("m1 30 61", "ERR margin"),
      ("m1 30 -1", "ERR margin"),
      ("m1 30 ten", "ERR margin"),
      ("m1 30 1.5", "ERR margin"),
      ("m1 30 99999999999999999999", "ERR margin"),
      ("nobody 30 61", "ERR margin"),
      ("m1 0 61", "ERR lead"),
      ("m/1 0 61", "ERR name"),
      ("m1 30 10 5", "ERR args"),
    ] {
      expect send("meter", "SUBSCRIBE {words}") == reply
    }

    expect send("meter", "PING") == "PONG"
    expect send_last("meter", "SUBSCRIBE nobody 30 10") == "ERR meter"
  })
}
