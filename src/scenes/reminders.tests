// When a feed gets a reminder, and when it doesn't.
import server/scenarios { wait }
import ./broker { announce, receive, send, set_clock, supply, with_server }
import ./samples { load_tables }

with scenarios

test "each subscriber gets one reminder, at its own lead time" {
  with_server(() => {
    load_tables()
    announce("2027-01-07T12:00 2027-01-09T00:00 1")
    _ = send("early", "SUBSCRIBE m1 30")
    _ = send("late", "SUBSCRIBE m1 28")
    expect send("never", "SUBSCRIBE m1 0") == "ERR lead"

    set_clock("2027-01-07T15:28")
    wait(118s)
    expect receive("early") == ""
    wait(1s)
    expect receive("early") == "REMIND 2027-01-07T16:00 2027-01-07T18:30"
    expect receive("late") == ""
    wait(2m)
    expect receive("late") == "REMIND 2027-01-07T16:00 2027-01-07T18:30"
    expect receive("early") == ""
  })
}

test "a lead time may be a week, and no more" {
  with_server(() => {
    supply("TABLE soweto 14/12:01-14:00/1")
    supply("METER m1 soweto")
    announce("2027-01-07T12:00 2027-01-15T00:00 1")
    for lead in ["10081", "-1", "30m", "99999999999999999999"] {
      expect send("m1", "SUBSCRIBE m1 {lead}") == "ERR lead"
    }

    outage = "2027-01-14T12:01 2027-01-14T14:00"
    expect send("m1", "SUBSCRIBE m1 10080") == "OK 1\n{outage}"
    wait(1m)
    expect receive("m1") == "REMIND {outage}"
  })
}

test "a cut that's cancelled just before its reminder gets none" {
  with_server(() => {
    load_tables()
    announce("2027-01-07T12:00 2027-01-09T00:00 1")
    _ = send("m1", "SUBSCRIBE m1 30")
    set_clock("2027-01-07T15:29")
    wait(59s)
    match each(0..3) {
      0 => announce("2027-01-07T15:00 2027-01-07T19:00 0")
      1 => supply("EXEMPT meter m1 2027-01-07T15:00 2027-01-07T19:00")
      else => supply("TABLE soweto")
    }

    wait(5m)
    expect receive("m1") == "UPDATE 2027-01-07T15:29 1\nREMOVE 2027-01-07T16:00 2027-01-07T18:30"
  })
}

test "a cut that's already within the lead time gets its reminder at once" {
  with_server(() => {
    load_tables()
    expect send("before", "SUBSCRIBE m1 300") == "OK 0"
    announce("2027-01-07T12:00 2027-01-09T00:00 1")
    outage = "2027-01-07T16:00 2027-01-07T18:30"
    expect receive("before") == "UPDATE 2027-01-07T12:00 1\nADD {outage}\nREMIND {outage}"
    expect send("after", "SUBSCRIBE m1 300") == "OK 1\n{outage}\nREMIND {outage}"
  })
}

test "a reminder that a fast clock sent too early is sent again when it's due" {
  reminder = "REMIND 2027-01-08T08:00 2027-01-08T10:30"
  is_far_back = each(true, false)
  with_server(() => {
    supply("TABLE langa 8/08:00-10:30/1")
    supply("METER m2 langa")
    announce("2027-01-08T00:00 2027-01-09T00:00 1")
    _ = send("m2", "SUBSCRIBE m2 30")
    set_clock("2027-01-08T07:40")
    wait(1m)
    expect receive("m2") == reminder

    if is_far_back {
      set_clock("2027-01-07T12:02")
      wait(19h + 27m + 55s)
      expect receive("m2") == ""
      wait(5s)
      expect receive("m2") == reminder
    } else {
      set_clock("2027-01-08T07:35")
    }

    wait(4h)
    expect receive("m2") == ""
  })
}
