// Rotation tables, meters and the outages that they give.
import server/scenarios
import ./broker { announce, send, set_clock, supply, with_server }
import ./samples { load_tables }

with scenarios

test "a meter's outages follow its area's table" {
  with_server(() => {
    load_tables()
    announce("2027-01-07T12:00 2027-01-09T00:00 4")
    expect send("anyone", "OUTAGES m1") == """
      OK 2
      2027-01-07T16:00 2027-01-07T20:30
      2027-01-07T22:00 2027-01-08T02:30
      """

    supply("METER m1 langa")
    expect send("anyone", "OUTAGES m1") == "OK 1\n2027-01-08T08:00 2027-01-08T10:30"
    supply("TABLE langa")
    expect send("anyone", "OUTAGES m1") == "OK 0"
    supply("RETIRE m1")
    expect send("anyone", "OUTAGES m1") == "ERR meter"
  })
}

test "an outage is listed until the minute that it ends" {
  with_server(() => {
    load_tables()
    announce("2027-01-07T12:00 2027-01-09T00:00 2")
    night = "2027-01-07T22:00 2027-01-08T00:30"
    for (now, listing) in [
      ("2027-01-07T18:29", "OK 2\n2027-01-07T16:00 2027-01-07T18:30\n{night}"),
      ("2027-01-07T18:30", "OK 1\n{night}"),
      ("2027-01-08T00:30", "OK 0"),
    ] {
      set_clock(now)
      expect send("anyone", "OUTAGES m1") == listing
      expect send("feed from {now}", "SUBSCRIBE m1 1") == listing
    }
  })
}

test "a name has up to 64 characters, and its case matters" {
  with_server(() => {
    name = "AZaz09-_.".pad_end(64, 'x')
    supply("TABLE {name}")
    supply("METER {name} {name}")
    expect send("anyone", "OUTAGES {name}") == "OK 0"
    expect send("anyone", "OUTAGES {name.lower_ascii()}") == "ERR meter"
    expect send("anyone", "OUTAGES {name}x") == "ERR name"
  })
}

test "a bad table or meter is refused, and changes nothing" {
  with_server(() => {
    load_tables()
    announce("2027-01-07T12:00 2027-01-09T00:00 1")
    for (line, reply) in [
      ("TABLE", "ERR args"),
      ("TABLE langa 8/01:00-02:00/1 32/01:00-02:00/1", "ERR slot"),
      ("TABLE langa{" 8/01:00-02:00/1".repeat(49)}", "ERR full"),
      ("METER m2 nowhere", "ERR area"),
      ("METER m/2 langa", "ERR name"),
      ("RETIRE m3", "ERR meter"),
    ] {
      expect send("supplier", line) == reply
    }

    expect send("anyone", "OUTAGES m2") == "OK 1\n2027-01-08T08:00 2027-01-08T10:30"
  })
}
