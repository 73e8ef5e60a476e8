// Changes that are made while the disk is slow, full or failing.
import server/scenarios { checkpoint, power_loss, set_disk_fault, wait, write_bytes }
import ./broker {
  announce, operate, receive, restart_after_power_loss, send, set_clock, supply, with_server,
}
import ./samples { load_tables }

with scenarios

test "a change whose sync fails isn't reported as saved, or as having had no effect" {
  with_server(() => {
    since = checkpoint()
    set_disk_fault(:error)
    expect send("operator", "ANNOUNCE 2027-01-07T12:00 2027-01-09T00:00 4") == "ERR unsure"
    expect since.log_lines().any(line => line.starts_with("can't save a change: "))
  })
}

test "nobody hears of a change that can't be saved" {
  with_server(() => {
    load_tables()
    expect send("m1", "SUBSCRIBE m1 300") == "OK 0"
    set_disk_fault(:full)
    expect send("operator", "ANNOUNCE 2027-01-07T12:00 2027-01-09T00:00 4") == "ERR down"
    expect receive("m1") == ""

    set_disk_fault(:ok)
    announce("2027-01-08T02:00 2027-01-09T00:00 4")
    expect receive("m1") == "UPDATE 2027-01-07T12:00 1\nADD 2027-01-08T02:00 2027-01-08T02:30"
  })
}

// This runs many times, with a crash, a power loss, a full disk or a failed sync at each step.
test "whatever fails, a cancellation is kept if it was confirmed, and not if it was refused" {
  with_server(() => {
    load_tables()
    supply("EXEMPT area soweto 2027-01-07T16:00 2027-01-07T17:00")
    supply("EXEMPT meter m1 2027-01-07T18:00 2027-01-07T19:00")
    announce("2027-01-07T12:00 2027-01-09T00:00 1")
    reply = simulate(() => {
      write_bytes("operator", "ANNOUNCE 2027-01-07T17:30 2027-01-09T00:00 0\n", 10s).bytes()
    })

    outages = send("anyone", "OUTAGES m1")
    was_saved = outages == "OK 1\n2027-01-07T17:00 2027-01-07T17:30"
    was_dropped = outages == "OK 1\n2027-01-07T17:00 2027-01-07T18:00"
    expect (was_saved and reply != "ERR down\n") or (was_dropped and reply != "OK\n")
  })
}

test "whatever fails, a statement or a withdrawal is saved whole or not at all, and can be retried" {
  first = "2027-01-08T00:00 2027-01-09T00:00"
  second = "2027-01-10T00:00 2027-01-11T00:00"
  listed = "a 2027-01-07T12:00"
  (line, new_lists) = each(
    (
      "STATEMENT b {first} 0 {second} 5",
      "OK 1\n{second} 5\nOK 2\n{listed} standing\nb 2027-01-07T12:00 standing",
    ),
    ("WITHDRAW a", "OK 1\n{first} 1\nOK 1\n{listed} withdrawn"),
  )
  with_server(() => {
    announce("{first} 1")
    operate("STATEMENT a {first} 2 {second} 3")
    old_lists = send("operator", "STAGES\nSTATEMENTS")
    reply = simulate(() => write_bytes("operator", "{line}\n", 10s).bytes())

    restart_after_power_loss()
    lists = send("anyone", "STAGES\nSTATEMENTS")
    expect (lists == new_lists and reply != "ERR down\n")
      or (lists == old_lists and reply != "OK\n")
    set_clock("2027-01-07T12:00")
    operate(line)
    expect send("anyone", "STAGES\nSTATEMENTS") == new_lists
  })
}

test "whatever fails, a supplier's change is kept if it was confirmed, and not if it was refused" {
  (line, new_outages) = each(
    ("TABLE soweto 7/13:00-14:00/1", "OK 1\n2027-01-07T13:00 2027-01-07T14:00"),
    ("METER m1 langa", "OK 1\n2027-01-08T08:00 2027-01-08T10:30"),
    ("RETIRE m1", "ERR meter"),
    ("EXEMPT area soweto 2027-01-07T16:00 2027-01-07T19:00", "OK 0"),
    (
      "UNEXEMPT meter m1 2027-01-07T16:00 2027-01-07T19:00",
      "OK 1\n2027-01-07T16:00 2027-01-07T18:30",
    ),
  )
  with_server(() => {
    load_tables()
    supply("EXEMPT meter m1 2027-01-07T16:00 2027-01-07T17:00")
    announce("2027-01-07T12:00 2027-01-09T00:00 1")
    reply = simulate(() => write_bytes("supplier", "{line}\n", 10s).bytes())

    restart_after_power_loss()
    outages = send("anyone", "OUTAGES m1")
    was_saved = outages == new_outages
    was_dropped = outages == "OK 1\n2027-01-07T17:00 2027-01-07T18:30"
    expect (was_saved and reply != "ERR down\n") or (was_dropped and reply != "OK\n")
  })
}

test "nobody hears of a change while it's still on its way to the disk" {
  with_server(() => {
    load_tables()
    expect send("m1", "SUBSCRIBE m1 30") == "OK 0"
    set_disk_fault(:slow(5s))
    expect send("operator", "ANNOUNCE 2027-01-07T12:00 2027-01-09T00:00 1") == ""
    expect receive("m1") == "" and send("anyone", "OUTAGES m1") == "OK 0"

    wait(10s)
    expect receive("operator") == "OK"
    expect receive("m1") == "UPDATE 2027-01-07T12:00 1\nADD 2027-01-07T16:00 2027-01-07T18:30"
  })
}

test "a saved change is confirmed while the next one is still on its way to the disk" {
  with_server(() => {
    set_disk_fault(:slow(5s))
    lines = """
      ANNOUNCE 2027-01-07T12:00 2027-01-08T00:00 1
      ANNOUNCE 2027-01-08T00:00 2027-01-09T00:00 2
      """
    expect send("operator", lines) == ""
    wait(6s)
    expect send("anyone", "STAGES") == "OK 1\n2027-01-07T12:00 2027-01-08T00:00 1"

    power_loss()
    expect receive("operator") == "OK"
  })
}
