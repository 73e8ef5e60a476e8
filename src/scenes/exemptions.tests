// Exemptions for areas and meters, and their quota.
import server/scenarios
import ../model { stamp }
import ./broker {
  announce, receive, restart_after_power_loss, send, send_batch, set_clock, supply, with_server,
}
import ./samples { load_tables }

with scenarios

// The meters m1 and clinic are in an area that's off from 10:00 to 12:30 tomorrow.
fn load_clinic() {
  supply("TABLE soweto 8/10:00-12:30/1")
  supply("METER m1 soweto")
  supply("METER clinic soweto")
  announce("2027-01-08T00:00 2027-01-09T00:00 2")
  supply("EXEMPT meter clinic 2027-01-01T00:00 2028-01-01T00:00")
}

fn supply_while_clock_is_fast(line: Str) {
  set_clock("2027-06-07T12:00")
  supply(line)
  set_clock("2027-01-07T12:00")
}

// Grants that many separate exemptions, of a minute each, from the start of a day.
fn grant_many(subject: Str, day: Str, count: Int) {
  lines = List.filled_by(count, at => {
    hour = "{day}T{(at / 30).zero_pad(2)}"
    minute = at % 30 * 2
    "EXEMPT {subject} {hour}:{minute.zero_pad(2)} {hour}:{(minute + 1).zero_pad(2)}"
  })

  send_batch("supplier", lines)
}

test "an area's exemption is for all its meters, and a meter's is for that one" {
  with_server(() => {
    load_tables()
    supply("METER clinic soweto")
    announce("2027-01-07T12:00 2027-01-09T00:00 1")
    supply("EXEMPT area soweto 2027-01-07T17:00 2027-01-07T17:30")
    supply("EXEMPT meter clinic 2027-01-01T00:00 9999-01-01T00:00")
    expect send("anyone", "OUTAGES clinic") == "OK 0"
    expect send("anyone", "OUTAGES m1")
      == "OK 2\n2027-01-07T16:00 2027-01-07T17:00\n2027-01-07T17:30 2027-01-07T18:30"

    supply("UNEXEMPT meter clinic 2027-01-07T17:15 2027-01-07T18:00")
    expect send("anyone", "OUTAGES clinic") == "OK 1\n2027-01-07T17:30 2027-01-07T18:00"
  })
}

test "exemptions outlast a new table and a move" {
  with_server(() => {
    load_tables()
    announce("2027-01-07T12:00 2027-01-09T00:00 1")
    supply("EXEMPT area langa 2027-01-08T08:00 2027-01-08T09:00")
    supply("EXEMPT meter m1 2027-01-08T10:00 2027-01-08T11:00")
    supply("TABLE langa 8/08:00-11:00/1")
    supply("METER m1 langa")
    expect send("anyone", "OUTAGES m1") == "OK 1\n2027-01-08T09:00 2027-01-08T10:00"
  })
}

test "an old exemption still says when the outage after it began, until its room is needed" {
  with_server(() => {
    subject = each("area dark", "meter m1")
    supply("TABLE dark {List.filled_by(31, at => "{at + 1}/00:00-24:00/1").join(" ")}")
    supply("METER m1 dark")
    announce("2027-01-07T00:00 2027-02-01T00:00 1")
    supply("EXEMPT {subject} 2027-01-07T12:00 2027-01-07T13:00")

    set_clock("2027-01-14T12:59")
    expect send("m1", "SUBSCRIBE m1 30") == "OK 1\n2027-01-07T13:00 2027-02-01T00:00"
    supply("EXEMPT {subject} 2027-03-01T00:00 2027-03-02T00:00")
    expect receive("m1") == ""

    set_clock("2027-01-14T13:00")
    supply("UNEXEMPT {subject} 2027-03-01T00:00 2027-03-02T00:00")
    expect receive("m1") == ""

    // Once it's over a week old, it's forgotten by the first change that goes over the quota.
    grant_many(subject, "2027-03-01", 500)
    grant_many(subject, "2027-03-02", 499)
    expect receive("m1") == ""
    grant_many(subject, "2027-03-03", 1)
    expect receive("m1") == """
      UPDATE 2027-01-14T13:00 1
      CHANGE 2027-01-07T13:00 2027-02-01T00:00 2027-01-07T00:00 2027-02-01T00:00
      """
  })
}

test "a clinic stays exempt when it's given another exemption while the clock is fast" {
  with_server(() => {
    load_clinic()
    supply_while_clock_is_fast("EXEMPT meter clinic 2028-02-01T00:00 2028-02-02T00:00")
    expect send("anyone", "OUTAGES clinic") == "OK 0"

    restart_after_power_loss()
    expect send("later", "OUTAGES clinic") == "OK 0"
    expect send("later", "OUTAGES m1") == "OK 1\n2027-01-08T10:00 2027-01-08T12:30"
  })
}

test "an area loses just the minutes that an UNEXEMPT names while the clock is fast" {
  with_server(() => {
    load_clinic()
    supply("EXEMPT area soweto 2027-01-08T10:00 2027-01-08T11:00")
    supply_while_clock_is_fast("UNEXEMPT area soweto 2027-01-08T10:30 2027-01-08T11:00")
    expect send("anyone", "OUTAGES m1") == "OK 1\n2027-01-08T10:30 2027-01-08T12:30"
  })
}

test "old exemptions make room for new ones, until there are none left to forget" {
  with_server(() => {
    load_clinic()
    supply("EXEMPT area soweto 2027-01-08T10:00 2027-01-08T10:30")
    supply("METER m2 soweto")
    grant_many("meter m2", "2026-11-01", 400)
    grant_many("meter m2", "2027-03-01", 600)
    grant_many("meter m2", "2027-04-01", 400)
    expect send("supplier", "EXEMPT meter m2 2027-01-08T12:00 2027-01-08T12:30") == "ERR full"
    expect send("anyone", "OUTAGES m2") == "OK 1\n2027-01-08T10:30 2027-01-08T12:30"
  })
}

test "an exemption needs an area or a meter that exists" {
  with_server(() => {
    load_tables()
    period = "2027-01-08T08:00 2027-01-08T09:00"
    expect send("supplier", "EXEMPT area m1 {period}") == "ERR area"
    expect send("supplier", "EXEMPT meter langa {period}") == "ERR meter"
    expect send("supplier", "EXEMPT street langa {period}") == "ERR args"
  })
}

// The quota is tested after the edit, so this relies on the store to undo that.
test "an exemption that goes over the quota leaves nothing behind" {
  with_server(() => {
    load_tables()
    set_clock(stamp(0))
    announce("2027-03-07T00:00 2027-03-08T00:00 1")
    lines = List.filled_by(1_000, at => "EXEMPT meter m1 {stamp(2 * at)} {stamp(2 * at + 1)}")
    send_batch("supplier", lines)

    expect send("supplier", "EXEMPT meter m1 2027-03-07T16:00 2027-03-07T17:00") == "ERR full"
    expect send("anyone", "OUTAGES m1") == "OK 1\n2027-03-07T16:00 2027-03-07T18:30"
  })
}
