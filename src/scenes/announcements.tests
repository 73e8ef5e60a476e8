// Plain announcements, and the stages that they leave.
import server/scenarios { checkpoint, power_loss, set_disk_fault, start }
import ../model { stamp }
import ./broker { announce, second_operator_token, send, send_batch, set_clock, with_server }

with scenarios

test "an announcement overrides just the part of an earlier one that it covers" {
  with_server(() => {
    announce("2027-01-07T16:00 2027-01-08T05:00 4")
    announce("2027-01-07T20:00 2027-01-07T22:01 6")
    announce("2027-01-07T22:00 2027-01-07T24:00 0")
    expect send("anyone", "STAGES") == """
      OK 3
      2027-01-07T16:00 2027-01-07T20:00 4
      2027-01-07T20:00 2027-01-07T22:00 6
      2027-01-08T00:00 2027-01-08T05:00 4
      """

    set_clock("2027-01-07T22:00")
    expect send("anyone", "STAGES") == "OK 1\n2027-01-08T00:00 2027-01-08T05:00 4"
  })
}

test "a bad announcement is refused, and changes nothing" {
  with_server(() => {
    for (words, reply) in [
      ("2027-01-07T16:00 2027-01-07T18:00", "ERR args"),
      ("2027-01-07T16:00 2027-01-07T16:00 1", "ERR time"),
      ("2027-01-07T16:00 tomorrow 1", "ERR time"),
      ("today 2027-01-07T18:00 1", "ERR time"),
      ("2027-01-07T16:00 2027-01-07T18:00 17", "ERR stage"),
      ("2027-01-07T16:00 2027-01-07T18:00 -1", "ERR stage"),
      ("2026-12-31T11:59 2027-01-07T18:00 1", "ERR range"),
      ("2027-01-07T16:00 2027-04-07T12:01 1", "ERR range"),
    ] {
      expect send("operator", "ANNOUNCE {words}") == reply
    }

    expect send("anyone", "STAGES") == "OK 0"
    announce("2026-12-31T12:00 2027-04-07T12:00 16")
  })
}

test "at the quota, stage 0 is refused if it splits a period, and not if it shortens one" {
  set_time_limit(120s)
  with_server(() => {
    announce("2027-01-10T00:00 2027-01-13T00:00 2")

    // These are at the start of March.
    lines = List.filled_by(1_999, at => "ANNOUNCE {stamp(2_880 + at)} {stamp(2_881 + at)} 1")
    send_batch("operator", lines)

    expect send("operator", "ANNOUNCE 2027-01-11T00:00 2027-01-12T00:00 0") == "ERR full"
    announce("2027-01-11T00:00 2027-01-13T00:00 0")
    expect send("anyone", "STAGES").starts_with("OK 2000\n2027-01-10T00:00 2027-01-11T00:00 2\n")
  })
}

test "each announcement that's saved is logged once, with its operator's name" {
  with_server(() => {
    expect send("second operator", "LOGIN operator {second_operator_token}") == "OK"
    since = checkpoint()
    announce("2027-01-07T16:00 2027-01-08T05:00 4")
    expect send("operator", "ANNOUNCE 2026-01-07T16:00 2027-01-08T05:00 5") == "ERR range"
    expect send("supplier", "ANNOUNCE 2027-01-07T16:00 2027-01-08T05:00 6") == "ERR denied"
    set_disk_fault(:full)
    expect send("operator", "ANNOUNCE 2027-01-07T16:00 2027-01-08T05:00 7") == "ERR down"
    set_disk_fault(:ok)
    expect send("second operator", "ANNOUNCE 2027-01-07T18:00 2027-01-07T20:00 0") == "OK"

    expect since.log_lines().filter(line => line.contains("announced")) == [
      `"olga" announced stage 4 for "2027-01-07T16:00 2027-01-08T05:00"`,
      `"omar" announced stage 0 for "2027-01-07T18:00 2027-01-07T20:00"`,
    ]
  })
}

test "a confirmed announcement survives a power failure" {
  with_server(() => {
    announce("2027-01-07T16:00 2027-01-08T05:00 4")
    power_loss()
    start([])
    expect send("anyone", "STAGES") == "OK 1\n2027-01-07T16:00 2027-01-08T05:00 4"
  })
}
