// One long story, in which each step carries on from the one before it.
import server/scenarios { close }
import ../model { stamp }
import ./broker {
  announce, announce_many, operate, receive, restart_after_power_loss, send, send_batch,
  with_server,
}
import ./samples { follow_soweto, friday }

with scenarios

fn check_and_publish_friday() {
  expect send("operator", "PREVIEW {friday}") == "OK 2\nalex 90 0\nsoweto 270 0"
  expect receive("m1") == "" and send("operator", "STATEMENTS") == "OK 0"

  operate(friday)
  night = "2027-01-08T22:00 2027-01-09T02:30"
  expect receive("m1") == "UPDATE 2027-01-07T12:00 1\nADD {night}\nREMIND {night}"
  stages = """
    OK 4
    2027-01-08T00:00 2027-01-08T05:00 6
    2027-01-08T05:00 2027-01-08T16:00 3
    2027-01-08T16:00 2027-01-09T05:00 6
    2027-01-09T05:00 2027-01-10T00:00 2
    """
  expect send("operator", "STAGES") == stages
  expect send("operator", "STATEMENTS") == "OK 1\nfri 2027-01-07T12:00 standing"

  far = "STATEMENT oops 2027-01-08T00:00 2027-01-10T00:00 0 2027-06-01T00:00 2027-06-02T00:00 1"
  for (client, line, reply) in [
    ("operator", far, "ERR range"),
    ("operator", "PREVIEW {far}", "ERR range"),
    ("operator", "STATEMENT oops", "ERR args"),
    ("operator", "PREVIEW RETIRE m1", "ERR args"),
    ("operator", "WITHDRAW oops", "ERR statement"),
    ("supplier", "WITHDRAW fri", "ERR denied"),
    ("supplier", "PREVIEW WITHDRAW fri", "ERR denied"),
  ] {
    expect send(client, line) == reply
  }

  expect receive("m1") == "" and send("operator", "STAGES") == stages
}

fn override_and_retry_friday() {
  announce("2027-01-09T00:00 2027-01-09T05:00 0")
  expect receive("m1") == """
    UPDATE 2027-01-07T12:00 1
    CHANGE 2027-01-08T22:00 2027-01-09T02:30 2027-01-08T22:00 2027-01-09T00:00
    """
  operate(friday)
  expect send("operator", "PREVIEW {friday}") == "OK 0" and receive("m1") == ""
  expect send("operator", "{friday.trim_suffix("3")}4") == "ERR taken"
}

fn slip_and_withdraw_both() {
  afternoon = "2027-01-08T14:00 2027-01-08T16:30"
  evening = "2027-01-08T22:00 2027-01-09T00:00"
  operate("STATEMENT oops 2027-01-08T00:00 2027-01-10T00:00 0")
  expect receive("m1") == "UPDATE 2027-01-07T12:00 2\nREMOVE {afternoon}\nREMOVE {evening}"

  restart_after_power_loss()
  close("m1")
  expect send("m1", "SUBSCRIBE m1 2880") == "OK 0"
  expect send("operator", "PREVIEW WITHDRAW oops") == "OK 2\nalex 240 0\nsoweto 270 0"
  operate("WITHDRAW oops")
  expect receive("m1") == """
    UPDATE 2027-01-07T12:00 2
    ADD {afternoon}
    ADD {evening}
    REMIND {afternoon}
    REMIND {evening}
    """

  expect send("operator", "PREVIEW WITHDRAW fri") == "OK 2\nalex 0 90\nsoweto 0 120"
  operate("WITHDRAW fri")
  expect receive("m1") == "UPDATE 2027-01-07T12:00 1\nREMOVE {evening}"
  expect send("operator", "STAGES")
    == "OK 2\n2027-01-08T00:00 2027-01-09T00:00 2\n2027-01-09T05:00 2027-01-10T00:00 2"
  operate("WITHDRAW fri")
  expect send("operator", friday) == "ERR taken"
  expect send("operator", "STATEMENTS")
    == "OK 2\nfri 2027-01-07T12:00 withdrawn\noops 2027-01-07T12:00 withdrawn"
}

fn outlast_saturday() {
  operate("STATEMENT sat 2027-01-09T00:00 2027-01-09T05:00 6")
  announce_many(99)
  expect send("operator", "STATEMENTS") == "OK 1\nsat 2027-01-07T12:00 standing"
  announce_many(1)
  expect send("operator", "STATEMENTS") == "OK 0"
  expect send("operator", "WITHDRAW sat") == "ERR statement"
  expect send("operator", "OUTAGES m1")
    == "OK 2\n2027-01-08T14:00 2027-01-08T16:30\n2027-01-09T00:00 2027-01-09T02:30"
  operate("STATEMENT sat 2027-02-01T00:00 2027-02-02T00:00 0")
  expect send("operator", "STAGES").starts_with("OK 3\n")
}

fn reach_quota_of_periods() {
  // These are at the start of March.
  lines = List.filled_by(1_997, at => "ANNOUNCE {stamp(2_880 + at)} {stamp(2_881 + at)} 1")
  send_batch("operator", lines)

  big = "STATEMENT big 2027-02-10T00:00 2027-02-11T00:00 1"
  for line in ["PREVIEW {big}", big] { expect send("operator", line) == "ERR full" }
  operate("{big} 2027-03-01T00:00 2027-04-01T00:00 0")
  announce("2027-02-20T00:00 2027-02-21T00:00 1")
  for line in ["PREVIEW WITHDRAW big", "WITHDRAW big"] {
    expect send("operator", line) == "ERR full"
  }

  expect send("operator", "STAGES").starts_with("OK 5\n")
  expect send("operator", "STATEMENTS") == "OK 1\nbig 2027-01-07T12:00 standing"
}

test "statements are checked, sent, retried, withdrawn and forgotten, up to the quota" {
  set_time_limit(120s)
  with_server(() => {
    follow_soweto()
    check_and_publish_friday()
    override_and_retry_friday()
    slip_and_withdraw_both()
    outlast_saturday()
    reach_quota_of_periods()
  })
}
