// The areas, meters and announcements that the tests in several files start from.
import ./broker { announce, send, supply }

// Meter m1 is in Soweto, and m2 is in Langa.
pub fn load_tables() {
  supply("TABLE soweto 7/16:00-18:30/1 7/18:00-20:30/4 7/22:00-00:30/2 8/00:00-02:30/3")
  supply("TABLE langa 7/14:00-16:30/6 8/08:00-10:30/1")
  supply("METER m1 soweto")
  supply("METER m2 langa")
}

// Stage 6 until Saturday morning, but stage 3 on Friday from 05:00 to 16:00.
pub const friday =
  "STATEMENT fri 2027-01-08T00:00 2027-01-09T05:00 6 2027-01-08T05:00 2027-01-08T16:00 3"

// At stage 2, meter m1 has one outage, and its feed has had the reminder for that.
pub fn follow_soweto() {
  supply("TABLE soweto 8/06:00-08:30/4 8/14:00-16:30/2 8/22:00-00:30/5 9/00:00-02:30/6")
  supply("TABLE alex 8/10:00-12:30/3 9/10:00-12:30/1")
  supply("METER m1 soweto")
  supply("EXEMPT area alex 2027-01-08T10:00 2027-01-08T11:00")
  announce("2027-01-08T00:00 2027-01-10T00:00 2")
  expect send("m1", "SUBSCRIBE m1 2880")
    == "OK 1\n2027-01-08T14:00 2027-01-08T16:30\nREMIND 2027-01-08T14:00 2027-01-08T16:30"
}

// Adds a meter that's off for ten minutes from each of those minutes past every hour.
pub fn load_busy_table(meter: Str = "m1", starts: [Int] = [40]) {
  var table = "TABLE busy"
  for day in 1..=31 {
    for hour in 0..24 {
      for start in starts {
        from = "{hour.zero_pad(2)}:{start.zero_pad(2)}"
        to = "{hour.zero_pad(2)}:{(start + 10).zero_pad(2)}"
        table.add(" {day}/{from}-{to}/1")
      }
    }
  }

  supply(table)
  supply("METER {meter} busy")
}

// Leaves the connection "stalled" partway through an update that adds 3,888 outages, and returns
// the reply to its SUBSCRIBE.
pub fn stall_feed(meter: Str) -> Text {
  load_busy_table(meter, starts: [0, 30])
  supply("TABLE soweto 8/10:00-12:30/1 11/10:00-12:30/1")
  announce("2027-01-08T00:00 2027-01-09T00:00 2")
  first_lines = send("stalled", "SUBSCRIBE {meter} 1")
  for stage in [1, 0, 1] { announce("2027-01-10T00:00 2027-04-01T00:00 {stage}") }
  first_lines
}
