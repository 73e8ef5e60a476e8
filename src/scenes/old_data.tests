// Data that an earlier version of the broker saved.
import server/scenarios
import ./broker {
  operate, operator_token, receive_last, send, set_clock, sign_in_staff, start_with, supplier_token,
  supply, with_server_stopped,
}
import ./samples { friday, stall_feed }

with scenarios

// A broker whose meters had no serials saved this. It has stage 2 on 8 January, when soweto is off
// from 10:00 to 12:30. The area is exempt until 10:30, and its meter m1 from 12:00.
const data_without_serials = embed "../../test/without_serials/"

fn with_old_data(scenario: fn()) {
  with_server_stopped(() => {
    for (name, bytes) in data_without_serials { scenarios.write_file("data/{name}", bytes) }
    start_with("olga:{operator_token}", "sipho:{supplier_token}")
    set_clock("2027-01-07T12:00")
    sign_in_staff()
    scenario()
  })
}

test "data from before meters had serials opens, and their feeds end when they're retired" {
  with_old_data(() => {
    expect send("anyone", "OUTAGES m1") == "OK 1\n2027-01-08T10:30 2027-01-08T12:00"

    _ = stall_feed("m1")
    supply("RETIRE m1")
    supply("METER m1 busy")
    expect receive_last("stalled").ends_with("BYE retired")
  })
}

test "stages from before there were statements come back when one is withdrawn" {
  with_old_data(() => {
    expect send("anyone", "STATEMENTS") == "OK 0"
    operate(friday)
    operate("WITHDRAW fri")
    expect send("anyone", "STAGES") == "OK 1\n2027-01-08T00:00 2027-01-09T00:00 2"
  })
}
