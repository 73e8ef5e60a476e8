import tasks

// Returns whether the client got a seat, which it keeps for a second.
fn visit() -> Bool {
  var seat: Seat? = none
  hold(edit seat) catch _ { return false }
  _ = tasks.sleep(1s)
  seat is not none
}

test "clients that arrive together get all but 16 connections, or half of a few, and again later" {
  (connections, expected) = each((50, 34), (32, 16), (10, 5), (1, 1))
  with Seats = Room.new(connections) {
    for _ in 0..2 {
      expect tasks.map_index(60, _ => visit()).count(is_seated => is_seated) == expected
    }
  }

  expect Log.line.calls.size == 1
}
