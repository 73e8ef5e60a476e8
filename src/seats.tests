import tasks

// Returns whether the client got a seat, which it keeps for a second.
fn visit(holder: Holder) -> Bool {
  var seat: Seat? = none
  hold(edit seat, holder) catch _ { return false }
  _ = tasks.sleep(1s)
  seat is not none
}

test "clients that arrive together get all but 16 connections, or half of a few, and again later" {
  (connections, expected) = each((50, 34), (32, 16), (10, 5), (1, 1))
  with Seats = Room.new(connections) {
    for _ in 0..2 {
      expect tasks.map_index(60, _ => visit(:public)).count(is_seated => is_seated) == expected
    }
  }

  expect Log.line.calls.size == 1
}

test "suppliers and meters together leave half of the staff's room, rounded up, for operators" {
  (connections, expected) = each((50, 42), (32, 24), (10, 7), (2, 1), (1, 1))
  one_supplier_in = each(1, 2, 5)
  with Seats = Room.new(connections) {
    for _ in 0..2 {
      seated = tasks.map_index(
        100,
        at => visit(if at % one_supplier_in == 0 { :supplier } else { :public }),
      )
      expect seated.count(is_seated => is_seated) == expected
    }
  }
}
