// Keeps room for staff in a full broker. Any other client has to hold a seat, and there are fewer
// seats than the listener has connections.
import server/listener

const kept_for_staff = 16

pub shared port Seats = Room { give_seat, release, is_first_refusal }

pub type Room {
  capacity: Int,
  taken: Set<Int> = Set(),
  last_id: Int = 0,
  has_refused: Bool = false,
}

// However its connection ends, a seat is given back.
pub unique type Seat { id: Int } cleanup Seats.release(id)

pub fn Room.new(max_connections: Int) -> Room {
  Room { capacity: max_connections - min(kept_for_staff, max_connections / 2) }
}

fn Room.give_seat(edit self) -> Seat? {
  claim (result is none) == ((old @taken).size >= @capacity)

  if @taken.size >= @capacity { return none }
  @last_id += 1
  @taken.add(@last_id)
  Seat { id: @last_id }
}

fn Room.release(edit self, id: Int) { @taken.swap_remove(id) }

fn Room.is_first_refusal(edit self) -> Bool { not replace(edit @has_refused, true) }

// Takes a seat for a connection, unless it already has one.
pub fn hold(edit seat: Seat?) {
  claim succeeds == (seat is not none)

  if seat is none { seat = Seats.give_seat() }
  if seat is not none { return }

  if Seats.is_first_refusal() {
    Log.line("only staff can connect for now; raise ulimit -Hn or the memory limit to fit more")
  }

  fail listener.EndReason.full
}
