// Keeps room for staff in a full broker, and half of that for operators alone. Any client but an
// operator has to hold a seat, and there are fewer seats than the listener has connections.
import server/listener
import ./access { Role }

const kept_for_staff = 16

pub shared port Seats = Room { give_seat, release, is_first_refusal }

// A feed counts as one of the public, whoever opened it.
pub type Holder = public | supplier

pub type Room {
  capacity: Int,
  public_capacity: Int,
  taken: Set<Int> = Set(),
  taken_by_public: Set<Int> = Set(),
  last_id: Int = 0,
  has_refused: Bool = false,
}

// However its connection ends, a seat is given back.
pub unique type Seat { id: Int, pub readonly holder: Holder } cleanup Seats.release(id)

pub fn Room.new(max_connections: Int) -> Room {
  claim if max_connections >= 32 {
    result.capacity == max_connections - 8 and result.public_capacity == max_connections - 16
  }

  kept = min(kept_for_staff, max_connections / 2)
  Room { capacity: max_connections - kept.ceil_div(2), public_capacity: max_connections - kept }
}

fn Room.give_seat(edit self, holder: Holder) -> Seat? {
  claim (result is none)
    == ((old @taken).size >= @capacity
      or (holder is :public and (old @taken_by_public).size >= @public_capacity))

  if @taken.size >= @capacity { return none }
  if holder is :public and @taken_by_public.size >= @public_capacity { return none }
  @last_id += 1
  @taken.add(@last_id)
  if holder is :public { @taken_by_public.add(@last_id) }
  Seat { id: @last_id, holder }
}

fn Room.release(edit self, id: Int) {
  @taken.swap_remove(id)
  @taken_by_public.swap_remove(id)
}

fn Room.is_first_refusal(edit self) -> Bool { not replace(edit @has_refused, true) }

// Takes that kind of seat for a connection, in place of any other that it has.
pub fn hold(edit seat: Seat?, holder: Holder) {
  claim succeeds == (seat is not none)

  if seat?.holder == holder { return }
  seat = none
  seat = Seats.give_seat(holder)
  if seat is not none { return }

  if Seats.is_first_refusal() {
    Log.line("only staff can connect for now; raise ulimit -Hn or the memory limit to fit more")
  }

  fail listener.EndReason.full
}

// Leaves a connection that has just signed in with the seat that its role needs, if any.
pub fn hold_as_staff(edit seat: Seat?, role: Role) {
  match role {
    :operator => seat = none
    :supplier => hold(edit seat, :supplier)
  }
}
