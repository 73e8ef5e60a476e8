// Who is on a connection, and the seat that lets them stay.
import net
import ./access { Role, Staff, Tokens }
import ./protocol { Request }
import ./seats { Seat }

pub type Session {
  pub readonly caller: Staff? = none,  // whoever last signed in
  seat: Seat? = none,
}

pub fn Session.new() -> Session { Session {} }

pub fn Session.is_operator(self) -> Bool { @caller?.role == :operator }

pub fn Session.max_line_size(self) -> Int {
  if @caller is none { protocol.max_line_size } else { protocol.max_staff_line_size }
}

// Takes the seat that a request needs, or ends the connection if there's none free.
pub fn Session.admit(edit self, request: Request) {
  match request {
    :sign_in(_, _) => {}  // Its seat depends on the token.
    :subscribe(_, _, _) => seats.hold(edit @seat, :public)
    else => @seat_unless_staff()
  }
}

// Staff have had any seat that they need since they signed in.
pub fn Session.seat_unless_staff(edit self) {
  if @caller is none { seats.hold(edit @seat, :public) }
}

// Fails with a Rejection if the token is refused, and ends the connection if the role has no room.
pub fn Session.sign_in(edit self, tokens: Tokens, socket: net.Conn, role: Role, token: Str) {
  @caller = tokens.sign_in(socket, role, token)
  seats.hold_as_staff(edit @seat, role)
}
