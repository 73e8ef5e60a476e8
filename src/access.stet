// Who may change what. Anyone may read.
import net
import server/auth_throttle
import server/config
import ./rejection { Rejection }

pub type Role = operator | supplier

// Only `sign_in` makes one.
pub type Staff { pub readonly name: Text, pub readonly role: Role }

pub type Tokens { operators: config.Tokens, suppliers: config.Tokens }

pub fn tokens_from_env() -> Tokens {
  Tokens {
    operators: config.tokens_from_env("OPERATOR_TOKENS"),
    suppliers: config.tokens_from_env("SUPPLIER_TOKENS"),
  }
}

pub fn Tokens.sign_in(self, socket: net.Conn, role: Role, token: Str) -> Staff {
  // Nobody gets a role unless the library found their token among that role's own.
  claim if succeeds {
    result.role == role and any auth_throttle.verify_token_text(_, given, among) returned outcome {
      given == token
        and outcome is :valid(name)
        and name == result.name
        and identical(among, if role is :operator { @operators } else { @suppliers })
    }
  }

  known = match role {
    :operator => @operators
    :supplier => @suppliers
  }

  match auth_throttle.verify_token_text(socket, token, known) {
    :valid(name) => Staff { name, role }
    :invalid => fail Rejection.token
    :try_later => fail Rejection.later
  }
}

// Returns the caller's name, if they signed in with that role.
pub fn require_role(caller: Staff?, role: Role) -> Text {
  claim succeeds == (caller is some(staff) and staff.role == role)

  if caller is some(staff) and staff.role == role { staff.name } else { fail Rejection.denied }
}
