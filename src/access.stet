// Who may change what. Anyone may read.
import json
import net
import settings
import server/auth_throttle
import server/config
import ./rejection { Rejection }

const min_token_size = 16  // in bytes

pub type Role = operator | supplier

// Only `sign_in` makes one.
pub type Staff { pub readonly name: Text, pub readonly role: Role }

pub type Tokens { operators: config.Tokens, suppliers: config.Tokens }

pub fn tokens_from_env() -> Tokens {
  Tokens { operators: read_tokens("OPERATOR_TOKENS"), suppliers: read_tokens("SUPPLIER_TOKENS") }
}

// The library only warns of a short token, and keeps just its hash, so this looks first. The
// message mustn't name a holder either, since the name and the token may have been swapped.
fn read_tokens(variable: Literal) -> config.Tokens {
  if settings.secret(variable) is some(listing) {
    tokens = tokens_in(listing.expose()) else fail config.invalid(
      variable,
      "it has to be name:token pairs separated by commas, or \{\"TOKEN\": \"name\"} in JSON",
    )
    if tokens.any(token => token.size < min_token_size) {
      fail config.invalid(variable, "each token has to have at least {min_token_size} bytes")
    }
  }

  config.tokens_from_env(variable)
}

// Reads name:token pairs with commas between them, or a JSON object that maps each token to a name.
fn tokens_in(listing: Str) -> List<Text>? {
  if listing.trim_start().starts_with("\{") {
    return (try json.try_decode<Map<Text, Text>>(listing)).keys()
  }

  var tokens = List<Text>()
  for pair in listing.split(',') { tokens.push(try pair.cut(':').1) }
  tokens
}

pub fn Tokens.sign_in(self, socket: net.Conn, role: Role, token: Str) -> Staff {
  // Nobody gets a role unless the library found their token among that role's own.
  claim if succeeds {
    result.role == role and any auth_throttle.verify_token_text(_, given, among) returned outcome {
      given == token
        and outcome is :valid(name)
        and name == result.name
        and identical(among, if role is :operator { @operators } else { @suppliers })
    }
  }

  known = match role {
    :operator => @operators
    :supplier => @suppliers
  }

  match auth_throttle.verify_token_text(socket, token, known) {
    :valid(name) => Staff { name, role }
    :invalid => fail Rejection.token
    :try_later => fail Rejection.later
  }
}

// Returns the caller's name, if they signed in with that role.
pub fn require_role(caller: Staff?, role: Role) -> Text {
  claim succeeds == (caller is some(staff) and staff.role == role)

  if caller is some(staff) and staff.role == role { staff.name } else { fail Rejection.denied }
}
