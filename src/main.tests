// The settings that the broker starts with, or refuses. scenes/ has the tests of a running broker.
import shlex
import server/scenarios { wait }
import ./scenes/broker {
  operator_token, send, send_last, start_with, supplier_token, with_server_stopped,
}

with scenarios

// Returns the standard error of a broker that has to refuse to start.
fn refusal(operators: Str, suppliers: Str) -> Text {
  variables = "OPERATOR_TOKENS={shlex.quote(operators)} SUPPLIER_TOKENS={shlex.quote(suppliers)}"
  broker = scenarios.start_command("{variables} --listen 127.0.0.1:8090")
  wait(5s)
  expect broker.exit_code() == 2 and broker.stdout() == ""
  broker.stderr()
}

// A variable's value that gives each name its token.
fn format_tokens(holders: [(Text, Text)], is_json: Bool) -> Text {
  if not is_json {
    return holders.map(((name, token)) => "{name}:{token}").join(",")
  }

  "\{{holders.map(((name, token)) => "\"{token}\": \"{name}\"").join(", ")}}"
}

test "a broker with a short token doesn't start, and doesn't say whose it is" {
  with_server_stopped(() => {
    message = refusal("olga:4821", "sipho:{"s".repeat(32)}")
    expect message.contains("OPERATOR_TOKENS") and message.contains("16")
    expect not message.contains("4821") and not message.contains("olga")
  })
}

test "a token of 15 bytes is too short in either form, and one of 16 is enough" {
  long = "s".repeat(32)
  is_json = each(false, true)
  with_server_stopped(() => {
    operators = "olga:{operator_token}"
    too_short = format_tokens([("sipho", long), ("sara", "t".repeat(15))], is_json)
    expect refusal(operators, too_short).contains("SUPPLIER_TOKENS")

    start_with(operators, format_tokens([("sipho", long), ("sara", "t".repeat(16))], is_json))
    for token in [long, "t".repeat(16)] {
      expect send("supplier", "LOGIN supplier {token}") == "OK"
    }
  })
}

// What counts is the bytes that a client sends, and not the token's characters, how it's spelled in
// JSON or the name beside it.
test "the broker starts just when every token has 16 bytes, wherever and however it's written" {
  role = each("operator", "supplier")
  is_json = each(false, true)
  (first, first_in_json) = each(("t", "t"), (":", ":"), ("é", "é"), ("}", `\u007d`))
  with_server_stopped(() => {
    for size in 2..=17 {
      rest = "9".repeat(size - first.size)
      var holders: List<(Text, Text)> = [("ann", operator_token), ("ben", supplier_token)]
      name = if size % 2 == 0 { "zola" } else { "zola-with-a-very-long-name" }
      holders.insert(size % 3, (name, "{if is_json { first_in_json } else { first }}{rest}"))

      listed = format_tokens(holders, is_json)
      padded = if is_json and size % 4 == 0 { " {listed} " } else { listed }
      (operators, suppliers) = if role == "operator" { (padded, `{}`) } else { (`{}`, padded) }
      if size < 16 {
        message = refusal(operators, suppliers)
        expect message.contains("{role.upper_ascii()}_TOKENS") and message.contains("16")
        expect not message.contains("zola") and not message.contains("9")
      } else {
        start_with(operators, suppliers)
        expect send("staff {size}", "LOGIN {role} {first}{rest}") == "OK"
      }
    }
  })
}

test "a list of tokens that's malformed is refused, and isn't shown" {
  operators = each("4821", "olga:", "olga:4821,", `{"4821": "olga"`, `{"4821": ["olga"]}`)
  with_server_stopped(() => {
    message = refusal(operators, `{}`)
    expect message.contains("OPERATOR_TOKENS")
    expect not message.contains("4821") and not message.contains("olga")
  })
}

test "a role may have no tokens" {
  with_server_stopped(() => {
    start_with("olga:{operator_token}", `{}`)
    expect send("operator", "LOGIN operator {operator_token}") == "OK"
    expect send_last("supplier", "LOGIN supplier {supplier_token}") == "ERR token"
  })
}

test "a token of 497 bytes fits in a new connection's LOGIN, and one of 498 doesn't" {
  (longest, too_long) = ("a".repeat(497), "b".repeat(498))
  with_server_stopped(() => {
    start_with("olga:{longest},omar:{too_long}", `{}`)
    expect send("olga", "LOGIN operator {longest}") == "OK"
    expect send_last("omar", "LOGIN operator {too_long}") == "BYE too_long"
  })
}
