// These tests run the real main on a simulated network, disk and clock.
import random
import shlex
import tasks
import server/scenarios {
  checkpoint, power_loss, set_disk_fault, wait, write_bytes, write_bytes_until,
}
import ./scenes/broker {
  announce, operate, operator_token, outages_after, receive, receive_last, restart_after_power_loss,
  second_operator_token, send, send_last, set_clock, sign_in_staff, start_with, supplier_token,
  supply, with_server, with_server_stopped,
}
import ./scenes/samples { friday, load_busy_table, load_tables, stall_feed }

with scenarios

// ## Tokens

// Returns the standard error of a broker that has to refuse to start.
fn refusal(operators: Str, suppliers: Str) -> Text {
  variables = "OPERATOR_TOKENS={shlex.quote(operators)} SUPPLIER_TOKENS={shlex.quote(suppliers)}"
  broker = scenarios.start_command("{variables} --listen 127.0.0.1:8090")
  wait(5s)
  expect broker.exit_code() == 2 and broker.stdout() == ""
  broker.stderr()
}

test "a broker with a short token doesn't start, and doesn't say whose it is" {
  with_server_stopped(() => {
    message = refusal("olga:4821", "sipho:{"s".repeat(32)}")
    expect message.contains("OPERATOR_TOKENS") and message.contains("16")
    expect not message.contains("4821") and not message.contains("olga")
  })
}

test "a token of 15 bytes is too short in either form, and one of 16 is enough" {
  long = "s".repeat(32)
  is_json = each(false, true)
  with_server_stopped(() => {
    operators = "olga:{operator_token}"
    too_short = format_tokens([("sipho", long), ("sara", "t".repeat(15))], is_json)
    expect refusal(operators, too_short).contains("SUPPLIER_TOKENS")

    start_with(operators, format_tokens([("sipho", long), ("sara", "t".repeat(16))], is_json))
    for token in [long, "t".repeat(16)] {
      expect send("supplier", "LOGIN supplier {token}") == "OK"
    }
  })
}

// What counts is the bytes that a client sends, and not the token's characters, how it's spelled in
// JSON or the name beside it.
test "the broker starts just when every token has 16 bytes, wherever and however it's written" {
  role = each("operator", "supplier")
  is_json = each(false, true)
  (first, first_in_json) = each(("t", "t"), (":", ":"), ("é", "é"), ("}", `\u007d`))
  with_server_stopped(() => {
    for size in 2..=17 {
      rest = "9".repeat(size - first.size)
      var holders: List<(Text, Text)> = [("ann", operator_token), ("ben", supplier_token)]
      name = if size % 2 == 0 { "zola" } else { "zola-with-a-very-long-name" }
      holders.insert(size % 3, (name, "{if is_json { first_in_json } else { first }}{rest}"))

      listed = format_tokens(holders, is_json)
      padded = if is_json and size % 4 == 0 { " {listed} " } else { listed }
      (operators, suppliers) = if role == "operator" { (padded, `{}`) } else { (`{}`, padded) }
      if size < 16 {
        message = refusal(operators, suppliers)
        expect message.contains("{role.upper_ascii()}_TOKENS") and message.contains("16")
        expect not message.contains("zola") and not message.contains("9")
      } else {
        start_with(operators, suppliers)
        expect send("staff {size}", "LOGIN {role} {first}{rest}") == "OK"
      }
    }
  })
}

test "a list of tokens that's malformed is refused, and isn't shown" {
  operators = each("4821", "olga:", "olga:4821,", `{"4821": "olga"`, `{"4821": ["olga"]}`)
  with_server_stopped(() => {
    message = refusal(operators, `{}`)
    expect message.contains("OPERATOR_TOKENS")
    expect not message.contains("4821") and not message.contains("olga")
  })
}

test "a role may have no tokens" {
  with_server_stopped(() => {
    start_with("olga:{operator_token}", `{}`)
    expect send("operator", "LOGIN operator {operator_token}") == "OK"
    expect send_last("supplier", "LOGIN supplier {supplier_token}") == "ERR token"
  })
}

// A variable's value that gives each name its token.
fn format_tokens(holders: [(Text, Text)], is_json: Bool) -> Text {
  if not is_json {
    return holders.map(((name, token)) => "{name}:{token}").join(",")
  }

  "\{{holders.map(((name, token)) => "\"{token}\": \"{name}\"").join(", ")}}"
}

// ## Races and failures

test "when several clients act at once, each subscriber ends up with the saved outages" {
  with_server(() => {
    load_tables()
    expect send("second operator", "LOGIN operator {operator_token}") == "OK"
    first_lines = send("early", "SUBSCRIBE m1 30")
    requests: List<(Text, Text)> = [
      ("late", "SUBSCRIBE m1 30"),
      ("wide", "SUBSCRIBE m1 30 45"),
      ("operator", "ANNOUNCE 2027-01-07T12:00 2027-01-09T00:00 4"),
      ("second operator", "ANNOUNCE 2027-01-07T18:00 2027-01-09T00:00 2"),
      ("supplier", "EXEMPT meter m1 2027-01-07T16:00 2027-01-07T17:00"),
    ]
    replies = simulate(only: [], () => tasks.map(requests, ((client, line)) => send(client, line)))
    expect replies[2..].all(reply => reply == "OK")

    saved = send("anyone", "OUTAGES m1")
    expect saved == "OK 2\n2027-01-07T17:00 2027-01-07T20:30\n2027-01-07T22:00 2027-01-08T02:30"
      or saved == "OK 2\n2027-01-07T17:00 2027-01-07T18:30\n2027-01-07T22:00 2027-01-08T00:30"
    expect outages_after([first_lines, receive("early")]) == outages_after([saved])
    expect outages_after([replies[0], receive("late")]) == outages_after([saved])

    widened = if saved.ends_with("02:30") {
      "OK 1\n2027-01-07T16:15 2027-01-08T03:15"
    } else {
      "OK 2\n2027-01-07T16:15 2027-01-07T19:15\n2027-01-07T21:15 2027-01-08T01:15"
    }

    expect outages_after([replies[1], receive("wide")]) == outages_after([widened])
  })
}

test "when a statement, its retry and its withdrawal race, nobody sees part of it" {
  with_server(() => {
    load_tables()
    for client in ["retrying", "withdrawing", "checking"] {
      expect send(client, "LOGIN operator {second_operator_token}") == "OK"
    }

    expect send("m1", "SUBSCRIBE m1 30") == "OK 0"
    line = "STATEMENT s 2027-01-07T12:00 2027-01-09T00:00 4 2027-01-07T19:00 2027-01-09T00:00 0"
    requests: List<(Text, Text)> = [
      ("operator", line),
      ("retrying", line),
      ("withdrawing", "WITHDRAW s"),
      ("checking", "PREVIEW {line}"),
      ("anyone", "STAGES"),
    ]
    since = checkpoint()
    replies = simulate(only: [], () => tasks.map(requests, ((client, sent)) => send(client, sent)))
    expect since.log_lines().count(logged => logged.contains("announced")) == 1

    whole = "OK 1\n2027-01-07T12:00 2027-01-07T19:00 4"
    expect replies[3] is "OK 1\nsoweto 180 0" | "OK 0" | "ERR taken"
    expect replies[4] == "OK 0" or replies[4] == whole

    added = "UPDATE 2027-01-07T12:00 1\nADD 2027-01-07T16:00 2027-01-07T19:00"
    news = receive("m1")
    if replies[2] == "OK" {
      expect replies[..2].sorted() is ["OK" | "ERR taken", "OK"]
      expect send("anyone", "STAGES") == "OK 0"
      expect news == "" or news == "{added}\n{added.replace("ADD", "REMOVE")}"
    } else {
      expect replies[..3] == ["OK", "OK", "ERR statement"]
      expect send("anyone", "STAGES") == whole and news == added
    }
  })
}

test "a subscriber that stops reading delays nobody, and misses a cancelled cut's reminder" {
  (staff, cancellation) = each(
    ("operator", "ANNOUNCE 2027-01-07T12:00 2027-04-07T00:00 0"),
    ("supplier", "EXEMPT area busy 2027-01-07T12:00 2027-04-07T00:00"),
    ("supplier", "EXEMPT meter m1 2027-01-07T12:00 2027-04-07T00:00"),
    ("supplier", "TABLE busy"),
    ("supplier", "METER m1 quiet"),
  )

  // With a lead of 1 no reminder falls due, so only the cancellation can wake the feed.
  lead = each(39, 1)
  with_server(() => {
    load_busy_table()
    supply("TABLE quiet")
    expect send("stalled", "SUBSCRIBE m1 {lead}") == "OK 0"
    set_clock("2027-01-07T12:00")
    wait(30s)

    // This update is more than the connection holds, so it's still being sent at 12:01.
    announce("2027-01-07T12:00 2027-04-07T00:00 1")
    wait(40s)
    expect send(staff, cancellation) == "OK"
    expect send("prompt", "SUBSCRIBE m1 39") == "OK 0"

    lines = receive("stalled")
    expect lines.size > 2 * (64 << 10)
    expect outages_after([lines]) == []
  })
}

test "a cut that's cancelled while its update is still being sent gets no reminder" {
  with_server(() => {
    load_busy_table()
    expect send("stalled", "SUBSCRIBE m1 40") == "OK 0"

    // The first cut is already within the lead time, and the connection can't hold the update.
    announce("2027-01-07T12:00 2027-04-07T00:00 1")
    announce("2027-01-07T12:00 2027-01-07T13:00 0")
    wait(30s)

    lines = receive("stalled")
    expect lines.ends_with("REMOVE 2027-01-07T12:40 2027-01-07T12:50")
    expect not lines.contains("REMIND")
  })
}

test "a subscriber that was slow to take an update still gets the reminder that follows it" {
  with_server(() => {
    load_busy_table()
    expect send("stalled", "SUBSCRIBE m1 40") == "OK 0"
    announce("2027-01-07T12:00 2027-04-07T00:00 1")
    wait(30s)

    reminders = receive("stalled").lines().filter(line => line.starts_with("REMIND"))
    expect reminders == ["REMIND 2027-01-07T12:40 2027-01-07T12:50"]
  })
}

test "a stalled feed ends when its meter is retired, though the name is used again" {
  (meter, area) = each(("m3", "soweto"), ("m4", "busy"))
  with_server(() => {
    _ = stall_feed(meter)
    supply("RETIRE {meter}")
    supply("METER {meter} {area}")

    lines = receive_last("stalled").lines()
    expect lines[0] == "UPDATE 2027-01-07T12:00 3888" and lines[3_889..] == ["BYE retired"]
    expect lines[1..3_889].all(line => line.ends_with(":10") or line.ends_with(":40"))

    expect send("new", "SUBSCRIBE {meter} 1") == send("anyone", "OUTAGES {meter}")
    expect send("new", "PING") == "PONG"
  })
}

test "a stalled feed carries on when its meter is moved" {
  with_server(() => {
    first_lines = stall_feed("m5")
    supply("METER m5 soweto")
    expect outages_after([first_lines, receive("stalled")])
      == outages_after([send("anyone", "OUTAGES m5")])
    expect send("stalled", "PING") == "PONG"
  })
}

type Lag = keeping_up | in_first_list | in_update

test "however far behind it is, a feed ends just when its own meter has been retired" {
  lag = each(Lag.all)
  var rng = random.new(each(0..8))
  with_server(() => {
    load_tables()
    load_busy_table()
    if rng.below(2) == 0 { supply("RETIRE m1") }
    if rng.below(2) == 0 { restart_after_power_loss() }
    supply("METER m1 busy")

    var texts = List<Text>()
    if lag is not :in_first_list { texts.push(send("feed", "SUBSCRIBE m1 1")) }
    announce("2027-01-07T12:00 2027-04-07T00:00 1")
    if lag is :in_first_list {
      _ = write_bytes_until("feed", "SUBSCRIBE m1 1\n", 0s, _ => true)
    }

    var own_outages = send("anyone", "OUTAGES m1"), is_retired = false
    for _ in 0..3 {
      if lag is :keeping_up and not is_retired { texts.push(receive("feed")) }
      meter = ["m1", "m2"][rng.below(2)]
      if rng.below(2) == 0 {
        supply("RETIRE {meter}")
        is_retired = is_retired or meter == "m1"
      }

      supply("METER {meter} {["busy", "soweto", "langa"][rng.below(3)]}")
      if not is_retired and lag is :keeping_up { own_outages = send("anyone", "OUTAGES m1") }
    }

    if is_retired {
      // It has just what was being sent before then.
      rest = receive_last("feed")
      expect rest.ends_with("BYE retired")
      expect outages_after(texts + [rest.trim_suffix("BYE retired")])
        == outages_after([own_outages])
    } else {
      expect outages_after(texts + [receive("feed")])
        == outages_after([send("anyone", "OUTAGES m1")])
      expect send("feed", "PING") == "PONG"
    }
  })
}

test "a feed that's keeping up ends when one supplier retires its meter as another adds it" {
  with_server(() => {
    load_tables()
    expect send("second supplier", "LOGIN supplier {supplier_token}") == "OK"
    expect send("m1", "SUBSCRIBE m1 30") == "OK 0"

    requests: List<(Text, Text)> = [
      ("supplier", "RETIRE m1"),
      ("second supplier", "METER m1 soweto"),
    ]
    replies = simulate(only: [], () => tasks.map(requests, ((client, line)) => send(client, line)))
    expect replies == ["OK", "OK"]
    expect receive_last("m1") == "BYE retired"
  })
}

// A broker whose meters had no serials saved this. It has stage 2 on 8 January, when soweto is off
// from 10:00 to 12:30. The area is exempt until 10:30, and its meter m1 from 12:00.
const data_without_serials = embed "../test/without_serials/"

fn with_old_data(scenario: fn()) {
  with_server_stopped(() => {
    for (name, bytes) in data_without_serials { scenarios.write_file("data/{name}", bytes) }
    start_with("olga:{operator_token}", "sipho:{supplier_token}")
    set_clock("2027-01-07T12:00")
    sign_in_staff()
    scenario()
  })
}

test "data from before meters had serials opens, and their feeds end when they're retired" {
  with_old_data(() => {
    expect send("anyone", "OUTAGES m1") == "OK 1\n2027-01-08T10:30 2027-01-08T12:00"

    _ = stall_feed("m1")
    supply("RETIRE m1")
    supply("METER m1 busy")
    expect receive_last("stalled").ends_with("BYE retired")
  })
}

test "stages from before there were statements come back when one is withdrawn" {
  with_old_data(() => {
    expect send("anyone", "STATEMENTS") == "OK 0"
    operate(friday)
    operate("WITHDRAW fri")
    expect send("anyone", "STAGES") == "OK 1\n2027-01-08T00:00 2027-01-09T00:00 2"
  })
}

test "a subscriber that takes nothing for a minute is dropped" {
  with_server(() => {
    load_busy_table()
    expect send("stalled", "SUBSCRIBE m1 1") == "OK 0"
    announce("2027-01-07T12:00 2027-04-07T00:00 1")
    wait(65s)
    _ = receive_last("stalled")
  })
}

test "a change whose sync fails isn't reported as saved, or as having had no effect" {
  with_server(() => {
    set_disk_fault(:error)
    expect send("operator", "ANNOUNCE 2027-01-07T12:00 2027-01-09T00:00 4") == "ERR unsure"
  })
}

test "nobody hears of a change that can't be saved" {
  with_server(() => {
    load_tables()
    expect send("m1", "SUBSCRIBE m1 300") == "OK 0"
    set_disk_fault(:full)
    expect send("operator", "ANNOUNCE 2027-01-07T12:00 2027-01-09T00:00 4") == "ERR down"
    expect receive("m1") == ""

    set_disk_fault(:ok)
    announce("2027-01-08T02:00 2027-01-09T00:00 4")
    expect receive("m1") == "UPDATE 2027-01-07T12:00 1\nADD 2027-01-08T02:00 2027-01-08T02:30"
  })
}

// This runs many times, with a crash, a power loss, a full disk or a failed sync at each step.
test "whatever fails, a cancellation is kept if it was confirmed, and not if it was refused" {
  with_server(() => {
    load_tables()
    supply("EXEMPT area soweto 2027-01-07T16:00 2027-01-07T17:00")
    supply("EXEMPT meter m1 2027-01-07T18:00 2027-01-07T19:00")
    announce("2027-01-07T12:00 2027-01-09T00:00 1")
    reply = simulate(() => {
      write_bytes("operator", "ANNOUNCE 2027-01-07T17:30 2027-01-09T00:00 0\n", 10s).bytes()
    })

    outages = send("anyone", "OUTAGES m1")
    was_saved = outages == "OK 1\n2027-01-07T17:00 2027-01-07T17:30"
    was_dropped = outages == "OK 1\n2027-01-07T17:00 2027-01-07T18:00"
    expect (was_saved and reply != "ERR down\n") or (was_dropped and reply != "OK\n")
  })
}

test "whatever fails, a statement or a withdrawal is saved whole or not at all, and can be retried" {
  first = "2027-01-08T00:00 2027-01-09T00:00"
  second = "2027-01-10T00:00 2027-01-11T00:00"
  listed = "a 2027-01-07T12:00"
  (line, new_lists) = each(
    (
      "STATEMENT b {first} 0 {second} 5",
      "OK 1\n{second} 5\nOK 2\n{listed} standing\nb 2027-01-07T12:00 standing",
    ),
    ("WITHDRAW a", "OK 1\n{first} 1\nOK 1\n{listed} withdrawn"),
  )
  with_server(() => {
    announce("{first} 1")
    operate("STATEMENT a {first} 2 {second} 3")
    old_lists = send("operator", "STAGES\nSTATEMENTS")
    reply = simulate(() => write_bytes("operator", "{line}\n", 10s).bytes())

    restart_after_power_loss()
    lists = send("anyone", "STAGES\nSTATEMENTS")
    expect (lists == new_lists and reply != "ERR down\n")
      or (lists == old_lists and reply != "OK\n")
    set_clock("2027-01-07T12:00")
    operate(line)
    expect send("anyone", "STAGES\nSTATEMENTS") == new_lists
  })
}

test "whatever fails, a supplier's change is kept if it was confirmed, and not if it was refused" {
  (line, new_outages) = each(
    ("TABLE soweto 7/13:00-14:00/1", "OK 1\n2027-01-07T13:00 2027-01-07T14:00"),
    ("METER m1 langa", "OK 1\n2027-01-08T08:00 2027-01-08T10:30"),
    ("RETIRE m1", "ERR meter"),
    ("EXEMPT area soweto 2027-01-07T16:00 2027-01-07T19:00", "OK 0"),
    (
      "UNEXEMPT meter m1 2027-01-07T16:00 2027-01-07T19:00",
      "OK 1\n2027-01-07T16:00 2027-01-07T18:30",
    ),
  )
  with_server(() => {
    load_tables()
    supply("EXEMPT meter m1 2027-01-07T16:00 2027-01-07T17:00")
    announce("2027-01-07T12:00 2027-01-09T00:00 1")
    reply = simulate(() => write_bytes("supplier", "{line}\n", 10s).bytes())

    restart_after_power_loss()
    outages = send("anyone", "OUTAGES m1")
    was_saved = outages == new_outages
    was_dropped = outages == "OK 1\n2027-01-07T17:00 2027-01-07T18:30"
    expect (was_saved and reply != "ERR down\n") or (was_dropped and reply != "OK\n")
  })
}

test "nobody hears of a change while it's still on its way to the disk" {
  with_server(() => {
    load_tables()
    expect send("m1", "SUBSCRIBE m1 30") == "OK 0"
    set_disk_fault(:slow(5s))
    expect send("operator", "ANNOUNCE 2027-01-07T12:00 2027-01-09T00:00 1") == ""
    expect receive("m1") == "" and send("anyone", "OUTAGES m1") == "OK 0"

    wait(10s)
    expect receive("operator") == "OK"
    expect receive("m1") == "UPDATE 2027-01-07T12:00 1\nADD 2027-01-07T16:00 2027-01-07T18:30"
  })
}

test "a saved change is confirmed while the next one is still on its way to the disk" {
  with_server(() => {
    set_disk_fault(:slow(5s))
    lines = """
      ANNOUNCE 2027-01-07T12:00 2027-01-08T00:00 1
      ANNOUNCE 2027-01-08T00:00 2027-01-09T00:00 2
      """
    expect send("operator", lines) == ""
    wait(6s)
    expect send("anyone", "STAGES") == "OK 1\n2027-01-07T12:00 2027-01-08T00:00 1"

    power_loss()
    expect receive("operator") == "OK"
  })
}
