// Runs the real main on a simulated network, disk and clock, and talks to it. The tests in this
// folder share these helpers.
import time
import server/scenarios {
  checkpoint, close, move_clock, power_loss, start, write_bytes, write_bytes_until,
}
import ../main
import ../model { Display }

pub const operator_token = "operator-0123456789abcdef"
pub const second_operator_token = "operator-fedcba9876543210"
pub const supplier_token = "supplier-0123456789abcdef"

// ## Starting it

// Starts the server at noon, local time, on 7 January 2027, with its staff signed in.
pub fn with_server(scenario: fn()) {
  operators = "OPERATOR_TOKENS=olga:{operator_token},omar:{second_operator_token}"
  suppliers = "SUPPLIER_TOKENS=sipho:{supplier_token}"
  scenarios.run(main.main, settings: ["--listen", "127.0.0.1:8090", operators, suppliers], () => {
    set_clock("2027-01-07T12:00")
    sign_in_staff()
    scenario()
  })
}

// Leaves it to the scenario to start the broker.
pub fn with_server_stopped(scenario: fn()) { scenarios.run(main.main, autostart: false, scenario) }

pub fn start_with(operators: Str, suppliers: Str) {
  start([
    "--listen",
    "127.0.0.1:8090",
    "OPERATOR_TOKENS={operators}",
    "SUPPLIER_TOKENS={suppliers}",
  ])
}

pub fn sign_in_staff() {
  expect send("operator", "LOGIN operator {operator_token}") == "OK"
  expect send("supplier", "LOGIN supplier {supplier_token}") == "OK"
}

pub fn restart_after_power_loss() {
  power_loss()
  start([])
  for client in ["operator", "supplier"] { close(client) }
  sign_in_staff()
}

pub fn set_clock(local_time: Str) {
  moment = time.parse("{local_time}:00+02:00") else panic("a test's times are valid")
  move_clock(moment - Moment.from_ms(checkpoint().at))
}

// ## Talking to it

// Sends a line on the named connection, which stays open, and returns the lines that arrive.
pub fn send(connection: Str, line: Str) -> Text {
  write_bytes(connection, "{line}\n", 1s).bytes().utf8_lossy().trim_end()
}

// Returns the lines that have arrived, or that do within a second.
pub fn receive(connection: Str) -> Text {
  write_bytes(connection, "", 1s).bytes().utf8_lossy().trim_end()
}

// These two also expect the broker to close the connection.
pub fn send_last(connection: Str, line: Str) -> Text { last_lines(connection, "{line}\n") }

pub fn receive_last(connection: Str) -> Text { last_lines(connection, "") }

fn last_lines(connection: Str, sent: Str) -> Text {
  reply = write_bytes(connection, sent, 1s)
  expect reply.is_closed()
  reply.bytes().utf8_lossy().trim_end()
}

pub fn operate(line: Str) { expect send("operator", line) == "OK" }

pub fn announce(words: Str) { expect send("operator", "ANNOUNCE {words}") == "OK" }

pub fn supply(line: Str) { expect send("supplier", line) == "OK" }

// Sends all of the commands at once, and expects an OK for each.
pub fn send_batch(connection: Str, commands: [Text]) {
  lines = commands.map(command => "{command}\n").join("")
  oks = "OK\n".repeat(commands.size)
  replies = write_bytes_until(connection, lines, 1m, reply => reply.bytes().size >= oks.size)
  expect replies.bytes() == oks
}

pub fn announce_many(count: Int) {
  send_batch("operator", List.filled(count, "ANNOUNCE 2027-02-01T00:00 2027-02-02T00:00 1"))
}

pub fn outages_after(texts: [Text]) -> List<(Text, Text)> {
  var display = Display.new()
  for text in texts { expect display.read(text).is_empty() }
  display.outages
}
