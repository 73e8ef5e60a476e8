// Handles one connection. A write gets its reply only once it's safely on disk, and a read sees
// only what's on disk.
import error
import net
import server/listener
import server/rules
import ./calendar
import ./protocol { Request }
import ./rejection { Rejection }
import ./state { database }

const max_line_size = 512

pub const options: listener.Options = listener.Options {
  idle_timeout: 5m,
  request_read_timeout: 30s,
  shutdown_timeout: 4s,
  files_per_connection: 0,
}

pub fn handle_connection(edit connection: listener.Connection) {
  loop {
    connection.mark_idle()  // A shutdown doesn't wait for a connection that is between requests.
    line = connection.read_line(max_line_size)
    reply = respond(protocol.parse(line)) catch e {
      match e {
        // The client may be speaking another protocol, so its later lines mustn't run as commands.
        Rejection(:unknown) => return connection.send("ERR unknown\n")
        Rejection(reason) => "ERR {reason.name}\n"
        error.Error(failure) => {
          Log.line("can't save a change: {failure}")
          return connection.send(
            if failure.had_no_effect() { "ERR down\n" } else { "ERR unsure\n" }
          )
        }
      }
    }

    connection.send(reply)
  }
}

fn respond(request: Request) -> Text {
  match request {
    :list_stages => {
      now = calendar.minute_of(Clock.now())
      protocol.format_periods(database.state().stages.periods.filter(it => it.span.end > now))
    }
    :announce(span, stage) => {
      database.change(rules.no_caller(), (state, tx) => {
        state.announce(span, stage, calendar.minute_of(tx.now))
      })

      "OK\n"
    }
  }
}

// The listener calls this whenever a connection ends, unless handle_connection returned normally.
pub fn send_goodbye(socket: net.Conn, reason: listener.EndReason) {
  match reason {
    :full => _ = Net.write(socket, "BYE full\n")
    :draining => _ = Net.write(socket, "BYE shutdown\n")
    :idle => _ = Net.write(socket, "BYE idle\n")
    :too_long => _ = Net.write(socket, "BYE too_long\n")
    :stopped(_) | :closed | :aborted => {}
  }
}
