// Handles one connection. A write gets its reply only once it's safely on disk, and a read sees
// only what's on disk.
import error
import net
import server/listener
import server/saved_state
import ./access
import ./calendar
import ./commands { Command }
import ./feed
import ./names { Name }
import ./outbox { Outbox }
import ./protocol
import ./rejection { Rejection }
import ./seats
import ./session { Session }
import ./spans { Span }
import ./stage_list
import ./state { database, State }
import ./subscriber
import ./turns

pub const options: listener.Options = listener.Options {
  idle_timeout: 5m,
  request_read_timeout: protocol.line_timeout,
  shutdown_timeout: 4s,
  queues_new_callers: false,  // One that's waiting to begin would be using the room for staff.
  files_per_connection: 0,
  memory_per_connection: 64 << 10,  // README.md says what that's enough for.
}

pub fn handle_connection(edit connection: listener.Connection, tokens: access.Tokens) {
  // A command runs as whoever last signed in on this connection, or as nobody if nobody has.
  claim before commands.run(sender, _) {
    if access.Tokens.sign_in called {
      last access.Tokens.sign_in returned staff and sender == staff
    } else {
      sender is none
    }
  }

  // So does a preview.
  claim before commands.preview(sender, _) {
    sender is none or (last access.Tokens.sign_in returned staff and sender == staff)
  }

  // A command or a subscription is passed on as it was read.
  claim before commands.run(_, command) {
    last protocol.parse returned asked and asked == :change(command)
  }

  claim before subscriber.follow(_, meter, lead, margin) {
    last protocol.parse returned asked and asked == :subscribe(meter, lead, margin)
  }

  // Except on a feed, all that's sent in answer to a command is the reply from running it.
  claim before listener.Connection.send(_, bytes) {
    if feed.Feed.new never called and last protocol.parse returned asked and asked is :change(_) {
      last reply_to_command returned reply
        and bytes == reply.bytes
        and after protocol.parse returned _ { reply_to_command called }
    }
  }

  // No reply is held back while a command waits for the disk.
  claim before commands.run(_, _) {
    after listener.Connection.send returned _ { listener.Connection.flush returned _ }
  }

  // Without a seat, nobody gets a feed, and only an operator stays for a second request.
  claim before subscriber.follow(_, _, _, _) { last seats.hold(_, :public) returned _ }
  claim before listener.Connection.read_line(_, _) {
    listener.Connection.read_line never called
      or (last access.Tokens.sign_in returned staff and staff.role is :operator)
      or seats.hold returned _
  }

  var session = Session.new(), outbox = Outbox.new()
  loop {
    invariant session.caller is none
      or (last access.Tokens.sign_in returned staff and staff.role is :operator)
      or seats.hold returned _

    if answer_request(edit connection, edit session, edit outbox, tokens) is :close { return }

    has_sent_batch = outbox.finish_request(edit connection)
    if has_sent_batch and not session.is_operator() { turns.wait_if_busy(connection) }
  }
}

type Next = read_on | close

// Reads one request, carries it out and sends the reply. A subscription lasts until its feed ends.
fn answer_request(
  edit connection: listener.Connection,
  edit session: Session,
  edit outbox: Outbox,
  tokens: access.Tokens,
) -> Next {
  connection.mark_idle()  // A shutdown doesn't wait for a connection that is between requests.
  line = connection.read_line(session.max_line_size())
  request = protocol.parse(line) catch reason {
    session.seat_unless_staff()
    outbox.send(edit connection, protocol.format_rejection(reason))

    // The client may be speaking another protocol, so its later lines mustn't run as commands.
    return if reason is :unknown { :close } else { :read_on }
  }

  session.admit(request)
  match request {
    :sign_in(role, token) => {
      session.sign_in(tokens, connection.socket, role, token) catch Rejection(reason) {
        outbox.send(edit connection, protocol.format_rejection(reason))
        return :close
      }

      outbox.send(edit connection, "OK\n")
    }
    :subscribe(meter, lead, margin) => {
      subscriber.follow(edit connection, meter, lead, margin)
      return :close
    }
    :ping => outbox.send(edit connection, "PONG\n")
    :list_stages => stage_list.send(edit connection, edit outbox)
    :list_statements => outbox.send(edit connection, list_statements())
    :list_outages(meter) => outbox.send(edit connection, list_outages(meter))
    :change(command) => {
      connection.flush()
      outbox.send(edit connection, reply_to_command(session.caller, command))
    }
    :preview(command) => {
      connection.flush()
      outbox.send(edit connection, reply_to_preview(session.caller, command))
    }
  }

  :read_on
}

fn list_statements() -> Text {
  protocol.format_statements(database.state().history().entries)
}

fn list_outages(meter: Name) -> Text {
  // It lists just this meter's outages that haven't ended.
  claim before protocol.format_outages(listed) {
    last saved_state.Database<State>.state returned saved
      and last calendar.now returned time
      and saved.supply(meter) is some(source)
      and every span: Span {
        listed.list.has(span) == (source.outages().list.has(span) and span.end > time)
      }
  }

  supply = database.state().supply(meter) else return protocol.format_rejection(:meter)
  protocol.format_outages(supply.outages().not_over(calendar.now()))
}

fn reply_to_command(caller: access.Staff?, command: Command) -> Text {
  // The command is run, and the reply is OK just when the store has confirmed it.
  claim commands.run(caller, command) called
  claim (result == "OK\n") == (commands.run returned _)

  reply_unless_refused(:save, () => {
    commands.run(caller, command)
    "OK\n"
  })
}

fn reply_to_preview(caller: access.Staff?, command: Command) -> Text {
  reply_unless_refused(:preview, () => protocol.format_impacts(commands.preview(caller, command)))
}

type Attempt = save | preview

// Returns the work's reply, or the ERR that its failure calls for.
fn reply_unless_refused(
  attempt: Attempt,
  work: fn() -> Text fails Rejection | error.Error,
) -> Text {
  work() catch e {
    protocol.format_rejection(match e {
      Rejection(reason) => reason
      error.Error(failure) => {
        Log.line("can't {attempt} a change: {failure}")
        if attempt is :preview or failure.had_no_effect() { :down } else { :unsure }
      }
    })
  }
}

// The listener calls this whenever a connection ends, unless handle_connection returned normally.
pub fn send_goodbye(socket: net.Conn, reason: listener.EndReason) {
  match reason {
    :full => _ = Net.write(socket, "BYE full\n")
    :draining => _ = Net.write(socket, "BYE shutdown\n")
    :idle => _ = Net.write(socket, "BYE idle\n")
    :too_long => _ = Net.write(socket, "BYE too_long\n")
    :stopped(_) | :closed | :aborted => {}
  }
}
