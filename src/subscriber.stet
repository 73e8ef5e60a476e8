// Serves a connection that has subscribed. It has no queue of messages: whenever it can send, it
// compares what it has sent with the saved state, so a slow subscriber skips ahead.
import server/listener { Connection, EndReason }
import server/saved_state { Watch }
import ./calendar { Minute }
import ./feed { Feed, Lead }
import ./names { Name }
import ./protocol
import ./state { database }
import ./supply { Supply }

// Returns when the connection should be closed.
pub fn follow(edit connection: Connection, meter: Name, lead: Lead) {
  var supply =
    database.state().supply(meter) else return connection.send(protocol.format_rejection(:meter))
  var feed = Feed.new(lead, supply.outages(), calendar.now())
  connection.send(protocol.format_outages(feed.told))

  loop {
    news = watch(meter, supply)
    loop {
      minute = calendar.now()
      if news.is_due() or feed.is_due(minute) { break }
      line = read_line_during(edit connection, minute, news) else continue
      if line != "PING" { return connection.send(protocol.format_rejection(:unknown)) }
      connection.send("PONG\n")
    }

    supply = database.state().supply(meter) else return connection.send("BYE retired\n")
    now = calendar.now()
    connection.send(protocol.format_news(feed.update(supply.outages(), now), now))
  }
}

// A change to another area or meter doesn't wake this subscriber.
fn watch(meter: Name, seen: Supply) -> Watch {
  database.watch(state => state.supply(meter) != seen) catch e {
    Log.line("can't watch a meter: {e}")
    fail EndReason.aborted
  }
}

// Returns none if there's news, or `minute` is over, before a whole line has arrived.
fn read_line_during(edit connection: Connection, minute: Minute, news: Watch) -> List<u8>? {
  connection.flush()
  connection.mark_idle()
  timeout = calendar.time_left_in(minute, Clock.now())
  if connection.wait_for_more_input_or(news.key, timeout, () => news.is_due()) is not :input {
    return none
  }

  // Waiting for the rest of a line here would hold up the feed.
  if connection.buffered().has('\n') { return connection.read_line(protocol.max_line_size) }
  if connection.buffered_size() > protocol.max_line_size { fail EndReason.too_long }
  none
}
