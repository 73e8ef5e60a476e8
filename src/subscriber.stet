// Serves a connection that has subscribed. It has no queue of messages: whenever it can send, it
// compares what it has sent with the saved state, so a slow subscriber skips ahead.
import server/listener { Connection, EndReason }
import server/saved_state { Watch }
import ./calendar { Minute }
import ./feed { Feed, Lead }
import ./lines { LineReader }
import ./names { Name }
import ./passed
import ./protocol
import ./spans { covers, Margin, Spans }
import ./state { database, State }
import ./supply { Supply }
import ./turns

// Whether, from now on, the list shows the power as off in every cut and within the margin of one.
spec fn is_safe(listed: Spans, cuts: Spans, margin: Margin, now: Minute) -> Bool {
  every minute in now..calendar.last_minute {
    every dark in minute - margin..=minute + margin {
      if covers(cuts.list, dark) { covers(listed.list, minute) }
    }
  }
}

// Returns when the connection should be closed.
pub fn follow(edit connection: Connection, meter: Name, lead: Lead, margin: Margin) {
  // ## Which outages it goes by
  // The saved cuts are read, joined to those that have passed, widened, and given to the Feed.

  // The cuts are this meter's, from the latest reading of the store.
  claim before Supply.outages(source) {
    last saved_state.Database<State>.state returned saved and saved.supply(meter) == source
  }

  // They're never those of a later meter with the same name.
  claim before Supply.outages(source) {
    Supply.outages never called
      or (last Supply.outages(earlier) returned _ and earlier.serial == source.serial)
  }

  // Each later reading is added to what has passed of the cuts that the feed went by until then.
  claim before passed.carry_over(earlier, saved, given_margin, time) {
    given_margin == margin
      and last Spans.widened(earlier, _) returned _
      and last Supply.outages returned saved
      and last calendar.now returned time
  }

  // Those cuts are widened by this feed's margin, whole: a cut that's over may still have a margin.
  claim before Spans.widened(cuts, given_margin) {
    given_margin == margin
      and if Feed.new never called {
        last Supply.outages returned cuts
      } else {
        last passed.carry_over returned cuts
          and after Supply.outages returned _ { passed.carry_over called }
      }
  }

  // The Feed is given the result, with the latest reading of the clock.
  claim before Feed.new(given_lead, outages, time) {
    given_lead == lead and last Spans.widened returned outages and last calendar.now returned time
  }

  claim before Feed.update(_, outages, time) {
    last Spans.widened returned outages and last calendar.now returned time
  }

  // No update shows the power as on too soon after a cut that the feed has been through, even one
  // that's called off.
  claim before Feed.update(_, outages, time) {
    last passed.carry_over(earlier, _, _, _) returned _ and every dark in time - margin..time {
      if covers(earlier.list, dark) {
        every minute in time..min(dark + margin + 1, calendar.last_minute) {
          covers(outages.list, minute)
        }
      }
    }
  }

  // ## What it sends

  // The first list is the Feed's, and doesn't show the power as on too close to a cut.
  claim before protocol.format_outages(listed) {
    last Feed.new returned first
      and listed == first.told
      and last calendar.now returned time
      and last Supply.outages returned cuts
      and is_safe(listed, cuts, margin, time)
  }

  // After that, all of the Feed's news is written out and sent, and no other.
  claim before protocol.format_news(written, time) { last Feed.update(_, _, time) returned written }

  claim after Feed.update returned news { protocol.format_news(news, _) called }
  claim after protocol.format_news returned text { Connection.send(_, text.bytes) called }

  // News is worked out afresh, from the store and the clock, after the last wait for the meter.
  claim before protocol.format_news(_, _) {
    (after read_line_during returned _ { Connection.flush returned _ })
      and (after Connection.flush returned _ {
        saved_state.Database<State>.state called and calendar.now called
      })
      and (after saved_state.Database<State>.state returned _ { Supply.outages called })
      and (after Supply.outages returned _ { Spans.widened called })
      and after Spans.widened returned _ { Feed.update called }
  }

  // A reminder doesn't queue behind other output, since its cut could be cancelled meanwhile.
  claim before protocol.format_news(written, _) {
    (written.reminders.is_empty() or written.changes.size() == 0)
      and after Connection.send returned _ { Connection.flush returned _ }
  }

  // ## When it waits

  // It began to watch this meter before its last reading, so no change fell between the two. It
  // owes the meter no change or reminder about that reading, and has left it with a safe list.
  claim before read_line_during(_, _, time, _) {
    last watch_supply(meter) returned _
      and (after watch_supply returned _ { saved_state.Database<State>.state called })
      and last calendar.now returned time
      and last Supply.outages returned cuts
      and last Spans.widened returned outages
      and last Feed.is_due(checked, _) returned _
      and checked.is_up_to_date(outages, time)
      and is_safe(checked.told, cuts, margin, time)
  }

  // A supply can be larger than a connection's share of memory, so none is kept during a wait.
  var watch = watch_supply(meter)
  (serial, first_cuts) = match database.state().supply(meter) {
    some(supply) => (supply.serial, supply.outages())
    none => return connection.send(protocol.format_rejection(:meter))
  }

  var known = first_cuts
  var feed = Feed.new(lead, known.widened(margin), calendar.now())
  connection.send(protocol.format_outages(feed.told))

  var reader = LineReader.new()
  loop {
    invariant last watch_supply(meter) returned _
      and after watch_supply returned _ { saved_state.Database<State>.state called }

    invariant last Supply.outages returned cuts
      and last Spans.widened(narrow, _) returned outages
      and narrow == known
      and is_safe(outages, cuts, margin, 0)
      and every time: Minute { feed.is_due(time) or feed.is_up_to_date(outages, time) }

    loop {
      minute = calendar.now()
      if watch.is_due() or feed.is_due(minute) { break }
      prove last Supply.outages returned cuts and is_safe(feed.told, cuts, margin, minute)
      line = read_line_during(edit connection, edit reader, minute, watch) else continue
      if not protocol.is_ping(line) { return connection.send(protocol.format_rejection(:unknown)) }
      connection.send("PONG\n")
      turns.wait_if_busy(connection)
    }

    // These two may wait, so they come before the outages are read.
    connection.flush()
    watch = watch_supply(meter)
    now = calendar.now()
    known = match database.state().supply(meter) {
      some(supply) if supply.serial == serial =>
        passed.carry_over(known, supply.outages(), margin, now)
      else => return connection.send("BYE retired\n")
    }

    connection.send(protocol.format_news(feed.update(known.widened(margin), now), now))
  }
}

// It's due after any change to the meter's supply, and not just once the meter is retired. The
// store notes the rows that the test reads, and a save of any of them makes the watch due, whatever
// the test would then say. So the test has to read the whole supply. Its answer only matters if the
// meter has gone already. A change to another area or meter doesn't wake this feed.
fn watch_supply(meter: Name) -> Watch {
  database.watch(state => state.supply(meter) is none) catch e {
    Log.line("can't watch a meter: {e}")
    fail EndReason.aborted
  }
}

// Returns none if the watch falls due, or `minute` is over, before a whole line has arrived.
fn read_line_during(
  edit connection: Connection,
  edit reader: LineReader,
  minute: Minute,
  watch: Watch,
) -> List<u8>? {
  // Nothing is held back during the wait. Its limit is exactly the rest of the minute, or the time
  // that's left to finish a line if that's less, so an idle feed neither oversleeps nor polls.
  claim before Connection.wait_for_input_or(_, _, limit, _) {
    Connection.flush returned _
      and last Clock.now returned moment
      and last calendar.time_left_in(minute, moment) returned left
      and if (old reader).deadline is some(deadline) {
        last Clock.monotonic returned time and limit == min(left, max(deadline - time, 0s))
      } else {
        limit == left
      }
  }

  connection.flush()
  connection.mark_idle()
  time_for_line = reader.time_left()
  timeout = min(calendar.time_left_in(minute, Clock.now()), time_for_line)
  match connection.wait_for_input_or(watch.key, timeout, () => watch.is_due()) {
    :input => reader.take_line(edit connection)
    :timed_out if timeout == time_for_line => fail EndReason.idle
    :timed_out | :condition_met => none
  }
}
