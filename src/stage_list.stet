// The reply to STAGES. It's the one reply that can outgrow a connection's share of memory, so it's
// written as the client reads it.
import server/listener { Connection }
import server/saved_state
import ./calendar
import ./outbox { Outbox }
import ./protocol
import ./spans { Span }
import ./stages { Period }
import ./state { database, State }

pub fn send(edit connection: Connection, edit outbox: Outbox) {
  // The count is that of the coming periods, and they're all written, in order, with no others.
  claim before protocol.format_count(count) {
    last coming_periods returned coming and count == coming.size
  }

  claim before protocol.format_period(period) {
    last coming_periods returned coming and coming.get(protocol.format_period.calls.size) == period
  }

  claim if succeeds {
    last coming_periods returned coming and protocol.format_period.calls.size == coming.size
  }

  periods = coming_periods().map(pack)
  var piece = Outbox.begin_piece(protocol.format_count(periods.size))
  for period in periods {
    outbox.add_line(edit connection, edit piece, protocol.format_period(unpack(period)))
  }

  outbox.send(edit connection, piece)
}

fn coming_periods() -> List<Period> {
  // They're just the saved periods that haven't ended.
  claim last saved_state.Database<State>.state returned saved
    and last calendar.now returned time
    and every period: Period {
      result.has(period) == (saved.stages.periods.has(period) and period.span.end > time)
    }

  now = calendar.now()
  database.state().stages.periods.filter(period => period.span.end > now)
}

// A period in half the memory, for a list that has to wait for a client to read it.
type PackedPeriod { start: u32, end: u32, stage: u8 }

fn pack(period: Period) -> PackedPeriod {
  claim unpack(result) == period

  PackedPeriod { start: u32(period.span.start), end: u32(period.span.end), stage: u8(period.stage) }
}

fn unpack(packed: PackedPeriod) -> Period {
  Period { span: Span { start: Int(packed.start), end: Int(packed.end) }, stage: Int(packed.stage) }
}
