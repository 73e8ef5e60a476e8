// The stored data, and the changes that can be made to it. A change runs on a draft, which is
// discarded if the change fails.
import server/saved_state
import server/store
import ./calendar { Minute, minutes_per_day }
import ./rejection { Rejection }
import ./spans { Span }
import ./stages { Stage, Stages }

// These quotas bound the work of finding one meter's outages.
const history_kept = 7 * minutes_per_day
const max_notice = 90 * minutes_per_day
const max_periods = 2_000

pub type State { pub readonly stages: Stages = Stages.new() }

pub State is store.Tables

pub State is saved_state.Stored {
  // The rules are claims on the stored types, so there are none to add here.
  fn rules(_before: State, _after: State, edit _tx: saved_state.Tx) {}
}

pub const database = saved_state.Database<State>.new()

pub fn State.announce(edit self, span: Span, stage: Stage, now: Minute) {
  if span.start < now - history_kept or span.end > now + max_notice { fail Rejection.range }
  if distant_past(now) is some(past) { @stages.announce(past, 0) }
  @stages.announce(span, stage)
  if @stages.periods.size > max_periods { fail Rejection.full }
}

// The minutes that can be forgotten. More recent ones say when an outage that's under way began.
fn distant_past(now: Minute) -> Span? {
  if now > history_kept { Span { start: 0, end: now - history_kept } } else { none }
}
