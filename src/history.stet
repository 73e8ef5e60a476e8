// The latest changes to the stages, which are kept so that a statement isn't applied twice, and
// can be withdrawn. A withdrawal works the stages out again from these.
import server/store
import ./calendar { Minute, minutes_per_day }
import ./names { Name }
import ./rejection { Rejection }
import ./spans { Span }
import ./stages { Period, Stages }

pub const past_kept = 7 * minutes_per_day
const max_announcements = 100

pub type Kind =
  | plain            // an ANNOUNCE
  | standing(Name)   // a statement
  | withdrawn(Name)  // a statement that has been taken back
  | withdrawal       // has no periods, and is kept for the old stages that it forgot

// One accepted change to the stages. Its periods are as they were sent.
pub data Entry { kind: Kind, time: Minute, periods: List<Period> }

// Claims have README.md's numbers in them, and not the constants that they're meant to check.
pub spec fn is_recent(minute: Int, now: Minute) -> Bool { minute >= now - 7 * 24 * 60 }

// The minutes that can be forgotten. More recent ones say when an outage that's under way began.
pub fn distant_past(now: Minute) -> Span? {
  if now > past_kept { Span { start: 0, end: now - past_kept } } else { none }
}

// Returns none unless it's a statement.
pub fn Entry.name(self) -> Name? {
  match @kind {
    :standing(name) | :withdrawn(name) => name
    :plain | :withdrawal => none
  }
}

fn Entry.is_announcement(self) -> Bool { @kind is not :withdrawal }

// Forgets the stages that were over a week old, and announces the periods from left to right.
pub fn Entry.apply_to(self, edit stages: Stages) {
  if @kind is :withdrawn(_) { return }
  if distant_past(@time) is some(past) { stages.announce(past, 0) }
  for period in @periods { stages.announce(period.span, period.stage) }
}

pub type History {
  base: Stages,                            // what all the changes before these entries came to
  pub readonly entries: List<Entry> = [],  // oldest first
}

pub History is store.Row

pub fn History.new(base: Stages) -> History { History { base } }

pub fn History.statement(self, name: Name) -> Entry? {
  @entries.first_where(entry => entry.name() == name)
}

pub fn History.has_statements(self) -> Bool { @entries.any(entry => entry.name() is not none) }

// The stages that are in force after the last entry.
pub fn History.replay(self) -> Stages {
  var stages = copy @base
  for entry in @entries { entry.apply_to(edit stages) }
  stages
}

pub fn History.add(edit self, take entry: Entry) {
  @entries.push(entry)
  while @entries.count(it => it.is_announcement()) > max_announcements {
    oldest = @entries.remove(0)
    oldest.apply_to(edit @base)
  }
}

// Returns false if the statement has been withdrawn already.
pub fn History.withdraw(edit self, name: Name) -> Bool {
  at = @entries.find_where(entry => entry.name() == name) else fail Rejection.statement
  if @entries[at].kind is :withdrawn(_) { return false }
  @entries[at].kind = :withdrawn(name)
  true
}
