// The latest announcements, which are kept so that a statement isn't applied twice.
import server/store
import ./calendar { Minute }
import ./names { Name }
import ./stages { Period }

const max_announcements = 100

pub type Kind =
  | plain           // an ANNOUNCE
  | standing(Name)  // a statement

// One accepted change to the stages. Its periods are as they were sent.
pub data Entry { kind: Kind, time: Minute, periods: List<Period> }

// Returns none unless it's a statement.
pub fn Entry.name(self) -> Name? {
  match @kind {
    :standing(name) => name
    :plain => none
  }
}

// The entries are oldest first.
pub type History { pub readonly entries: List<Entry> = [] }

pub History is store.Row

pub fn History.new() -> History { History {} }

pub fn History.statement(self, name: Name) -> Entry? {
  @entries.first_where(entry => entry.name() == name)
}

pub fn History.has_statements(self) -> Bool { @entries.any(entry => entry.name() is not none) }

pub fn History.add(edit self, take entry: Entry) {
  @entries.push(entry)
  if @entries.size > max_announcements { @entries.remove(0) }
}
