// The latest changes to the stages, which are kept so that a statement isn't applied twice, and
// can be withdrawn. A withdrawal works the stages out again from these.
import server/store
import ./calendar { Minute }
import ./names { Name }
import ./rejection { Rejection }
import ./retention { distant_past, is_recent }
import ./stages { ActiveStage, Period, reaches, Stage, Stages }

const max_announcements = 100

pub type Kind =
  | plain            // an ANNOUNCE
  | standing(Name)   // a statement
  | withdrawn(Name)  // a statement that has been taken back
  | forgetting       // Old stages were forgotten, to make room for a WITHDRAW. It has no periods.

// Every WITHDRAW once added such an entry, and saved data still has that name for it.
pub Kind is store.Row { forgetting as "withdrawal" }

// One accepted change to the stages. Its periods are as they were sent.
pub data Entry { kind: Kind, time: Minute, periods: List<Period> }

// Returns none unless it's a statement.
pub fn Entry.name(self) -> Name? {
  match @kind {
    :standing(name) | :withdrawn(name) => name
    :plain | :forgetting => none
  }
}

fn Entry.is_announcement(self) -> Bool { @kind is not :forgetting }

// The stage that the entry gives a minute, or none if it leaves that alone.
pub spec fn Entry.stage_at(self, minute: Int) -> Stage? {
  if @kind is :withdrawn(_) { return none }
  if last_stage(@periods, minute) is some(stage) { return stage }
  if is_recent(minute, @time) { none } else { 0 }
}

// The stage of the last period that covers the minute.
pub spec fn last_stage(periods: [Period], minute: Int) -> Stage? {
  claim (result is none) == every period in periods { not period.span.covers(minute) }

  last = periods.last() else return none
  if last.span.covers(minute) {
    last.stage
  } else {
    last_stage(periods[..periods.size - 1], minute)
  }
}

// The stage from the newest entry that gives the minute one.
pub spec fn newest_stage(entries: [Entry], minute: Int) -> Stage? {
  newest = entries.last() else return none
  newest.stage_at(minute) else newest_stage(entries[..entries.size - 1], minute)
}

// Whether a minute is at `level` or higher, if it's given that stage, or else left as in `stages`.
pub spec fn reaches_with(stage: Stage?, stages: Stages, minute: Int, level: Int) -> Bool {
  if stage is some(given) { given >= level } else { reaches(stages.periods, minute, level) }
}

// Forgets the stages that were over a week old, and announces the periods from left to right.
pub fn Entry.apply_to(self, edit stages: Stages) {
  claim every minute: Int {
    every level: ActiveStage {
      reaches(stages.periods, minute, level)
        == reaches_with(@stage_at(minute), old stages, minute, level)
    }
  }

  claim stages.periods.size <= (old stages).periods.size + 2 * @periods.size

  if @kind is :withdrawn(_) { return }
  if distant_past(@time) is some(past) { stages.announce(past, 0) }
  spec recent = stages
  for at, period in @periods {
    invariant every minute: Int {
      every level: ActiveStage {
        reaches(stages.periods, minute, level)
          == reaches_with(last_stage(@periods[..at], minute), recent, minute, level)
      }
    }

    stages.announce(period.span, period.stage)
  }
}

pub type History {
  base: Stages,                            // what all the changes before these entries came to
  pub readonly entries: List<Entry> = [],  // oldest first
}

pub History is store.Row

pub fn History.new(base: Stages) -> History { History { base } }

// Whether the minute is at `level` or higher, by the newest entry that covers it and stands.
pub spec fn History.reaches(self, minute: Int, level: Int) -> Bool {
  reaches_with(newest_stage(@entries, minute), @base, minute, level)
}

// The same, had that statement never been sent.
pub spec fn History.reaches_without(self, name: Name, minute: Int, level: Int) -> Bool {
  others = @entries.filter(entry => entry.name() != name)
  reaches_with(newest_stage(others, minute), @base, minute, level)
}

// How many periods would be in force, were that statement withdrawn and nothing more forgotten.
pub spec fn History.periods_without(self, name: Name) -> Int {
  var rest = copy self
  _ = rest.withdraw(name) catch _ { false }
  rest.replay().periods.size
}

// Whether the history accounts for those stages, and has no two statements of one name.
pub spec fn History.leads_to(self, stages: Stages) -> Bool {
  @has_distinct_names() and every minute: Int {
    every level: ActiveStage {
      reaches(stages.periods, minute, level) == @reaches(minute, level)
    }
  }
}

spec fn History.has_distinct_names(self) -> Bool {
  every j in 0..@entries.size {
    every i in 0..j {
      @entries[i].name() is none or @entries[i].name() != @entries[j].name()
    }
  }
}

pub fn History.statement(self, name: Name) -> Entry? {
  @entries.first_where(entry => entry.name() == name)
}

pub fn History.has_statements(self) -> Bool { @entries.any(entry => entry.name() is not none) }

// The stages that are in force after the last entry.
pub fn History.replay(self) -> Stages {
  claim every minute: Int {
    every level: ActiveStage {
      reaches(result.periods, minute, level) == @reaches(minute, level)
    }
  }

  var stages = copy @base
  for at, entry in @entries {
    invariant every minute: Int {
      every level: ActiveStage {
        reaches(stages.periods, minute, level)
          == reaches_with(newest_stage(@entries[..at], minute), @base, minute, level)
      }
    }

    entry.apply_to(edit stages)
  }

  stages
}

pub fn History.add(edit self, take entry: Entry) {
  // The entry governs the minutes that it covers, and dropping old ones changes no stage.
  claim every minute: Int {
    every level: ActiveStage {
      @reaches(minute, level) == match (old entry).stage_at(minute) {
        some(stage) => stage >= level
        none => (old self).reaches(minute, level)
      }
    }
  }

  claim @entries == last_hundred(old @entries + [old entry])

  @entries.push(entry)
  spec whole = self
  while @entries.count(it => it.is_announcement()) > max_announcements {
    invariant last_hundred(@entries) == last_hundred(whole.entries)

    prove every minute: Int {
      newest_stage(@entries, minute)
        == (newest_stage(@entries[1..], minute) else @entries[0].stage_at(minute))
    } by {
      oldest_comes_last(@entries, minute)
    }

    oldest = @entries.remove(0)
    oldest.apply_to(edit @base)
  }
}

// The longest run of entries, up to the newest, that has no more than 100 announcements.
pub spec fn last_hundred(entries: [Entry]) -> [Entry] {
  claim result.size <= entries.size and result == entries[entries.size - result.size..]

  if entries.count(it => it.kind is not :forgetting) <= 100 { return entries }
  last_hundred(entries[1..])
}

proof fn oldest_comes_last(entries: [Entry], minute: Int) {
  require entries.size > 0
  claim newest_stage(entries, minute)
    == (newest_stage(entries[1..], minute) else entries[0].stage_at(minute))

  if entries.size > 1 { oldest_comes_last(entries[..entries.size - 1], minute) }
}

// Returns false if the statement has been withdrawn already.
pub fn History.withdraw(edit self, name: Name) -> Bool {
  claim succeeds == ((old self).statement(name) is not none)
  claim if succeeds {
    result == ((old self).statement(name)?.kind == :standing(name))
  }

  // Just that statement is marked, and then it's as if it had never been sent.
  claim if succeeds and (old self).has_distinct_names() {
    @entries.size == (old @entries).size and every at, entry in old @entries {
      @entries[at]
        == if entry.name() == name { Entry { ..entry, kind: :withdrawn(name) } } else { entry }
    }
  }

  claim every minute: Int {
    if succeeds and result and (old self).has_distinct_names() {
      every level: ActiveStage {
        @reaches(minute, level) == (old self).reaches_without(name, minute, level)
      }
    }
  } by {
    withdrawn_is_unsent(old @entries, @entries, name, minute)
  }

  // A minute that the statement left alone keeps its stage.
  claim every minute: Int {
    if (old self).has_distinct_names()
        and (old self).statement(name) is some(sent)
        and sent.stage_at(minute) is none {
      every level: ActiveStage { @reaches(minute, level) == (old self).reaches(minute, level) }
    }
  }

  // One that it didn't cover loses none, though it may get back one that the statement forgot.
  claim every minute: Int {
    every level: ActiveStage {
      if (old self).has_distinct_names()
          and (old self).statement(name) is some(sent)
          and last_stage(sent.periods, minute) is none
          and (old self).reaches(minute, level) {
        @reaches(minute, level)
      }
    }
  } by {
    only_zeros_go(old @entries, @entries, minute)
  }

  at = @entries.find_where(entry => entry.name() == name) else fail Rejection.statement
  if @entries[at].kind is :withdrawn(_) { return false }
  @entries[at].kind = :withdrawn(name)
  true
}

proof fn withdrawn_is_unsent(before: [Entry], after: [Entry], name: Name, minute: Int) {
  require after.size == before.size
  require every at, entry in before {
    after[at].stage_at(minute) == if entry.name() == name { none } else { entry.stage_at(minute) }
  }

  claim newest_stage(after, minute)
    == newest_stage(before.filter(entry => entry.name() != name), minute)

  if before.size > 0 {
    withdrawn_is_unsent(before[..before.size - 1], after[..after.size - 1], name, minute)
  }
}

proof fn only_zeros_go(before: [Entry], after: [Entry], minute: Int) {
  require after.size == before.size
  claim if (every at, entry in before {
    after[at].stage_at(minute) == entry.stage_at(minute) or entry.stage_at(minute) == 0
  }) {
    newest_stage(after, minute) == newest_stage(before, minute) or newest_stage(before, minute) == 0
  }

  if before.size > 0 {
    only_zeros_go(before[..before.size - 1], after[..after.size - 1], minute)
  }
}
