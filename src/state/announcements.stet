// Plain announcements, and what every change to the stages has in common: its range, its quota and
// its entry in the history.
part of state

// These quotas bound the work of finding one meter's outages.
const max_notice = 90 * minutes_per_day
const max_periods = 2_000

const history_key = "stages"

pub fn State.history(self) -> History { @histories.get(history_key) else History.new(@stages) }

// Whether each minute has the stage of the newest announcement that covers it and still stands.
pub spec fn State.follows_history(self) -> Bool { @history().leads_to(@stages) }

// That's so of a new store, and of one from before there were statements. State.rules keeps it so.
pub proof fn follows_history_at_first(state: State) {
  require state.histories.row(history_key) is none
  claim state.follows_history()
}

// Whether it has just the statements among the last 100 announcements, once that entry is added.
spec fn State.remembers(self, earlier: History, entry: Entry) -> Bool {
  latest = last_hundred(earlier.entries + [entry])
  if any it in latest { it.name() is not none } {
    @history().entries == latest
  } else {
    @history().entries.is_empty()
  }
}

spec fn is_timely(span: Span, now: Minute) -> Bool {
  is_recent(span.start, now) and span.end <= now + 90 * 24 * 60
}

pub fn State.announce(edit self, span: Span, stage: Stage, now: Minute) {
  // Just the named minutes change, apart from those over a week old, which are forgotten.
  claim if succeeds {
    every minute: Int {
      every level: ActiveStage {
        reached = reaches(old @stages.periods, minute, level)
        reaches(@stages.periods, minute, level)
          == (is_recent(minute, now) and if span.covers(minute) { stage >= level } else { reached })
      }
    }
  }

  claim @has_tables_of(old self)

  // It's refused only if it's out of range, or would leave too many periods. It can't while there's
  // room for two more, which is what splitting one in the middle takes.
  claim succeeds == (is_timely(span, now) and @stages.periods.size <= 2_000)
  claim if is_timely(span, now) and (old @stages).periods.size + 2 <= 2_000 { succeeds }

  claim if succeeds {
    @remembers((old self).history(), Entry {
      kind: :plain,
      time: now,
      periods: [Period { span, stage }],
    })
  }

  claim if succeeds and (old self).follows_history() { @follows_history() }

  @accept(@history(), Entry { kind: :plain, time: now, periods: [Period { span, stage }] })
}

// Applies the entry, and adds it to the history. Only what's left at the end has to fit the quota.
fn State.accept(edit self, take history: History, entry: Entry) {
  claim if succeeds {
    every minute: Int {
      every level: ActiveStage {
        reaches(@stages.periods, minute, level)
          == reaches_with(entry.stage_at(minute), old @stages, minute, level)
      }
    }
  }

  claim @has_tables_of(old self)
  claim @stages.periods.size <= (old @stages).periods.size + 2 * entry.periods.size
  claim succeeds
    == (@stages.periods.size <= 2_000
      and every period in entry.periods { is_timely(period.span, entry.time) })

  claim if succeeds { @remembers(old history, entry) }

  spec has_new_name = entry.name() is none
    or every other in (old history).entries { other.name() != entry.name() }
  claim if succeeds and (old history).leads_to(old @stages) and has_new_name { @follows_history() }

  if not entry.periods.all(period => is_in_range(period.span, entry.time)) { fail Rejection.range }
  entry.apply_to(edit @stages)
  if @stages.periods.size > max_periods { fail Rejection.full }

  history.add(entry)
  if history.has_statements() {
    @histories.put(history_key, history)
  } else {
    @histories.remove(history_key)
  }
}

fn is_in_range(span: Span, now: Minute) -> Bool {
  now - past_kept <= span.start and span.end <= now + max_notice
}
