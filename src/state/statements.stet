// Statements, which are announcements with a name, so that they can be retried and withdrawn.
part of state

// Returns false for a retry, which changes nothing.
pub fn State.publish(edit self, name: Name, periods: [Period], now: Minute) -> Bool {
  // A remembered name changes nothing, and is accepted just for the same periods, while they stand.
  spec known = (old self).history().statement(name)
  claim if known is some(sent) {
    identical(self, old self)
      and succeeds == (sent.kind == :standing(name) and sent.periods == periods)
  }

  claim if succeeds { result == (known is none) }

  // Otherwise each minute gets the stage of the last period that covers it. The rest stay as they
  // were, apart from those over a week old.
  claim if succeeds and known is none {
    every minute: Int {
      every level: ActiveStage {
        reaches(@stages.periods, minute, level)
          == (is_recent(minute, now)
            and reaches_with(last_stage(periods, minute), old @stages, minute, level))
      }
    }
  }

  claim @has_tables_of(old self)

  // It's refused only if a period is out of range, or it would leave too many in the end.
  spec are_timely = every period in periods { is_timely(period.span, now) }
  claim if known is none { succeeds == (are_timely and @stages.periods.size <= 2_000) }
  claim if known is none and are_timely and (old @stages).periods.size + 2 * periods.size <= 2_000 {
    succeeds
  }

  claim if succeeds and known is none {
    @remembers((old self).history(), Entry { kind: :standing(name), time: now, periods })
  }

  claim if succeeds and (old self).follows_history() { @follows_history() }

  history = @history()
  if history.statement(name) is some(earlier) {
    if earlier.kind is :withdrawn(_) or earlier.periods != periods { fail Rejection.taken }
    return false
  }

  @accept(history, Entry { kind: :standing(name), time: now, periods })
  true
}

// Returns false if the statement has been withdrawn already, and then changes nothing.
pub fn State.withdraw(edit self, name: Name, now: Minute) -> Bool {
  // Unless the statement stands, nothing changes. If it does, only the quota can refuse this.
  spec known = (old self).history().statement(name)
  spec stands = known?.kind == :standing(name)
  claim if stands {
    succeeds == (@stages.periods.size <= 2_000)
  } else {
    identical(self, old self) and succeeds == (known is not none)
  }

  claim if succeeds { result == stands }
  claim if stands and (old self).history().periods_without(name) <= 2_000 { succeeds }

  // The stages are what they would be had it never been sent, unless that would leave too many
  // periods. Then those over a week old are forgotten.
  claim if succeeds and stands and (old self).follows_history() {
    every minute: Int {
      every level: ActiveStage {
        is_kept = (old self).history().periods_without(name) <= 2_000 or is_recent(minute, now)
        reaches(@stages.periods, minute, level)
          == (is_kept and (old self).history().reaches_without(name, minute, level))
      }
    }
  }

  claim @has_tables_of(old self)
  claim if succeeds and (old self).follows_history() { @follows_history() }

  var history = @history()
  if not history.withdraw(name) { return false }
  @stages = history.replay()

  // The clock may be wrong, so it decides what to forget only when there's no other way to make
  // room.
  if @stages.periods.size <= max_periods {
    @histories.put(history_key, history)
  } else {
    @accept(history, Entry { kind: :forgetting, time: now, periods: [] })
  }

  true
}
