// The requests that change saved data. `run` is the only way to make a change.
import server/rules
import server/saved_state
import server/store
import ./access { Role, Staff }
import ./calendar { Minute }
import ./history { last_stage }
import ./names { Name }
import ./preview { Impact }
import ./retention { is_recent }
import ./rotation { Rotation }
import ./spans { Span }
import ./stages { ActiveStage, Period, reaches, Stage }
import ./state { database, same_stage_same_cuts, State, Subject }

pub type Command =
  | announce(Span, Stage)
  | publish(statement: Name, periods: List<Period>)
  | withdraw(statement: Name)
  | load_table(area: Name, rotation: Rotation)
  | place_meter(meter: Name, area: Name)
  | retire_meter(meter: Name)
  | set_exempt(subject: Subject, span: Span, is_exempt: Bool)

fn Command.role(self) -> Role {
  match self {
    :announce(_, _) | :publish(_, _) | :withdraw(_) => :operator
    :load_table(_, _) | :place_meter(_, _) | :retire_meter(_) | :set_exempt(_, _, _) => :supplier
  }
}

spec fn Command.sets_stages(self) -> Bool {
  self is :announce(_, _) | :publish(_, _) | :withdraw(_)
}

// Whether the command names that minute of a meter in that area.
spec fn Command.is_about(self, meter: Name, area: Name?, minute: Minute) -> Bool {
  match self {
    :announce(span, _) => span.covers(minute)
    :publish(_, periods) => any period in periods { period.span.covers(minute) }
    :withdraw(_) => true  // That depends on the statement, so `apply` has a claim just for it.
    :load_table(name, _) => area == name
    :place_meter(name, _) | :retire_meter(name) => meter == name
    :set_exempt(:area(name), span, _) => area == name and span.covers(minute)
    :set_exempt(:meter(name), span, _) => meter == name and span.covers(minute)
  }
}

// Whether the command asks for that area or meter to stop being exempt at that minute.
spec fn Command.ends_exemption(self, subject: Subject, minute: Minute) -> Bool {
  match self {
    :set_exempt(named, span, false) => subject == named and span.covers(minute)
    :retire_meter(name) => subject == :meter(name)
    else => false
  }
}

// Returns once the change is on disk.
pub fn run(caller: Staff?, command: Command) {
  // Only an operator's announcement, and only a supplier's other commands, reach the store.
  spec is_allowed = caller is some(staff) and (staff.role is :operator) == command.sets_stages()
  claim if not is_allowed { saved_state.Database.change never called }

  // An allowed command does reach it, as it was given, and this returns only if it was saved.
  claim if is_allowed { saved_state.Database.change called }
  claim before apply(_, applied, _) { applied == command }
  claim if succeeds { saved_state.Database.change returned _ }

  // It's one change, which the store saves whole or not at all.
  claim saved_state.Database.change.calls.size <= 1

  name = access.require_role(caller, command.role())
  database.change(rules.no_caller(), (state, tx) => {
    is_new = apply(edit state, command, calendar.minute_of(tx.now))
    if is_new and command.log_line(name) is some(line) { tx.log_after_commit(line) }
  })
}

// Tries the command on a copy of the saved data, so it fails just as the command would.
pub fn preview(caller: Staff?, command: Command) -> List<Impact> {
  claim if succeeds { caller is some(staff) and staff.role is :operator }
  claim never uses saved_state.Store except [saved_state.Database.state]

  _ = access.require_role(caller, :operator)
  now = calendar.now()

  // There may be many areas, and this lets other connections be served meanwhile.
  store.read_state(database.state(), state => impacts(state, command, now))
}

fn impacts(state: State, command: Command, now: Minute) -> List<Impact> {
  var draft = copy state

  // allow(lost-edit): a preview isn't saved.
  _ = apply(edit draft, command, now)
  state.impacts_of(draft.stages, now)
}

fn Command.log_line(self, sender: Str) -> LogLine? {
  match self {
    :announce(span, stage) => "{sender} announced stage {stage} for {span}"
    :publish(statement, periods) => {
      // The log cuts a long text short, so each period is added by itself.
      var line: LogLine = "{sender} announced statement {statement}"
      for period in periods { line.add(", stage {period.stage} for {period.span}") }
      line
    }
    :withdraw(statement) => "{sender} withdrew statement {statement}"
    :load_table(_, _) | :place_meter(_, _) | :retire_meter(_) | :set_exempt(_, _, _) => none
  }
}

// Returns false for a retry, which changes nothing.
pub fn apply(edit state: State, command: Command, now: Minute) -> Bool {
  // An operator's command changes only the stages, and a supplier's never does.
  claim if command.sets_stages() {
    state.has_tables_of(old state)
  } else {
    state.stages == old state.stages and identical(state.history(), (old state).history())
  }

  claim if succeeds and (old state).follows_history() { state.follows_history() }

  // A retry changes nothing.
  claim if succeeds and not result { identical(state, old state) }

  // Nobody gains or loses a cut by a command that's about other meters or other minutes.
  claim if succeeds {
    every meter: Name {
      every minute: Minute {
        if is_recent(minute, now)
            and not command.is_about(meter, (old state).area_of(meter), minute) {
          state.is_cut(meter, minute) == (old state).is_cut(meter, minute)
        }
      }
    }
  } by {
    same_stage_same_cuts(old state, state)
  }

  // Nor by a withdrawal, at a minute that the statement left alone.
  claim if succeeds and command is :withdraw(name) and (old state).follows_history() {
    every meter: Name {
      every minute: Minute {
        if is_recent(minute, now)
            and (old state).history().statement(name) is some(sent)
            and sent.stage_at(minute) is none {
          state.is_cut(meter, minute) == (old state).is_cut(meter, minute)
        }
      }
    }
  }

  // Whatever the clock says, a withdrawal below the quota takes no stage from a minute that its
  // statement didn't cover.
  claim if succeeds
      and command is :withdraw(name)
      and (old state).follows_history()
      and (old state).history().statement(name) is some(sent)
      and (old state).history().periods_without(name) <= 2_000 {
    every minute: Int {
      every level: ActiveStage {
        if last_stage(sent.periods, minute) is none
            and reaches((old state).stages.periods, minute, level) {
          reaches(state.stages.periods, minute, level)
        }
      }
    }
  }

  // Whatever the clock says, nobody below their quota loses an exempt minute unless the command
  // ends that exemption.
  claim if succeeds {
    every subject: Subject {
      every minute: Minute {
        if (old state).exemptions_of(subject) is some(held)
            and held.list.size < 1_000
            and spans.covers(held.list, minute) {
          state.is_exempt(subject, minute) or command.ends_exemption(subject, minute)
        }
      }
    }
  }

  // A meter keeps its serial until it's retired, and a new one gets a serial that none has had.
  claim state.last_serial() >= (old state).last_serial()
  claim if succeeds {
    every meter: Name {
      if command == :retire_meter(meter) {
        state.serial_of(meter) is none
      } else if (old state).serial_of(meter) is some(serial) {
        state.serial_of(meter) == serial
      } else if state.serial_of(meter) is some(serial) {
        (old state).last_serial() < serial <= state.last_serial()
      }
    }
  }

  // No cut is left where stage 0 has just been announced, or an exemption granted.
  claim if succeeds and command is :announce(_, 0) | :set_exempt(_, _, true) {
    every meter: Name {
      every minute: Minute {
        if is_recent(minute, now) and command.is_about(meter, state.area_of(meter), minute) {
          not state.is_cut(meter, minute)
        }
      }
    }
  }

  match command {
    :announce(span, stage) => state.announce(span, stage, now)
    :publish(statement, periods) => return state.publish(statement, periods, now)
    :withdraw(statement) => return state.withdraw(statement, now)
    :load_table(area, rotation) => state.load_table(area, rotation)
    :place_meter(meter, area) => state.place_meter(meter, area)
    :retire_meter(meter) => state.retire_meter(meter)
    :set_exempt(subject, span, is_exempt) => state.set_exempt(subject, span, is_exempt, now)
  }

  true
}
