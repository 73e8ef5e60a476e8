// The requests that change saved data. `run` is the only way to make a change.
import server/rules
import ./access { Role, Staff }
import ./calendar { Minute }
import ./spans { Span }
import ./stages { Stage }
import ./state { database, State }

pub type Command = | announce(Span, Stage)

fn Command.role(self) -> Role {
  match self {
    :announce(_, _) => :operator
  }
}

// Returns once the change is on disk.
pub fn run(caller: Staff?, command: Command) {
  name = access.require_role(caller, command.role())
  database.change(rules.no_caller(), (state, tx) => {
    apply(edit state, command, calendar.minute_of(tx.now))
    if command is :announce(span, stage) {
      tx.log_after_commit("{name} announced stage {stage} for {span}")
    }
  })
}

pub fn apply(edit state: State, command: Command, now: Minute) {
  match command {
    :announce(span, stage) => state.announce(span, stage, now)
  }
}
