// Why a request was refused. The client gets "ERR" and the case's name.
pub type Rejection =
  | unknown  // There's no such command.
  | args     // It has the wrong number of arguments.
  | time     // A time is malformed, or a period doesn't end after it starts.
  | stage    // A stage is malformed or out of range.
  | range    // An announcement starts too long ago or ends too far ahead.
  | full     // It would go over a quota.
