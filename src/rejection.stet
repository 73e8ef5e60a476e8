// Why a request was refused. The client gets "ERR" and the case's name.
pub type Rejection =
  | unknown    // There's no such command or role.
  | token      // The token isn't one of that role's.
  | later      // This address has tried too many wrong tokens.
  | denied     // The connection isn't signed in with the role that the command needs.
  | args       // The words after the command don't have its form.
  | time       // A time is malformed, or a period doesn't end after it starts.
  | stage      // A stage is malformed or out of range.
  | lead       // A lead time is malformed or out of range.
  | margin     // A margin is malformed or out of range.
  | name       // A name is malformed.
  | slot       // A slot of a rotation table is malformed.
  | area       // No table has been loaded for that area.
  | meter      // There's no such meter.
  | statement  // No statement with that name is remembered.
  | taken      // A remembered statement has that name, and has other periods or has been withdrawn.
  | range      // An announcement starts too long ago or ends too far ahead.
  | full       // It would go over a quota.
  | down       // The change couldn't be saved or previewed, and had no effect.
  | unsure     // The change may or may not have been saved.
