// Why a request was rejected. The client gets "ERR", the reason's name and then the detail.

pub type Reason =
  | unknown     // There's no such command.
  | bad         // An argument is missing, malformed or out of range.
  | exists      // That name is in use.
  | missing     // There's nothing with that name or number.
  | outside     // The flaw or cut doesn't lie within its leaf.
  | in_use      // The log still has leaves, or the wall has been cut.
  | session     // The command needs an open draft and there's none, or the other way around.
  | sequence    // The leaves are too few or too many, out of order, or too far apart.
  | flawed      // The cut would touch a flaw.
  | chosen      // Another wall of this draft has the leaf.
  | promised    // The leaf is promised to a cabin.
  | incomplete  // The cabin has no walls, or one has no leaves chosen or isn't cut.
  | stale       // The cabin has changed or gone since AMEND, or the wall has other leaves.
  | slow        // The search didn't finish in time.
  | full        // One of the server's limits has been reached.

pub data Rejection { reason: Reason, detail: Text }

pub fn Rejection.new(reason: Reason, detail: Str) -> Rejection { Rejection { reason, detail } }
