// Tells a call that has run out of time, or been canceled, from one whose disk has failed.

import grants
import io
import ./turns { Turn }

// Whether the task's time limit has passed, or it has been canceled. To ask `tasks`, the package
// would need a grant from every program that uses it.
fn is_out_of_time(turn: Turn) -> Bool {
  _ = turn.read_note() catch e { return e.reason is :canceled }
  false
}

// A sync or a save whose wait is cut short may fail with `:other`, just as it does on a bad disk.
pub fn explain(turn: Turn, take failure: io.Error) -> io.Error {
  if failure.reason is :other and is_out_of_time(turn) { failure.reason = :busy }
  failure
}

pub fn sync(turn: Turn, file: grants.File) {
  file.sync() catch e { fail explain(turn, e) }
}
