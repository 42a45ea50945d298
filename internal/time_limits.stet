// Tells a call that has run out of time, or been canceled, from one whose disk has failed.

import grants
import io
import ./turns { Turn }

// Fails as `:canceled` if the task's time limit has passed, or it has been canceled. To ask
// `tasks`, the package would need a grant from every program that uses it. But any read of a file
// by its name fails in that way, even a read of no bytes, and the lock file is always there to
// read.
pub fn check(turn: Turn) uses files.read {
  _ = turn.folder.readable.read_bytes_at(turns.lock_name, 0, 0)
}

// Whether `check` has passed, or a read of the note has, which shows as much.
pub spec fn has_checked_time() -> Bool {
  grants.Readable.read_bytes_at(name: turns.lock_name) returned _
}

fn is_out_of_time(turn: Turn) -> Bool {
  check(turn) catch e { return e.reason is :canceled }
  false
}

// A sync or a save whose wait is cut short may fail with `:other`, just as it does on a bad disk.
pub fn explain(turn: Turn, take failure: io.Error) -> io.Error {
  if failure.reason is :other and is_out_of_time(turn) { failure.reason = :busy }
  failure
}

pub fn sync(turn: Turn, file: grants.File) {
  file.sync() catch e { fail explain(turn, e) }
}
