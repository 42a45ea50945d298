// Finds where the journal ends.

import grants
import ./layout { FileNumber, Position }
import ./reading { Damaged, MissingFile }
import ./repairing { cut, record, repair, scan_whole }
import ./time_limits
import ./turns { Turn }

// Returns where the journal ends, for a writer whose last turn ended at `known`. Unless there's
// something to repair, it doesn't read what that writer has seen.
pub fn catch_up(turn: Turn, known: Position) -> Position {
  claim if succeeds { (result.file, result.offset) >= (known.file, known.offset) }
  claim never uses files except [files.read, recover]

  // A commit that's out of time has to fail here. If there's a note, reading it is the check.
  state = turn.lock_state()
  if state is not :noted { time_limits.check(turn) }

  newest = match state {
    :empty => reading.newest_file(turn.folder.readable)
    :noted => noted_newest(turn, known) else reading.newest_file(turn.folder.readable)
    :marked => return recover(turn, known)
  }

  clean_end(turn, newest, known) else recover(turn, known)
}

// Like `catch_up`, but it always lists the folder, and it doesn't read what's before `sealed`
// either. That's the caller's word, so a repair only goes by `known`.
pub fn find_end(turn: Turn, known: Position, sealed: Position) -> Position {
  claim never uses files except [files.read, recover]

  if turn.lock_state() is :marked { return recover(turn, known) }
  seen = if layout.is_before(known, sealed) { sealed } else { known }
  clean_end(turn, reading.newest_file(turn.folder.readable), seen) else recover(turn, known)
}

// Returns the file that the note names, unless there's a sign of a later one. That may have been
// started by hand, or by a commit that was interrupted before its mark.
fn noted_newest(turn: Turn, known: Position) -> FileNumber? {
  file = try turn.read_note()
  if file < known.file { return none }
  if file.checked_add(1) is some(next) and turn.folder.readable.exists(layout.file_name(next)) {
    return none
  }

  file
}

// Returns where the newest file ends, if only whole entries follow `seen`.
// Otherwise it takes a scan of the whole file to say what's wrong. If the file has been replaced,
// `seen` may just be in the middle of an entry.
fn clean_end(turn: Turn, newest: FileNumber?, seen: Position) -> Position? {
  file = try newest
  if file < seen.file { return none }

  start = if file == seen.file { seen } else { Position { file, offset: 0 } }
  match try reading.reach(turn.folder.readable, start) {
    :before_it => none
    :at_it => start
    :past_it => {
      scanned = reading.scan(turn.folder.readable, start, (_, _) => {}) catch Damaged(_) {
        return none
      }

      if scanned.has_leftovers() { none } else { scanned.end }
    }
  }
}

// Settles any append that was interrupted, and returns where the journal's last entry ends. Older
// files may have been archived, but it fails if the journal ends before `known`.
pub fn recover(turn: Turn, known: Position = layout.beginning) -> Position {
  // A repair only ever cuts what follows the whole entries that a replay of the file would find.
  claim before cut(_, at) {
    last reading.scan(_, from, stop, _) returned scanned
      and from.offset == 0
      and stop is none
      and at == scanned.end
  }

  claim before cut(_, at) {
    last reading.newest_file returned some(file) and at.file == file
  }

  // A record is only made of bytes that a scan has found to be there.
  claim before record(_, removed) {
    last reading.scan returned scanned and removed.size > 0 and removed == scanned.leftovers()
  }

  claim if succeeds and not last reading.newest_file returned none {
    last reading.scan(_, _, stop, _) returned scanned
      and stop is none
      and result == scanned.end
      and (not scanned.has_leftovers() or cut(end: result) returned _)
  }

  claim never uses files except [
    files.read,
    Turn.mark,
    Turn.unmark,
    record,
    cut,
    grants.Writable.save_with,
  ]

  file = reading.newest_file(turn.folder.readable) else {
    if known == layout.beginning { return known }
    fail MissingFile { file: known.file }
  }

  if file < known.file { fail MissingFile { file: known.file } }
  scanned = scan_whole(turn, file, known)
  if scanned.has_leftovers() or turn.lock_state() is :marked {
    repair(turn, scanned, known)
  } else {
    scanned.end
  }
}

// Whether there's no interrupted turn to repair after, or that has been done.
pub spec fn is_settled() -> Bool {
  (last Turn.lock_state returned state and state is not :marked)
    or repair returned _
    or last reading.newest_file returned none
}
