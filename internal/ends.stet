// Finds where the journal's last entry ends, for an open, a commit or a sealing.
//
// There are two ways. `skim` only reads what's new, and gives up if anything is amiss. `rescan`
// reads the whole newest file, and repairs it or says what's wrong. An open has seen nothing yet,
// so it always rescans. A commit and a sealing skim first, unless they find the mark.

import grants
import ./layout { FileNumber, Position }
import ./reading { Damaged, MissingFile }
import ./repairing { cut, repair, scan_whole }
import ./sizes
import ./time_limits
import ./turns { Turn }

pub fn for_open(turn: Turn) -> Position {
  claim never uses files except [rescan]

  rescan(turn, layout.beginning)
}

// `known` is where the writer's own open or last commit found or left the end.
pub fn for_commit(turn: Turn, known: Position) -> Position {
  claim if succeeds { (result.file, result.offset) >= (known.file, known.offset) }
  claim never uses files except [files.read, rescan]

  // A commit that's out of time has to fail here. If there's a note, reading it is the check.
  state = turn.lock_state()
  if state is not :noted { time_limits.check(turn) }

  newest = match state {
    :empty => reading.newest_file(turn.folder.readable)
    :noted => noted_newest(turn, known) else reading.newest_file(turn.folder.readable)
    :marked => return rescan(turn, known)
  }

  skim(turn.folder.readable, newest, known) else rescan(turn, known)
}

// A sealing gets damage as an answer, since its earlier seal may turn out to be the real trouble.
pub type Found = end(Position) | damage(Damaged)

// Unlike a commit, a sealing always lists the folder, and it skips what's before `sealed` too.
// That's only the caller's word, so a rescan just goes by `known`.
pub fn for_sealing(turn: Turn, known: Position, sealed: Position) -> Found {
  claim never uses files except [files.read, rescan]

  if turn.lock_state() is not :marked {
    seen = if layout.is_before(known, sealed) { sealed } else { known }
    newest = reading.newest_file(turn.folder.readable)
    if skim(turn.folder.readable, newest, seen) is some(end) { return :end(end) }
  }

  Found.end(rescan(turn, known)) catch Damaged(damage) { :damage(damage) }
}

// Returns the file that the note names, unless there's a sign of a later one. That may have been
// started by hand, or by a commit that was interrupted before its mark.
//
// This has to come before `skim` looks at the file, since files are archived oldest first, and
// without a turn. If a file is still there after the next one wasn't, that one wasn't archived.
fn noted_newest(turn: Turn, known: Position) -> FileNumber? {
  file = try turn.read_note()
  if file < known.file { return none }
  if file.checked_add(1) is some(next) and turn.folder.readable.exists(layout.file_name(next)) {
    return none
  }

  file
}

// Returns where the newest file ends, if only whole entries follow `seen`. Otherwise it takes a
// rescan to say what's wrong. If the file has been replaced, `seen` may just be inside an entry.
fn skim(folder: grants.Readable, newest: FileNumber?, seen: Position) -> Position? {
  file = try newest
  if file < seen.file { return none }

  start = if file == seen.file { seen } else { Position { file, offset: 0 } }
  match try sizes.reach(folder, start) {
    :before_it => none
    :at_it => start
    :past_it => {
      scanned = reading.scan(folder, start, (_, _) => {}) catch Damaged(_) { return none }
      if scanned.has_leftovers() { none } else { scanned.end }
    }
  }
}

// Settles any append that was interrupted, and returns where the journal's last entry ends. Older
// files may have been archived, but it fails if the journal ends before `known`.
fn rescan(turn: Turn, known: Position) -> Position {
  // A repair only ever cuts what follows the whole entries that a replay of the file would find.
  claim before cut(_, at) {
    last reading.scan(_, from, stop, _) returned scanned
      and from.offset == 0
      and stop is none
      and at == scanned.end
  }

  claim before cut(_, at) {
    last reading.newest_file returned some(file) and at.file == file
  }

  // A record is only made of bytes that a scan has found to be there.
  claim before repairing.record(_, removed) {
    last reading.scan returned scanned and removed.size > 0 and removed == scanned.leftovers()
  }

  claim if succeeds and not last reading.newest_file returned none {
    last reading.scan(_, _, stop, _) returned scanned
      and stop is none
      and result == scanned.end
      and (not scanned.has_leftovers() or cut(end: result) returned _)
  }

  claim never uses files except [
    files.read,
    Turn.mark,
    Turn.unmark,
    repairing.record,
    cut,
    grants.Writable.save_with,
  ]

  file = reading.newest_file(turn.folder.readable) else {
    if known == layout.beginning { return known }
    fail MissingFile { file: known.file }
  }

  if file < known.file { fail MissingFile { file: known.file } }
  scanned = scan_whole(turn, file, known)
  if scanned.has_leftovers() or turn.lock_state() is :marked {
    repair(turn, scanned, known)
  } else {
    scanned.end
  }
}

// Whether there's no interrupted turn to repair after, or that has been done.
pub spec fn is_settled() -> Bool {
  (last Turn.lock_state returned state and state is not :marked)
    or repair returned _
    or last reading.newest_file returned none
}
