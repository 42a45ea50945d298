// Cleans up the newest file after an append that was interrupted.

import grants
import ./handles { is_numbered, name_of, with_file }
import ./layout { FileNumber, Position, Span }
import ./reading { Damaged, Scanned }
import ./records
import ./time_limits { explain, sync }
import ./turns { Turn, has_mark }

// Scans a file from its start, and fails if its whole entries end before `known`.
pub fn scan_whole(turn: Turn, file: FileNumber, known: Position) -> Scanned {
  scanned = reading.scan(turn.folder.readable, Position { file, offset: 0 }, (_, _) => {})
  if file == known.file and scanned.end.offset < known.offset { fail Damaged { at: scanned.end } }
  scanned
}

// Leaves the file that was scanned with just its whole entries, and all of those on the disk.
// Returns where they end now.
pub fn repair(turn: Turn, scanned: Scanned, known: Position) -> Position {
  // The mark is there before anything changes, and stays until the copy has replaced the file.
  claim before cut(_, _) { has_mark() }
  claim before grants.Writable.save_with(_, name, _) {
    has_mark() and name == layout.file_name(scanned.end.file)
  }

  claim before Turn.unmark(_) { grants.Writable.save_with returned _ }

  turn.mark()
  remove_leftovers(turn, scanned)

  // Bytes whose sync failed still read back, but no later sync saves them. Only a copy does.
  name = layout.file_name(scanned.end.file)
  turn.folder.save_with(
    name,
    add => turn.folder.readable.read_with(name, bytes => add(bytes)),
  ) catch e {
    fail explain(turn, e)
  }

  // They can also turn to zeros at any time, so the copy may not have an entry that the scan saw.
  copied = scan_whole(turn, scanned.end.file, known)
  remove_leftovers(turn, copied)
  turn.unmark()
  copied.end
}

// They may be committed entries that were damaged, so they never go without a record.
fn remove_leftovers(turn: Turn, scanned: Scanned) {
  leftovers = scanned.leftovers() else return
  record(turn, leftovers)
  cut(turn, scanned.end)
}

// A record that's already there is synced again, since its writer may have been interrupted.
fn record(turn: Turn, removed: Span) {
  turn.folder.with_open(records.record_name(removed), durable: true, file => sync(turn, file))
}

// Removes whatever follows `end` in its file. Without the sync, a power cut could bring those bytes
// back, and mix them with the next entry's.
pub fn cut(turn: Turn, end: Position) {
  claim before grants.File.resize(file, size) { is_numbered(file, end.file) and size == end.offset }
  claim if succeeds {
    grants.File.resize returned _ and after grants.File.resize(_, _) returned _ {
      any grants.File.sync(file) returned _ { is_numbered(file, end.file) }
    }
  }

  with_file(turn.folder, layout.file_name(end.file), durable: false, file => {
    file.resize(end.offset)
    sync(turn, file)
  })
}

// Whether all that the last scan found after `size` bytes of this file has a record, and both that
// record's name and its file have been synced.
pub spec fn is_recorded(file: grants.File, size: Int) -> Bool {
  last reading.scan(_, _, stop, _) returned scanned
    and stop is none
    and is_numbered(file, scanned.end.file)
    and size == scanned.end.offset
    and has_record(Span {
      file: scanned.end.file,
      offset: scanned.end.offset,
      size: scanned.leftover_size,
    })
}

spec fn has_record(removed: Span) -> Bool {
  name = records.record_name(removed)
  grants.Writable.with_open(name: name, durable: true) returned _
    and any grants.File.sync(record) returned _ { name_of(record) == name }
}
