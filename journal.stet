// An audit journal whose files never grow past a set size.

pub module

must be proved

import grants
import io
import ./internal/caps
import ./internal/encoding
import ./internal/ends
import ./internal/handles { is_numbered }
import ./internal/layout
import ./internal/reading
import ./internal/records
import ./internal/repairing
import ./internal/salvaging
import ./internal/sealing
import ./internal/seals
import ./internal/time_limits
import ./internal/turns
import ./internal/walking
import ./internal/writing

// Who acted, what changed, and when.
pub type Entry = encoding.Entry

// Files are numbered from 1, and file 7 is called 00000007.journal.
pub type FileNumber = layout.FileNumber

// Where an entry starts, as a file's number and an offset into that file.
pub type Position = layout.Position

// Some bytes of a file, as its number, the offset at which they start, and how many there are.
pub type Span = layout.Span

// What a salvage hands over: `:entry(entry, at)`, or `:gap(span)` for bytes that it stepped over.
pub type Salvaged = walking.Salvaged

// One line that stands for a stretch of entries. `seal.text()` gives that line, `Seal.parse(text)`
// reads it, and `Seal.blank(file)` is the seal that covers nothing.
pub type Seal = seals.Seal
pub type EntryCount = seals.EntryCount

pub type TooLarge = layout.TooLarge
pub type InDoubt = writing.InDoubt
pub type OutOfFileNumbers = layout.OutOfFileNumbers
pub type CapOverFolderLimit = caps.CapOverFolderLimit
pub type FileOverCap = caps.FileOverCap
pub type Damaged = reading.Damaged
pub type MissingFile = reading.MissingFile
pub type NotASeal = seals.NotASeal
pub type BrokenSeal = sealing.BrokenSeal
pub type NoSeals = sealing.NoSeals
pub type SealOutOfOrder = sealing.SealOutOfOrder

// Returns how many bytes of a file the entry takes: 36, plus the sizes of its two texts.
pub fn encoded_size(entry: Entry) -> Size { encoding.encoded_size(entry) }

// A journal that's open for appending. No file in its folder grows past `cap` bytes.
//
// Several tasks or programs may each open the same folder. They take turns, and an open, a commit
// or a sealing that meets another's turn fails at once with an `io.Error` whose reason is `:busy`.
// One that runs out of time fails as `:busy` or `:canceled`, within the limits in README.md.
pub unique type Journal { folder: grants.Writable, pub readonly cap: Size, end: Position }

// Opens the journal in `folder`, and creates the folder if it's missing. If a crash has left part
// of an entry, that's removed, and `removals` lists it from then on.
pub fn Journal.open(take folder: grants.Writable, cap: Size) -> Journal
    fails CapOverFolderLimit | FileOverCap | Damaged | MissingFile | io.Error uses files {
  claim if succeeds { result.cap == cap and ends.is_settled() }

  // The journal's files only change in a repair, and that's made during a turn.
  claim before ends.for_open(_) { turns.has_lock() }
  claim never uses files except [
    files.read,
    grants.Writable.make_folders,
    turns.in_turn,
    caps.check_folder_limit,
    ends.for_open,
  ]

  // No bytes go without a record that's safely on disk, whichever helper removes them.
  claim before grants.File.resize(file, size) {
    turns.is_lock(file) or repairing.is_recorded(file, size)
  }

  // Nothing is removed, renamed or added to, whichever helper might do it.
  claim before grants.File.write_at(_, _, data) { data.is_empty() }
  claim never uses files except [
    files.read,
    grants.Writable.make_folders,
    grants.Writable.with_open,
    grants.Writable.save_with,
    grants.File.lock,
    grants.File.write_at,
    grants.File.resize,
    grants.File.sync,
  ]

  claim never uses grants.File.sync except [time_limits.sync]
  claim never uses grants.Writable.save_with except [repairing.repair]
  claim never uses grants.File.resize except [turns.Turn.mark, turns.Turn.unmark, repairing.cut]

  folder.make_folders(".")
  caps.check_file_sizes(folder.readable, cap)

  // With this limit, the folder itself would refuse a write that went past the cap.
  capped = folder.with_max_file_size(cap)
  end = turns.in_turn(capped, turn => {
    caps.check_folder_limit(turn, cap)
    ends.for_open(turn)
  })

  Journal { folder: capped, cap, end }
}

// An append that has been started. Its entry is held in memory, and every path has to commit it
// or abandon it.
pub unique type Reservation { bytes: List<u8> } must finish

// Starts an append, or refuses an entry that no file has room for. Reserve an action's entry before
// you act, so that you never do something that's too large to record.
pub fn Journal.reserve(self, entry: Entry) -> Reservation fails TooLarge uses nothing {
  spec bytes = encoding.encoding(entry)
  claim if bytes.size > @cap {
    fails TooLarge(refusal) and refusal.size == bytes.size and refusal.cap == @cap
  } else {
    succeeds and result.bytes == bytes
  }

  size = encoded_size(entry)
  if size > @cap { fail TooLarge { size, cap: @cap } }
  Reservation { bytes: encoding.encode(entry) }
}

// Writes the entry after all that were committed before it, and returns its position once it's
// safely on disk. Any failure but `InDoubt` abandons the append, and leaves none of it on disk.
pub fn Journal.commit(edit self, take reservation: Reservation) -> Position
    fails TooLarge | InDoubt | OutOfFileNumbers | Damaged | MissingFile | io.Error uses files {
  // Apart from the lock file's note, there's at most one write, which has the whole entry and ends
  // within the cap.
  claim before grants.File.write_at(file, offset, data) {
    if turns.is_lock(file) {
      offset + data.size <= turns.note_size
    } else {
      grants.File.write_at never called
        and data == old reservation.bytes
        and offset + data.size <= old @cap
    }
  }

  // It goes at the end that was found in this turn, or if it doesn't fit, starts the next file.
  claim before grants.File.write_at(file, offset, data) {
    turns.is_lock(file)
      or (last ends.for_commit returned end
        and if end.offset + data.size <= old @cap {
          is_numbered(file, end.file) and offset == end.offset
        } else {
          is_numbered(file, end.file + 1) and offset == 0
        })
  }

  // Success means that the write was made at the position that's returned, and then synced.
  claim if succeeds {
    any grants.File.write_at(file, offset, _) returned _ {
      is_numbered(file, result.file) and offset == result.offset
    }
  }

  claim if succeeds {
    after grants.File.write_at(written, _, _) returned _ {
      turns.is_lock(written)
        or any grants.File.sync(file) returned _ { is_numbered(file, result.file) }
    }
  }

  // Whatever the disk says, an entry is never put on or before one that this writer committed.
  claim if succeeds {
    (result.file, result.offset) >= (old @end.file, old @end.offset)
      and @end.file == result.file
      and @end.offset == result.offset + old reservation.bytes.size
  } else {
    @end == old @end
  }

  // Nor is such an entry cut off, even if it now looks like a crash's leftovers.
  claim before repairing.cut(_, at) { (at.file, at.offset) >= (old @end.file, old @end.offset) }

  // No bytes go without a record that's safely on disk, unless they're this commit's own write.
  claim before grants.File.resize(file, size) {
    turns.is_lock(file)
      or repairing.is_recorded(file, size)
      or (grants.File.write_at called
        and last layout.place returned at
        and is_numbered(file, at.file)
        and size == at.offset)
  }

  // A write that isn't committed is taken back, unless the caller is told that it's in doubt.
  claim if fails and not fails InDoubt(_) {
    not grants.File.write_at called
      or (last layout.place returned at and last repairing.cut(_, end) returned _ and end == at)
  }

  // A task that's out of time begins no write, since it might have no time to take it back.
  claim before writing.write_entry(_, _, _) { time_limits.has_been_checked() }

  // Finding the end and writing there happen in one turn, and nothing else changes a file.
  claim turns.in_turn.calls.size <= 1
  claim before ends.for_commit(_, _) { turns.has_lock() }
  claim before writing.write_entry(_, _, _) { turns.has_lock() and ends.is_settled() }
  claim never uses files except [turns.in_turn, ends.for_commit, writing.write_entry]

  // No helper adds to a file except by those writes, or removes or renames one.
  claim never uses files except [
    files.read,
    grants.Writable.with_open,
    grants.Writable.save_with,
    grants.File.lock,
    grants.File.write_at,
    grants.File.resize,
    grants.File.sync,
  ]

  claim never uses grants.File.sync except [time_limits.sync]
  claim never uses grants.Writable.save_with except [repairing.repair]
  claim never uses grants.File.resize except [turns.Turn.mark, turns.Turn.unmark, repairing.cut]

  Reservation { bytes } = take reservation
  at = turns.in_turn(@folder, turn => {
    start = layout.place(ends.for_commit(turn, @end), bytes.size, @cap)
    writing.write_entry(turn, start, bytes)
    start
  })

  @end = Position { file: at.file, offset: at.offset + bytes.size }
  at
}

// Gives up an append, of which nothing has been written.
pub fn Reservation.abandon(take self) uses nothing { Reservation { .. } = take self }

// Reserves an entry and commits it.
pub fn Journal.append(edit self, entry: Entry) -> Position
    fails TooLarge | InDoubt | OutOfFileNumbers | Damaged | MissingFile | io.Error uses files {
  spec bytes = encoding.encoding(entry)
  claim before grants.File.write_at(file, _, data) { turns.is_lock(file) or data == bytes }
  claim if bytes.size > old @cap {
    (fails TooLarge(refusal) and refusal.size == bytes.size) and Journal.commit never called
  }

  claim if succeeds { last Journal.commit returned at and at == result }
  claim Journal.commit.calls.size <= 1
  claim never uses files except [Journal.commit]

  @commit(@reserve(entry))
}

// Returns a seal of all that any writer has committed, to be kept outside the folder. It goes on
// from `earlier`, whose entries it doesn't recheck, and needs no file before that seal's.
pub fn Journal.seal(self, earlier: Seal = Seal.blank(1)) -> Seal
    fails BrokenSeal | Damaged | MissingFile | io.Error uses files {
  // The seal goes as far as the end that was found in a turn, once all before it was settled.
  claim before ends.for_sealing(_, _, _) { turns.has_lock() }
  claim if succeeds {
    last ends.for_sealing returned found
      and last sealing.extend(_, from, end) returned seal
      and from == earlier
      and found == :end(end)
      and result == seal
  }

  // That turn is over before the entries are read for the seal.
  claim turns.in_turn.calls.size <= 1
  claim before sealing.extend(_, _, _) { turns.in_turn returned _ and ends.is_settled() }
  claim never uses files except [files.read, turns.in_turn, ends.for_sealing]

  // No bytes go without a record that's safely on disk, and nor do this writer's own entries.
  claim before grants.File.resize(file, size) {
    turns.is_lock(file) or repairing.is_recorded(file, size)
  }

  claim before repairing.cut(_, at) { (at.file, at.offset) >= (@end.file, @end.offset) }

  // Nothing is removed, renamed or added to, whichever helper might do it.
  claim never uses files except [
    files.read,
    grants.Writable.with_open,
    grants.Writable.save_with,
    grants.File.lock,
    grants.File.resize,
    grants.File.sync,
  ]

  claim never uses grants.File.sync except [time_limits.sync]
  claim never uses grants.Writable.save_with except [repairing.repair]
  claim never uses grants.File.resize except [turns.Turn.mark, turns.Turn.unmark, repairing.cut]

  found = turns.in_turn(@folder, turn => ends.for_sealing(turn, @end, earlier.end))

  // All that's before the end is on the disk and won't change, so it's read after the turn.
  sealing.go_on(@folder.readable, earlier, found)
}

// Calls `replay` on this journal's folder.
pub fn Journal.replay<E>(self, from_file: FileNumber = 1, visit: fn(Entry, Position) fails E)
    fails E | Damaged | MissingFile | io.Error uses files.read {
  claim if succeeds { reading.replay(from_file: from_file) returned _ } except [visit]

  reading.replay(@folder.readable, from_file, visit)
}

// Passes `visit` each entry of the journal in `folder`, oldest first, and stops if `visit` fails.
// If the oldest files have been archived, `from_file` says which one to start with.
pub fn replay<E>(
  folder: grants.Readable,
  from_file: FileNumber = 1,
  visit: fn(Entry, Position) fails E,
) fails E | Damaged | MissingFile | io.Error uses files.read {
  claim if succeeds { reading.replay(from_file: from_file) returned _ } except [visit]

  reading.replay(folder, from_file, visit)
}

// Like `replay`, but at damage it passes `visit` a gap, and goes on with the next entry that it can
// find. What a replay passes over is a gap too, and so is an empty file before the newest.
pub fn salvage<E>(folder: grants.Readable, from_file: FileNumber = 1, visit: fn(Salvaged) fails E)
    fails E | MissingFile | io.Error uses files.read {
  claim if succeeds { salvaging.salvage(from_file: from_file) returned _ } except [visit]

  salvaging.salvage(folder, from_file, visit)
}

// Succeeds if the journal in `folder` still holds what each of the `kept` seals stands for, and
// otherwise names the first that's broken. They have to be oldest first. `start` is trusted, and
// nothing is read before its end, or after that of the last seal.
pub fn check_seals(folder: grants.Readable, kept: [Seal], start: Seal = Seal.blank(1))
    fails NoSeals | SealOutOfOrder | BrokenSeal | MissingFile | io.Error uses files.read {
  claim if succeeds { sealing.check(seals: kept, start: start) returned _ }

  sealing.check(folder, kept, start)
}

// Returns the bytes that a replay passes over at the end of the newest file, if there are any.
// They're taken for what a crash left, though beside a writer they may be an append under way.
pub fn passed_over(folder: grants.Readable) -> Span? fails Damaged | MissingFile | io.Error
    uses files.read {
  claim if succeeds { last reading.passed_over returned span and result == span }

  reading.passed_over(folder)
}

// Returns the records of the bytes that repairs have removed, ordered by file, then offset, then
// size. A record can't say whether its bytes were a crash's leftovers or committed entries.
pub fn removals(folder: grants.Readable) -> List<Span> fails io.Error uses files.read {
  claim if succeeds { last records.list returned listed and result == listed }

  records.list(folder)
}
