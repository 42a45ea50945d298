// An audit journal whose files never grow past a set size.

pub module

must be proved

import grants { File, Writable }
import io
import ./internal/caps
import ./internal/encoding
import ./internal/ends
import ./internal/layout
import ./internal/promises {
  goes_at_end, goes_to_found_end, is_at_or_after, is_only_write, left_no_write,
  loses_nothing_unrecorded, takes_back_own_write, was_then_synced, was_written_at,
}
import ./internal/reading
import ./internal/records
import ./internal/repairing
import ./internal/salvaging
import ./internal/sealing
import ./internal/seals
import ./internal/time_limits { has_checked_time }
import ./internal/turns { Turn, has_lock, in_turn, is_lock }
import ./internal/walking
import ./internal/writing { write_entry }

// Who acted, what changed, and when.
pub type Entry = encoding.Entry

// Files are numbered from 1, and file 7 is called 00000007.journal.
pub type FileNumber = layout.FileNumber

// Where an entry starts, as a file's number and an offset into that file.
pub type Position = layout.Position

// Some bytes of a file, as its number, the offset at which they start, and how many there are.
pub type Span = layout.Span

// What a salvage hands over: `:entry(entry, at)`, or `:gap(span)` for bytes that it stepped over.
pub type Salvaged = walking.Salvaged

// One line that stands for a stretch of entries. `seal.text()` gives that line, `Seal.parse(text)`
// reads it, and `Seal.blank(file)` is the seal that covers nothing.
pub type Seal = seals.Seal
pub type EntryCount = seals.EntryCount

pub type TooLarge = layout.TooLarge
pub type InDoubt = writing.InDoubt
pub type OutOfFileNumbers = layout.OutOfFileNumbers
pub type CapOverFolderLimit = caps.CapOverFolderLimit
pub type FileOverCap = caps.FileOverCap
pub type Damaged = reading.Damaged
pub type MissingFile = reading.MissingFile
pub type NotASeal = seals.NotASeal
pub type BrokenSeal = sealing.BrokenSeal
pub type NoSeals = sealing.NoSeals
pub type SealOutOfOrder = sealing.SealOutOfOrder

// Returns how many bytes of a file the entry takes: 36, plus the sizes of its two texts.
pub fn encoded_size(entry: Entry) -> Size { encoding.encoded_size(entry) }

// A journal that's open for appending. No file in its folder grows past `cap` bytes.
//
// Several tasks or programs may each open the same folder. They take turns, and an open, a commit
// or a sealing that meets another's turn fails at once with an `io.Error` whose reason is `:busy`.
// One that runs out of time fails as `:busy` or `:canceled`, within the limits in README.md.
pub unique type Journal { folder: grants.Writable, pub readonly cap: Size, end: Position }

// An open, a commit and a sealing each end their claims with *the writers' limits*: whichever
// helper does the work, nothing is removed or renamed, and only the named ones sync, cut or replace
// a file. Those four claims are the same in each, but for the additions that a comment there names.
// They can't be written just once, since a `never uses` has no name, and one at the top of this
// file would also bind the code that calls the package.

// Opens the journal in `folder`, and creates the folder if it's missing. If a crash has left part
// of an entry, that's removed, and `removals` lists it from then on.
pub fn Journal.open(take folder: grants.Writable, cap: Size) -> Journal
    fails CapOverFolderLimit | FileOverCap | Damaged | MissingFile | io.Error uses files {
  claim if succeeds { result.cap == cap and ends.is_settled() }

  // No bytes are added, and none go without a record.
  claim before File.write_at(_, _, data) { data.is_empty() }
  claim before File.resize(file, size) { loses_nothing_unrecorded(file, size) }

  // The journal's files only change in a repair, and that's made during a turn.
  claim before ends.for_open(_) { has_lock() }
  claim never uses files except [
    files.read,
    Writable.make_folders,
    in_turn,
    caps.check_folder_limit,
    ends.for_open,
  ]

  // The writers' limits, plus `make_folders`, and `write_at` to test the folder's limit.
  claim never uses File.sync except [time_limits.sync]
  claim never uses File.resize except [Turn.mark, Turn.unmark, repairing.cut]
  claim never uses Writable.save_with except [repairing.repair]
  claim never uses files except [
    files.read,
    File.lock,
    File.sync,
    File.resize,
    Writable.save_with,
    Writable.with_open,
    Writable.make_folders,
    File.write_at,
  ]

  folder.make_folders(".")
  caps.check_file_sizes(folder.readable, cap)

  // With this limit, the folder itself would refuse a write that went past the cap.
  capped = folder.with_max_file_size(cap)
  end = in_turn(capped, turn => {
    caps.check_folder_limit(turn, cap)
    ends.for_open(turn)
  })

  Journal { folder: capped, cap, end }
}

// An append that has been started. Its entry is held in memory, and every path has to commit it
// or abandon it.
pub unique type Reservation { bytes: List<u8> } must finish

// Starts an append, or refuses an entry that no file has room for. Reserve an action's entry before
// you act, so that you never do something that's too large to record.
pub fn Journal.reserve(self, entry: Entry) -> Reservation fails TooLarge uses nothing {
  spec bytes = encoding.encoding(entry)
  claim if bytes.size > @cap {
    fails TooLarge(refusal) and refusal.size == bytes.size and refusal.cap == @cap
  } else {
    succeeds and result.bytes == bytes
  }

  size = encoded_size(entry)
  if size > @cap { fail TooLarge { size, cap: @cap } }
  Reservation { bytes: encoding.encode(entry) }
}

// Writes the entry after all that were committed before it, and returns its position once it's
// safely on disk. Any failure but `InDoubt` abandons the append, and leaves none of it on disk.
pub fn Journal.commit(edit self, take reservation: Reservation) -> Position
    fails TooLarge | InDoubt | OutOfFileNumbers | Damaged | MissingFile | io.Error uses files {
  // The entry is written once, at the journal's end, and is then synced or else taken back.
  spec entry = old reservation.bytes
  claim before File.write_at(file, at, data) { is_only_write(file, at, data, entry, old @cap) }
  claim before File.write_at(file, at, data) { goes_at_end(file, at, data.size, old @cap) }
  claim if succeeds { was_written_at(result) and was_then_synced(result) }
  claim if fails and not fails InDoubt(_) { left_no_write() }
  claim before File.resize(file, size) {
    loses_nothing_unrecorded(file, size) or takes_back_own_write(file, size)
  }

  // Whatever the disk says, this writer's earlier entries are never written over or cut off.
  claim before repairing.cut(_, at) { is_at_or_after(at, old @end) }
  claim if succeeds { is_at_or_after(result, old @end) } else { @end == old @end }
  claim if succeeds {
    @end.file == result.file and @end.offset == result.offset + entry.size
  }

  // It all happens in one turn, and a task that's out of time begins no write.
  claim in_turn.calls.size <= 1
  claim before ends.for_commit(_, _) { has_lock() }
  claim before write_entry(_, _, _) { has_lock() and ends.is_settled() and has_checked_time() }
  claim never uses files except [in_turn, ends.for_commit, write_entry]

  // The writers' limits, plus `write_at` for the entry and the note.
  claim never uses File.sync except [time_limits.sync]
  claim never uses File.resize except [Turn.mark, Turn.unmark, repairing.cut]
  claim never uses Writable.save_with except [repairing.repair]
  claim never uses files except [
    files.read,
    File.lock,
    File.sync,
    File.resize,
    Writable.save_with,
    Writable.with_open,
    File.write_at,
  ]

  Reservation { bytes } = take reservation
  at = in_turn(@folder, turn => {
    start = layout.place(ends.for_commit(turn, @end), bytes.size, @cap)
    write_entry(turn, start, bytes)
    start
  })

  @end = Position { file: at.file, offset: at.offset + bytes.size }
  at
}

// Gives up an append, of which nothing has been written.
pub fn Reservation.abandon(take self) uses nothing { Reservation { .. } = take self }

// Reserves an entry and commits it.
pub fn Journal.append(edit self, entry: Entry) -> Position
    fails TooLarge | InDoubt | OutOfFileNumbers | Damaged | MissingFile | io.Error uses files {
  spec bytes = encoding.encoding(entry)
  claim before File.write_at(file, _, data) { is_lock(file) or data == bytes }
  claim if bytes.size > old @cap {
    (fails TooLarge(refusal) and refusal.size == bytes.size) and Journal.commit never called
  }

  claim if succeeds { last Journal.commit returned at and at == result }
  claim Journal.commit.calls.size <= 1
  claim never uses files except [Journal.commit]

  @commit(@reserve(entry))
}

// Returns a seal of all that any writer has committed, to be kept outside the folder. It goes on
// from `earlier`, whose entries it doesn't recheck, and needs no file before that seal's.
pub fn Journal.seal(self, earlier: Seal = Seal.blank(1)) -> Seal
    fails BrokenSeal | Damaged | MissingFile | io.Error uses files {
  claim if succeeds { goes_to_found_end(result, earlier) }

  // No bytes go without a record, and this writer's own entries don't go at all.
  claim before File.resize(file, size) { loses_nothing_unrecorded(file, size) }
  claim before repairing.cut(_, at) { is_at_or_after(at, @end) }

  // The end is found in one turn, which is over before the entries are read for the seal.
  claim in_turn.calls.size <= 1
  claim before ends.for_sealing(_, _, _) { has_lock() }
  claim before sealing.extend(_, _, _) { in_turn returned _ and ends.is_settled() }
  claim never uses files except [files.read, in_turn, ends.for_sealing]

  // Just the writers' limits, so it adds nothing to any file.
  claim never uses File.sync except [time_limits.sync]
  claim never uses File.resize except [Turn.mark, Turn.unmark, repairing.cut]
  claim never uses Writable.save_with except [repairing.repair]
  claim never uses files except [
    files.read,
    File.lock,
    File.sync,
    File.resize,
    Writable.save_with,
    Writable.with_open,
  ]

  found = in_turn(@folder, turn => ends.for_sealing(turn, @end, earlier.end))

  // All that's before the end is on the disk and won't change, so it's read after the turn.
  sealing.go_on(@folder.readable, earlier, found)
}

// Calls `replay` on this journal's folder.
pub fn Journal.replay<E>(self, from_file: FileNumber = 1, visit: fn(Entry, Position) fails E)
    fails E | Damaged | MissingFile | io.Error uses files.read {
  claim if succeeds { reading.replay(from_file: from_file) returned _ } except [visit]

  reading.replay(@folder.readable, from_file, visit)
}

// Passes `visit` each entry of the journal in `folder`, oldest first, and stops if `visit` fails.
// If the oldest files have been archived, `from_file` says which one to start with.
pub fn replay<E>(
  folder: grants.Readable,
  from_file: FileNumber = 1,
  visit: fn(Entry, Position) fails E,
) fails E | Damaged | MissingFile | io.Error uses files.read {
  claim if succeeds { reading.replay(from_file: from_file) returned _ } except [visit]

  reading.replay(folder, from_file, visit)
}

// Like `replay`, but at damage it passes `visit` a gap, and goes on with the next entry that it can
// find. What a replay passes over is a gap too, and so is an empty file before the newest.
pub fn salvage<E>(folder: grants.Readable, from_file: FileNumber = 1, visit: fn(Salvaged) fails E)
    fails E | MissingFile | io.Error uses files.read {
  claim if succeeds { salvaging.salvage(from_file: from_file) returned _ } except [visit]

  salvaging.salvage(folder, from_file, visit)
}

// Succeeds if the journal in `folder` still holds what each of the `kept` seals stands for, and
// otherwise names the first that's broken. They have to be oldest first. `start` is trusted, and
// nothing is read before its end, or after that of the last seal.
pub fn check_seals(folder: grants.Readable, kept: [Seal], start: Seal = Seal.blank(1))
    fails NoSeals | SealOutOfOrder | BrokenSeal | MissingFile | io.Error uses files.read {
  claim if succeeds { sealing.check(seals: kept, start: start) returned _ }

  sealing.check(folder, kept, start)
}

// Returns the bytes that a replay passes over at the end of the newest file, if there are any.
// They're taken for what a crash left, though beside a writer they may be an append under way.
pub fn passed_over(folder: grants.Readable) -> Span? fails Damaged | MissingFile | io.Error
    uses files.read {
  claim if succeeds { last reading.passed_over returned span and result == span }

  reading.passed_over(folder)
}

// Returns the records of the bytes that repairs have removed, ordered by file, then offset, then
// size. A record can't say whether its bytes were a crash's leftovers or committed entries.
pub fn removals(folder: grants.Readable) -> List<Span> fails io.Error uses files.read {
  claim if succeeds { last records.list returned listed and result == listed }

  records.list(folder)
}
