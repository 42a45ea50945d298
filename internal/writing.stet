// Adds encoded entries to a journal's files.

import grants
import io
import ./layout { FileNumber, Position, Span }
import ./reading { Damaged, MissingFile, Scanned }
import ./records

// The folder already has a file that's larger than the cap.
pub data FileOverCap { file: FileNumber, size: Int, cap: Size }

FileOverCap is Shown {
  fn text(self) -> LogLine {
    "{layout.file_name(@file)} has {@size} bytes, which is over the cap of {@cap}"
  }
}

// The folder's own limit on a file's size is lower than the cap.
pub data CapOverFolderLimit { cap: Size }

CapOverFolderLimit is Shown {
  fn text(self) -> LogLine {
    "the folder doesn't allow files as large as the cap of {@cap} bytes"
  }
}

// A write failed with `cause`, and so did taking it back. The entry is treated as after a crash:
// the next open, commit or sealing keeps it if it's whole, and otherwise removes it.
pub data InDoubt { cause: io.Error }

InDoubt is Shown {
  fn text(self) -> LogLine { "the entry may or may not be in the journal: {@cause}" }
}

pub fn check_file_sizes(folder: grants.Readable, cap: Size) {
  for item in folder.list(".") {
    file = layout.file_number(item.name) else continue
    if item.stat.kind is :link {
      check_linked_size(folder, file, cap)
    } else if item.stat.size > cap {
      fail FileOverCap { file, size: item.stat.size, cap }
    }
  }
}

// A link that leads to no file that can be read here is left for whatever needs its entries.
fn check_linked_size(folder: grants.Readable, file: FileNumber, cap: Size) {
  reach = reading.reach(folder, Position { file, offset: cap }) catch e {
    if e.reason is :denied | :invalid | :is_folder | :not_folder | :not_file { return }
    fail e
  }

  if reach is some(:past_it) {
    var size = 0
    folder.read_with(layout.file_name(file), bytes => { size += bytes.size })
    fail FileOverCap { file, size, cap }
  }
}

const lock_name = "journal.lock"
pub const note_size = 8

// A handle only tells its file's name through an error.
spec fn name_of(file: grants.File) -> Text { file.error(:other).path }

// Whether this is a handle to the journal file that has this number.
pub spec fn is_numbered(file: grants.File, number: Int) -> Bool {
  FileNumber.of(number) is some(n) and name_of(file) == layout.file_name(n)
}

pub spec fn is_lock(file: grants.File) -> Bool { name_of(file) == lock_name }

// Whether all that the last scan found after `size` bytes of this file has a record, and both that
// record's name and its file have been synced.
pub spec fn is_recorded(file: grants.File, size: Int) -> Bool {
  last reading.scan(_, _, stop, _) returned scanned
    and stop is none
    and is_numbered(file, scanned.end.file)
    and size == scanned.end.offset
    and has_record(Span {
      file: scanned.end.file,
      offset: scanned.end.offset,
      size: scanned.leftover_size,
    })
}

spec fn has_record(removed: Span) -> Bool {
  name = records.record_name(removed)
  grants.Writable.with_open(name: name, durable: true) returned _
    and any grants.File.sync(record) returned _ { name_of(record) == name }
}

// One writer's sole use of the folder.
//
// The lock file is marked with one byte while the newest file may have changes that aren't on the
// disk. A turn that finds the mark follows one that was interrupted. The mark needn't be synced,
// since whatever can be read after a power cut is on the disk.
//
// Otherwise it's empty, or holds a note of which file the last commit wrote to, so that the next
// needn't list the folder. The mark takes the note's place, so no writer can move on and leave an
// old note, even one that knows nothing of notes. A power cut can, but it ends every writer too.
pub type Turn { folder: read grants.Writable, lock: read grants.File }

// Calls `work` while no other writer can, or fails with `:busy` if one is at work. The lock is only
// held for a turn, since a folder with a size limit doesn't let a package keep a file open.
pub fn in_turn<T: Owned, E>(folder: grants.Writable, work: fn(Turn) -> T fails E | io.Error) -> T
    fails E | io.Error {
  with_file(folder, lock_name, durable: false, lock => {
    lock.lock(:exclusive)
    work(Turn { folder, lock })
  })
}

// Whether the lock has been taken, and its file hasn't been closed, which would release it.
pub spec fn has_lock() -> Bool {
  last grants.File.lock(file, mode) returned _
    and mode is :exclusive
    and name_of(file) == lock_name
    and grants.Writable.with_open(name: lock_name) never returned _
    and grants.Writable.with_open(name: lock_name) never failed
}

// Whether the mark has been set, and not cleared since.
spec fn has_mark() -> Bool {
  Turn.mark returned _
    and (after Turn.unmark(_) returned _ { Turn.mark returned _ })
    and Turn.leave_note never called
}

// Whether there's no interrupted turn to repair after, or that has been done.
pub spec fn is_settled() -> Bool {
  last Turn.is_marked returned false
    or Turn.repair returned _
    or last reading.newest_file returned none
}

fn Turn.is_marked(self) -> Bool {
  claim if succeeds {
    last grants.File.size(file) returned size
      and name_of(file) == name_of(@lock)
      and result == (size > 0 and size != note_size)
  }

  size = @lock.size()
  size > 0 and size != note_size
}

fn Turn.mark(self) {
  claim if succeeds {
    last grants.File.resize(file, size) returned _ and name_of(file) == name_of(@lock) and size == 1
  }

  @lock.resize(1)
}

// A failure here isn't the append's, and a mark that stays only costs a needless repair.
fn Turn.unmark(self) {
  as_cleanup(() => @lock.resize(0)) catch _ {}
}

// Puts a note in the mark's place. If there's no room for one, the next commit lists the folder.
fn Turn.leave_note(self, newest: FileNumber) {
  @lock.write_at(0, u64(newest).be_bytes()) catch _ { @unmark() }
}

// Unlike a read through `lock`, this fails as `:canceled` in a task that's out of time. So such a
// task never begins a write, which it might have no time to take back.
fn Turn.read_note(self) -> FileNumber? {
  FileNumber.of(try @folder.readable.read_bytes_at(lock_name, 0, note_size).be64(0))
}

// Whether the task's time limit has passed, or it has been canceled. To ask `tasks`, the package
// would need a grant from every program that uses it.
fn Turn.is_out_of_time(self) -> Bool {
  _ = @read_note() catch e { return e.reason is :canceled }
  false
}

// A sync or a save whose wait is cut short may fail with `:other`, just as it does on a bad disk.
fn Turn.explain(self, take failure: io.Error) -> io.Error {
  if failure.reason is :other and @is_out_of_time() { failure.reason = :busy }
  failure
}

fn Turn.sync(self, file: grants.File) {
  file.sync() catch e { fail @explain(e) }
}

// A lower limit would otherwise go unnoticed until a file reached it, and then stop every append.
// A folder doesn't tell its limit, but it applies it even to a write of no bytes.
pub fn Turn.check_folder_limit(self, cap: Size) {
  @lock.write_at(cap, []) catch e {
    if e.reason is :too_large { fail CapOverFolderLimit { cap } }
    fail e
  }
}

// Returns where the journal ends, for a writer whose last turn ended at `known`. Unless there's
// something to repair, it doesn't read what that writer has seen.
pub fn Turn.catch_up(self, known: Position) -> Position {
  claim if succeeds { (result.file, result.offset) >= (known.file, known.offset) }
  claim never uses files except [files.read, Turn.recover]

  newest = @noted_newest(known) else reading.newest_file(@folder.readable)
  @clean_end(newest, known) else @recover(known)
}

// Like `catch_up`, but it always lists the folder, and it doesn't read what's before `sealed`
// either. That's the caller's word, so a repair only goes by `known`.
pub fn Turn.find_end(self, known: Position, sealed: Position) -> Position {
  claim never uses files except [files.read, Turn.recover]

  seen = if layout.is_before(known, sealed) { sealed } else { known }
  @clean_end(reading.newest_file(@folder.readable), seen) else @recover(known)
}

// Returns the file that the note names, unless there's a sign of a later one. That may have been
// started by hand, or by a commit that was interrupted before its mark.
fn Turn.noted_newest(self, known: Position) -> FileNumber? {
  file = try @read_note()
  if file < known.file { return none }
  if file.checked_add(1) is some(next) and @folder.readable.exists(layout.file_name(next)) {
    return none
  }

  file
}

// Returns where the newest file ends, if there's no mark and only whole entries follow `seen`.
// Otherwise it takes a scan of the whole file to say what's wrong. If the file has been replaced,
// `seen` may just be in the middle of an entry.
fn Turn.clean_end(self, newest: FileNumber?, seen: Position) -> Position? {
  file = try newest
  if file < seen.file or @is_marked() { return none }

  start = if file == seen.file { seen } else { Position { file, offset: 0 } }
  match try reading.reach(@folder.readable, start) {
    :before_it => none
    :at_it => start
    :past_it => {
      scanned = reading.scan(@folder.readable, start, (_, _) => {}) catch Damaged(_) { return none }
      if scanned.has_leftovers() { none } else { scanned.end }
    }
  }
}

// Settles any append that was interrupted, and returns where the journal's last entry ends. Older
// files may have been archived, but it fails if the journal ends before `known`.
pub fn Turn.recover(self, known: Position = layout.beginning) -> Position {
  // A repair only ever cuts what follows the whole entries that a replay of the file would find.
  claim before Turn.cut(_, at) {
    last reading.scan(_, from, stop, _) returned scanned
      and from.offset == 0
      and stop is none
      and at == scanned.end
  }

  claim before Turn.cut(_, at) {
    last reading.newest_file returned some(file) and at.file == file
  }

  // A record is only made of bytes that a scan has found to be there.
  claim before Turn.record(_, removed) {
    last reading.scan returned scanned and removed.size > 0 and removed == scanned.leftovers()
  }

  claim if succeeds and not last reading.newest_file returned none {
    last reading.scan(_, _, stop, _) returned scanned
      and stop is none
      and result == scanned.end
      and (not scanned.has_leftovers() or Turn.cut(end: result) returned _)
  }

  claim never uses files except [
    files.read,
    Turn.mark,
    Turn.unmark,
    Turn.record,
    Turn.cut,
    grants.Writable.save_with,
  ]

  file = reading.newest_file(@folder.readable) else {
    if known == layout.beginning { return known }
    fail MissingFile { file: known.file }
  }

  if file < known.file { fail MissingFile { file: known.file } }
  scanned = @scan_whole(file, known)
  if scanned.has_leftovers() or @is_marked() { @repair(scanned, known) } else { scanned.end }
}

// Scans a file from its start, and fails if its whole entries end before `known`.
fn Turn.scan_whole(self, file: FileNumber, known: Position) -> Scanned {
  scanned = reading.scan(@folder.readable, Position { file, offset: 0 }, (_, _) => {})
  if file == known.file and scanned.end.offset < known.offset { fail Damaged { at: scanned.end } }
  scanned
}

// Leaves the file that was scanned with just its whole entries, and all of those on the disk.
// Returns where they end now.
fn Turn.repair(self, scanned: Scanned, known: Position) -> Position {
  // The mark is there before anything changes, and stays until the copy has replaced the file.
  claim before Turn.cut(_, _) { has_mark() }
  claim before grants.Writable.save_with(_, name, _) {
    has_mark() and name == layout.file_name(scanned.end.file)
  }

  claim before Turn.unmark(_) { grants.Writable.save_with returned _ }

  @mark()
  @remove_leftovers(scanned)

  // Bytes whose sync failed still read back, but no later sync saves them. Only a copy does.
  name = layout.file_name(scanned.end.file)
  @folder.save_with(name, add => @folder.readable.read_with(name, bytes => add(bytes))) catch e {
    fail @explain(e)
  }

  // They can also turn to zeros at any time, so the copy may not have an entry that the scan saw.
  copied = @scan_whole(scanned.end.file, known)
  @remove_leftovers(copied)
  @unmark()
  copied.end
}

// They may be committed entries that were damaged, so they never go without a record.
fn Turn.remove_leftovers(self, scanned: Scanned) {
  leftovers = scanned.leftovers() else return
  @record(leftovers)
  @cut(scanned.end)
}

// A record that's already there is synced again, since its writer may have been interrupted.
fn Turn.record(self, removed: Span) {
  @folder.with_open(records.record_name(removed), durable: true, file => @sync(file))
}

// Removes whatever follows `end` in its file. Without the sync, a power cut could bring those bytes
// back, and mix them with the next entry's.
fn Turn.cut(self, end: Position) {
  claim before grants.File.resize(file, size) { is_numbered(file, end.file) and size == end.offset }
  claim if succeeds {
    grants.File.resize returned _ and after grants.File.resize(_, _) returned _ {
      any grants.File.sync(file) returned _ { is_numbered(file, end.file) }
    }
  }

  with_file(@folder, layout.file_name(end.file), durable: false, file => {
    file.resize(end.offset)
    @sync(file)
  })
}

// Writes an entry's bytes and makes them durable, or else takes back whatever it wrote.
pub fn Turn.write_entry(self, at: Position, bytes: [u8]) {
  // The mark is there before the write, and stays if the write can't be taken back.
  claim before grants.File.write_at(file, _, _) { name_of(file) == name_of(@lock) or has_mark() }
  claim if Turn.cut failed _ {
    fails InDoubt(_) and Turn.unmark never called and Turn.leave_note never called
  } else {
    never fails InDoubt(_)
  }

  // Only this write is ever taken back, and only if it has failed.
  claim before Turn.cut(_, end) { end == at and has_mark() }
  claim if succeeds { Turn.cut never called }
  claim never uses grants.File.resize except [Turn.mark, Turn.unmark, Turn.cut]

  claim if succeeds and at.offset == 0 {
    grants.Writable.with_open(name: layout.file_name(at.file), durable: true) called
  }

  var has_begun = false

  // A file's name only has to be synced before its first entry.
  with_file(@folder, layout.file_name(at.file), durable: at.offset == 0, file => {
    @mark()
    has_begun = true
    file.write_at(at.offset, bytes)
    @sync(file)
  }) catch cause {
    // This opens the file again, because a handle whose sync has failed refuses every change.
    if has_begun {
      as_cleanup(() => @cut(at)) catch _ { fail InDoubt { cause } }
      @leave_note(at.file)
    } else {
      @unmark()
    }

    fail cause
  }

  @leave_note(at.file)
}

// Like `with_open`, but a failure to close the file doesn't undo the success of `work`. Whatever
// matters has been synced by then, and a failure would tell the caller that it wasn't written.
fn with_file<T: Owned, E>(
  folder: grants.Writable,
  name: Str,
  durable: Bool,
  work: fn(grants.File) -> T fails E | io.Error,
) -> T fails E | io.Error {
  var outcome: T? = none
  folder.with_open(name, durable, file => { outcome = work(file) }) catch io.Error(e) {
    if outcome is none { fail e }
  }

  outcome else panic("`with_open` only returns after it has called its function")
}
