// Runs the lock file, by which writers take turns and tell the next one how the last turn ended.

import grants
import io
import ./handles { name_of, with_file }
import ./layout { FileNumber }

pub const lock_name = "journal.lock"

pub spec fn is_lock(file: grants.File) -> Bool { name_of(file) == lock_name }

// What the lock file says about the last turn. Its size alone tells which.
pub type LockState =
  // There's nothing to repair, but a commit has to list the folder to find the newest file.
  | empty
  // It has a note of which file the last commit wrote to, so the next needn't list the folder.
  | noted
  // The newest file may have changes that aren't on the disk. A turn that finds this mark follows
  // one that was interrupted, and has to repair. The mark needn't be synced, since whatever can be
  // read after a power cut is on the disk.
  //
  // It takes the note's place, so no writer can move on and leave an old note, even one that knows
  // nothing of notes. A power cut can, but it ends every writer too.
  | marked

// The journal only leaves these three sizes. Any other is taken for the mark, to be safe.
const empty_size = 0
const mark_size = 1
pub const note_size = 8

// One writer's sole use of the folder.
pub type Turn { pub readonly folder: read grants.Writable, lock: read grants.File }
  claim is_lock(@lock)

// Calls `work` while no other writer can, or fails with `:busy` if one is at work. The lock is only
// held for a turn, since a folder with a size limit doesn't let a package keep a file open.
pub fn in_turn<T: Owned, E>(folder: grants.Writable, work: fn(Turn) -> T fails E | io.Error) -> T
    fails E | io.Error {
  with_file(folder, lock_name, durable: false, lock => {
    lock.lock(:exclusive)
    work(Turn { folder, lock })
  })
}

// Whether the lock has been taken, and its file hasn't been closed, which would release it.
pub spec fn has_lock() -> Bool {
  last grants.File.lock(file, mode) returned _
    and mode is :exclusive
    and is_lock(file)
    and grants.Writable.with_open(name: lock_name) never returned _
    and grants.Writable.with_open(name: lock_name) never failed
}

// Whether the mark has been set, and not cleared since.
pub spec fn has_mark() -> Bool {
  Turn.mark returned _
    and (after Turn.unmark(_) returned _ { Turn.mark returned _ })
    and Turn.leave_note never called
}

pub fn Turn.lock_state(self) -> LockState {
  claim if succeeds {
    last grants.File.size(file) returned size
      and is_lock(file)
      and (result is :marked) == (size > 0 and size != note_size)
  }

  size = @lock.size()
  if size == empty_size { :empty } else if size == note_size { :noted } else { :marked }
}

pub fn Turn.mark(self) {
  claim if succeeds {
    last grants.File.resize(file, size) returned _ and is_lock(file) and size == 1
  }

  @lock.resize(mark_size)
}

// A failure here isn't the append's, and a mark that stays only costs a needless repair.
pub fn Turn.unmark(self) {
  as_cleanup(() => @lock.resize(empty_size)) catch _ {}
}

// Puts a note in the mark's place. If there's no room for one, the next commit lists the folder.
pub fn Turn.leave_note(self, newest: FileNumber) {
  @lock.write_at(0, u64(newest).be_bytes()) catch _ { @unmark() }
}

// Returns none if the note is garbled, as it may be after a power cut.
pub fn Turn.read_note(self) -> FileNumber? {
  FileNumber.of(try @folder.readable.read_bytes_at(lock_name, 0, note_size).be64(0))
}

// A folder doesn't tell its limit on a file's size, but it applies it even to a write of no bytes.
pub fn Turn.allows_size(self, size: Size) -> Bool {
  @lock.write_at(size, []) catch io.Error { reason: :too_large, .. } { return false }
  true
}
