// Adds encoded entries to a journal's files.

import grants
import io
import ./layout { Position }
import ./reading { Damaged, MissingFile, Scanned }

// The folder already has a file that's larger than the cap.
pub data FileOverCap { file: layout.FileNumber, size: Int, cap: Size }

FileOverCap is Shown {
  fn text(self) -> LogLine {
    "{layout.file_name(@file)} has {@size} bytes, which is over the cap of {@cap}"
  }
}

pub fn check_file_sizes(folder: grants.Readable, cap: Size) {
  for item in folder.list(".") {
    if layout.file_number(item.name) is some(file) and item.stat.size > cap {
      fail FileOverCap { file, size: item.stat.size, cap }
    }
  }
}

const lock_name = "journal.lock"

// Calls `work` while no other writer can, or fails with `:busy` if one is at work. The lock is only
// held for a turn, since a folder with a size limit doesn't let a package keep a file open.
pub fn in_turn<T: Owned, E>(folder: grants.Writable, work: fn() -> T fails E | io.Error) -> T
    fails E | io.Error {
  folder.with_open(lock_name, durable: false, lock => {
    lock.lock(:exclusive)
    work()
  })
}

// Removes what an interrupted append has left, and returns where the journal's last entry ends.
pub fn recover(folder: grants.Writable) -> Position {
  file = reading.newest_file(folder.readable) else return Position { file: 1, offset: 0 }
  recover_from(folder, Position { file, offset: 0 })
}

// Does the same for a writer whose last turn ended at `known`, without reading what it has seen.
pub fn catch_up(folder: grants.Writable, known: Position) -> Position {
  stat = folder.readable.stat(layout.file_name(known.file))
  has_rolled_over =
    known.file.checked_add(1) is some(next) and folder.readable.exists(layout.file_name(next))

  if stat is some(newest) and not has_rolled_over {
    if newest.size == known.offset { return known }
    if newest.size > known.offset { return recover_from(folder, known) }
    fail Damaged { at: Position { file: known.file, offset: Size(newest.size) } }
  }

  // Older files may have been archived, but the journal never goes backward.
  end = recover(folder)
  if (end.file, end.offset) < (known.file, known.offset) { fail MissingFile { file: known.file } }
  end
}

fn recover_from(folder: grants.Writable, start: Position) -> Position {
  Scanned { end, has_leftovers } = reading.scan(folder.readable, start, (_, _) => {})
  if has_leftovers {
    folder.with_open(layout.file_name(end.file), durable: false, file => cut(file, end.offset))
  }

  end
}

// Without the sync, a power cut could bring the bytes back, and mix them with the next entry's.
fn cut(file: grants.File, size: Size) {
  file.resize(size)
  file.sync()
}

// Writes an entry's bytes and makes them durable.
pub fn write_entry(folder: grants.Writable, at: Position, bytes: [u8]) {
  // A file's name only has to be synced before its first entry.
  folder.with_open(layout.file_name(at.file), durable: at.offset == 0, file => {
    file.write_at(at.offset, bytes)
    file.sync()
  })
}
