// Adds encoded entries to a journal's files.

import grants
import ./layout { Position }
import ./reading

// The folder already has a file that's larger than the cap.
pub data FileOverCap { file: layout.FileNumber, size: Int, cap: Size }

FileOverCap is Shown {
  fn text(self) -> LogLine {
    "{layout.file_name(@file)} has {@size} bytes, which is over the cap of {@cap}"
  }
}

pub fn check_file_sizes(folder: grants.Readable, cap: Size) {
  for item in folder.list(".") {
    if layout.file_number(item.name) is some(file) and item.stat.size > cap {
      fail FileOverCap { file, size: item.stat.size, cap }
    }
  }
}

// Removes what an interrupted append has left, and returns where the journal's last entry ends.
pub fn recover(folder: grants.Writable) -> Position {
  file = reading.newest_file(folder.readable) else return Position { file: 1, offset: 0 }
  scanned = reading.scan(folder.readable, Position { file, offset: 0 }, (_, _) => {})
  if scanned.has_leftovers {
    folder.with_open(
      layout.file_name(file),
      durable: false,
      newest => cut(newest, scanned.end.offset),
    )
  }

  scanned.end
}

// Without the sync, a power cut could bring the bytes back, and mix them with the next entry's.
fn cut(file: grants.File, size: Size) {
  file.resize(size)
  file.sync()
}

// Writes an entry's bytes and makes them durable.
pub fn write_entry(folder: grants.Writable, at: Position, bytes: [u8]) {
  // A file's name only has to be synced before its first entry.
  folder.with_open(layout.file_name(at.file), durable: at.offset == 0, file => {
    file.write_at(at.offset, bytes)
    file.sync()
  })
}
