// Checks that a folder suits the cap that it's opened with.

import grants
import ./layout { FileNumber }
import ./sizes
import ./turns { Turn }

// The folder already has a file that's larger than the cap.
pub data FileOverCap { file: FileNumber, size: Int, cap: Size }

FileOverCap is Shown {
  fn text(self) -> LogLine {
    "{layout.file_name(@file)} has {@size} bytes, which is over the cap of {@cap}"
  }
}

// The folder's own limit on a file's size is lower than the cap.
pub data CapOverFolderLimit { cap: Size }

CapOverFolderLimit is Shown {
  fn text(self) -> LogLine {
    "the folder doesn't allow files as large as the cap of {@cap} bytes"
  }
}

// A lower limit would otherwise go unnoticed until a file reached it, and then stop every append.
pub fn check_folder_limit(turn: Turn, cap: Size) {
  if not turn.allows_size(cap) { fail CapOverFolderLimit { cap } }
}

pub fn check_file_sizes(folder: grants.Readable, cap: Size) {
  for item in folder.list(".") {
    file = layout.file_number(item.name) else continue

    // A file that can't be reached from here is left for whatever needs its entries.
    measured = sizes.size_between(folder, file, item.stat, low: cap) catch e {
      if e.reason is :denied | :invalid | :is_folder | :not_folder | :not_file { continue }
      fail e
    }

    if measured is some(size) and size > cap { fail FileOverCap { file, size, cap } }
  }
}
