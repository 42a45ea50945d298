// Checks that a folder suits the cap that it's opened with.

import grants
import ./layout { FileNumber, Position }
import ./reading
import ./turns { Turn }

// The folder already has a file that's larger than the cap.
pub data FileOverCap { file: FileNumber, size: Int, cap: Size }

FileOverCap is Shown {
  fn text(self) -> LogLine {
    "{layout.file_name(@file)} has {@size} bytes, which is over the cap of {@cap}"
  }
}

// The folder's own limit on a file's size is lower than the cap.
pub data CapOverFolderLimit { cap: Size }

CapOverFolderLimit is Shown {
  fn text(self) -> LogLine {
    "the folder doesn't allow files as large as the cap of {@cap} bytes"
  }
}

// A lower limit would otherwise go unnoticed until a file reached it, and then stop every append.
pub fn check_folder_limit(turn: Turn, cap: Size) {
  if not turn.allows_size(cap) { fail CapOverFolderLimit { cap } }
}

pub fn check_file_sizes(folder: grants.Readable, cap: Size) {
  for item in folder.list(".") {
    file = layout.file_number(item.name) else continue
    if item.stat.kind is :link {
      check_linked_size(folder, file, cap)
    } else if item.stat.size > cap {
      fail FileOverCap { file, size: item.stat.size, cap }
    }
  }
}

// A link that leads to no file that can be read here is left for whatever needs its entries.
fn check_linked_size(folder: grants.Readable, file: FileNumber, cap: Size) {
  reach = reading.reach(folder, Position { file, offset: cap }) catch e {
    if e.reason is :denied | :invalid | :is_folder | :not_folder | :not_file { return }
    fail e
  }

  if reach is some(:past_it) {
    var size = 0
    folder.read_with(layout.file_name(file), bytes => { size += bytes.size })
    fail FileOverCap { file, size, cap }
  }
}
