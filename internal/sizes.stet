// Measures a journal file, even one that's a symbolic link.

import grants
import io
import ./layout { FileNumber, Position }
import ./reading { MissingFile }

pub type Reach = before_it | at_it | past_it

// Says where a file ends, compared with this place in it, or none if the file is missing.
pub fn reach(folder: grants.Readable, at: Position) -> Reach? {
  stat = try folder.stat(layout.file_name(at.file))
  end = try size_between(folder, at.file, stat, low: max(at.offset - 1, 0), high: at.offset + 1)
  if end < at.offset { :before_it } else if end == at.offset { :at_it } else { :past_it }
}

// Returns the size of the file that has this `stat`, or the nearer bound if it's outside them. It's
// none for a link that leads nowhere.
pub fn size_between(
  folder: grants.Readable,
  file: FileNumber,
  stat: io.Stat,
  low: Size,
  high: Int = Int.max_value(),
) -> Int? {
  require low <= high

  if stat.kind is not :link { return stat.size.clamp(low, high) }

  // A link's stat is its own, and only a read follows it. Two bytes are usually enough to tell.
  bytes = reading.read_from(folder, Position { file, offset: low }, 2) catch MissingFile(_) {
    return none
  }

  if bytes.size < 2 or high - low <= 2 { return min(low + bytes.size, high) }

  var size = 0
  folder.read_with(layout.file_name(file), chunk => { size += chunk.size })
  size.clamp(low, high)
}
