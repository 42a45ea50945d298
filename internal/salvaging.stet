// Reads the entries that a damaged journal still has, and tells what's between them.

import grants
import io
import ./encoding { Entry }
import ./layout { FileNumber, Position, Span }
import ./reading { MissingFile }
import ./stepping

pub type Salvaged = entry(Entry, Position) | gap(Span)

pub fn salvage<E>(folder: grants.Readable, from_file: FileNumber, visit: fn(Salvaged) fails E)
    fails E | MissingFile | io.Error {
  newest = reading.newest_from(folder, from_file) else return
  for file in from_file..=newest {
    size = salvage_file(folder, file, visit)
    if size == 0 and file < newest { visit(:gap(Span { file, offset: 0, size: 0 })) }
  }
}

// Passes `visit` the entries and the gaps of one file, and returns that file's size.
fn salvage_file<E>(folder: grants.Readable, file: FileNumber, visit: fn(Salvaged) fails E) -> Size
    fails E | MissingFile | io.Error {
  var offset: Size = 0, wanted: Size = reading.read_size
  loop {
    // A writer may replace the end of the file between two reads. So as in a scan, each read starts
    // where an entry ended, and an entry that nothing follows is left for the next read.
    bytes = reading.read_from(folder, Position { file, offset }, wanted)
    is_last_read = bytes.size < wanted
    var rest = bytes[..]
    while stepping.next_entry(rest) is some((skipped, entry)) {
      size = skipped + encoding.encoded_size(entry)
      if size == rest.size and not is_last_read { break }

      if skipped > 0 { visit(:gap(Span { file, offset, size: skipped })) }
      visit(:entry(entry, Position { file, offset: offset + skipped }))
      offset += size
      rest = rest[size..]
    }

    if is_last_read {
      if not rest.is_empty() { visit(:gap(Span { file, offset, size: rest.size })) }
      return offset + rest.size
    }

    if rest.size == bytes.size { wanted *= 2 }
  }
}
