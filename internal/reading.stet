// Reads entries back from a journal's files.

import grants
import io
import ./encoding { Entry }
import ./layout { FileNumber, Position }
import ./leftovers

// What's at this position isn't an entry, and isn't what an interrupted append leaves.
pub data Damaged { at: Position }

Damaged is Shown {
  fn text(self) -> LogLine {
    "{layout.file_name(@at.file)} is damaged at byte {@at.offset}"
  }
}

// A file that should be in the folder isn't there.
pub data MissingFile { file: FileNumber }

MissingFile is Shown {
  fn text(self) -> LogLine { "{layout.file_name(@file)} is missing from the journal" }
}

// How much of a file is read at a time, unless one entry needs more.
const read_size = 1 << 16

pub fn newest_file(folder: grants.Readable) -> FileNumber? {
  folder.list_names(".").filter_map(name => layout.file_number(name)).max()
}

pub fn replay<E>(folder: grants.Readable, from_file: FileNumber, visit: fn(Entry, Position) fails E)
    fails E | Damaged | MissingFile | io.Error {
  newest = newest_file(folder) else {
    if from_file == 1 { return }  // A journal has no files until its first append.
    fail MissingFile { file: from_file }
  }

  if from_file > newest { fail MissingFile { file: from_file } }

  for file in from_file..=newest {
    scanned = scan(folder, Position { file, offset: 0 }, visit)

    // A writer only moves on from a file that has at least one entry, and nothing after its last.
    is_complete = scanned.end.offset > 0 and not scanned.has_leftovers
    if file < newest and not is_complete { fail Damaged { at: scanned.end } }
  }
}

// `end` is where a file's last whole entry ends, and `has_leftovers` says whether an unfinished
// one follows it.
pub data Scanned { end: Position, has_leftovers: Bool }

// Passes `visit` each whole entry from `start` to the end of that file.
pub fn scan<E>(
  folder: grants.Readable,
  start: Position,
  visit: fn(Entry, Position) fails E,
) -> Scanned fails E | Damaged | MissingFile | io.Error {
  claim if succeeds {
    result.end.file == start.file and result.end.offset >= start.offset
  }

  var at = start, wanted: Size = read_size
  loop {
    // Each read starts at an entry, so no entry is pieced together from two reads, between which
    // a writer might have replaced an unfinished one.
    bytes = read_from(folder, at, wanted)
    var rest = bytes[..]
    while encoding.decode_first(rest) is some(entry) {
      decreases rest.size

      visit(entry, at)
      size = encoding.encoded_size(entry)
      at.offset += size
      rest = rest[size..]
    }

    if bytes.size < wanted {
      if not leftovers.is_unfinished_entry(rest, at.offset) { fail Damaged { at } }
      return Scanned { end: at, has_leftovers: not rest.is_empty() }
    }

    if rest.size == bytes.size { wanted *= 2 }
  }
}

fn read_from(folder: grants.Readable, at: Position, size: Size) -> List<u8> {
  folder.read_bytes_at(layout.file_name(at.file), at.offset, size) catch e {
    if e.reason is :missing { fail MissingFile { file: at.file } }
    fail e
  }
}
