// Reads entries back from a journal's files.

import grants
import io
import ./encoding { Entry }
import ./layout { FileNumber, Position, Span }
import ./leftovers
import ./walking { has_reached, holds, is_all_of, report }

// What's at this position isn't an entry, and isn't what an interrupted append leaves.
pub data Damaged { at: Position }

Damaged is Shown {
  fn text(self) -> LogLine {
    "{layout.file_name(@at.file)} is damaged at byte {@at.offset}"
  }
}

// A file that should be in the folder isn't there.
pub data MissingFile { file: FileNumber }

MissingFile is Shown {
  fn text(self) -> LogLine { "{layout.file_name(@file)} is missing from the journal" }
}

pub fn newest_file(folder: grants.Readable) -> FileNumber? {
  claim if succeeds {
    last grants.Readable.list_names returned names
      and (every name in names {
        if layout.file_number(name) is some(file) { result is some(newest) and file <= newest }
      })
      and if result is some(newest) { names.has(layout.file_name(newest)) }
  }

  folder.list_names(".").filter_map(name => layout.file_number(name)).max()
}

// Returns the last file to read for a reader that starts at `from_file`, if there are any.
pub fn newest_from(folder: grants.Readable, from_file: FileNumber) -> FileNumber? {
  newest = newest_file(folder) else {
    if from_file == 1 { return none }  // A journal has no files until its first append.
    fail MissingFile { file: from_file }
  }

  if from_file > newest { fail MissingFile { file: from_file } }
  newest
}

pub fn replay<E>(folder: grants.Readable, from_file: FileNumber, visit: fn(Entry, Position) fails E)
    fails E | Damaged | MissingFile | io.Error {
  // The files are scanned in order, each from its start to its end.
  claim before scan(_, start, stop, _) {
    start.file == from_file + scan.calls.size and start.offset == 0 and stop is none
  } except [visit]

  // Success means that every file was read to its end, and that only the newest is unfinished.
  claim if succeeds {
    scan never failed
      and last newest_file returned found
      and if found is some(newest) {
        newest >= from_file
          and scan.calls.size == newest - from_file + 1
          and every scan(_, _, _, _) returned scanned {
            scanned.end.file == newest or (scanned.end.offset > 0 and not scanned.has_leftovers())
          }
      } else {
        from_file == 1
      }
  } except [visit]

  newest = newest_from(folder, from_file) else return
  for file in from_file..=newest {
    scanned = scan(folder, Position { file, offset: 0 }, visit)
    if file < newest and not scanned.is_complete() { fail Damaged { at: scanned.end } }
  }
}

pub fn passed_over(folder: grants.Readable) -> Span? {
  // The answer is all that follows the newest file's whole entries, and none if that's nothing.
  claim if succeeds {
    last newest_file returned found
      and if found is some(file) {
        last scan(_, start, stop, _) returned scanned
          and start == Position { file, offset: 0 }
          and stop is none
          and if scanned.leftover_size == 0 {
            result is none
          } else {
            result == Span { file, offset: scanned.end.offset, size: scanned.leftover_size }
          }
      } else {
        result is none
      }
  }

  file = try newest_file(folder)
  scan(folder, Position { file, offset: 0 }, (_, _) => {}).leftovers()
}

// `end` is where a file's last whole entry ends, and `leftover_size` is how many bytes of an
// unfinished one follow it.
pub data Scanned { end: Position, leftover_size: Size }

pub fn Scanned.has_leftovers(self) -> Bool { @leftover_size > 0 }

// A writer only moves on from a file that has at least one entry, and nothing after its last.
pub fn Scanned.is_complete(self) -> Bool { @end.offset > 0 and not @has_leftovers() }

pub fn Scanned.leftovers(self) -> Span? {
  if not @has_leftovers() { return none }
  Span { file: @end.file, offset: @end.offset, size: @leftover_size }
}

// Passes `visit` each whole entry from `start` to the end of that file. Given an offset to `stop`
// at, it reads nothing from there on, and treats the file as if it had been cut there.
pub fn scan<E>(
  folder: grants.Readable,
  start: Position,
  stop: Size? = none,
  visit: fn(Entry, Position) fails E,
) -> Scanned fails E | Damaged | MissingFile | io.Error {
  require start.offset <= (stop else start.offset)

  claim if succeeds {
    result.end.file == start.file and result.end.offset >= start.offset
  }

  // Each visit is to the entry whose bytes come next, so none is skipped, repeated or made up.
  claim before report(item, _) {
    item is :entry(entry, at)
      and at.file == start.file
      and has_reached(start, at.offset)
      and every contents: List<u8> {
        if holds(start.file, contents) { appears_at(contents, encoding.encoding(entry), at.offset) }
      }
  } except [visit]

  // It only succeeds when all that's left is nothing, or an unfinished entry.
  claim if succeeds {
    has_reached(start, result.end.offset) and every contents: List<u8> {
      if is_all_of(start, stop, contents) {
        result.end.offset <= contents.size
          and result.leftover_size == contents.size - result.end.offset
          and encoding.decode_first(contents[result.end.offset..]) is none
          and leftovers.is_unfinished_entry(contents[result.end.offset..], result.end.offset)
      }
    }
  } except [visit]

  // It only reports damage where there's neither a whole entry nor an unfinished one.
  claim if fails Damaged(damage) and report never failed {
    damage.at.file == start.file
      and has_reached(start, damage.at.offset)
      and every contents: List<u8> {
        if is_all_of(start, stop, contents) {
          damage.at.offset <= contents.size
            and encoding.decode_first(contents[damage.at.offset..]) is none
            and not leftovers.is_unfinished_entry(contents[damage.at.offset..], damage.at.offset)
        }
      }
  } except [visit]

  // It reads nothing before `start`, or from `stop` on.
  claim before grants.Readable.read_bytes_at(_, name, at, size) {
    name == layout.file_name(start.file)
      and at >= start.offset
      and if stop is some(end) { at + size <= end }
  } except [visit]

  claim never uses files except [files.read, visit]

  rest = walking.walk(folder, start, stop, :halt, item => {
    if item is :entry(entry, at) { visit(entry, at) }
  })

  if not leftovers.is_unfinished_entry(rest.bytes, rest.at.offset) { fail Damaged { at: rest.at } }
  Scanned { end: rest.at, leftover_size: rest.bytes.size }
}

pub fn read_from(folder: grants.Readable, at: Position, size: Size) -> List<u8> {
  folder.read_bytes_at(layout.file_name(at.file), at.offset, size) catch e {
    if e.reason is :missing { fail MissingFile { file: at.file } }
    fail e
  }
}
