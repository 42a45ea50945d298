// Reads the entries that a damaged journal still has, and tells what's between them.

import grants
import io
import ./encoding { Entry }
import ./layout { FileNumber, Position, Span }
import ./reading { MissingFile }
import ./stepping

pub type Salvaged = entry(Entry, Position) | gap(Span)

pub fn salvage<E>(folder: grants.Readable, from_file: FileNumber, visit: fn(Salvaged) fails E)
    fails E | MissingFile | io.Error {
  // The files are salvaged in order, and each just once.
  claim before salvage_file(_, file, _) {
    done = salvage_file.calls.size
    file == from_file + done
  } except [visit]

  // Success means that none was left out.
  claim if succeeds {
    salvage_file never failed
      and last reading.newest_file returned found
      and if found is some(newest) {
        newest >= from_file and salvage_file.calls.size == newest - from_file + 1
      } else {
        from_file == 1
      }
  } except [visit]

  newest = reading.newest_from(folder, from_file) else return
  for file in from_file..=newest {
    size = salvage_file(folder, file, visit)
    if size == 0 and file < newest { visit(:gap(Span { file, offset: 0, size: 0 })) }
  }
}

// Passes `visit` the entries and the gaps of one file, and returns that file's size.
fn salvage_file<E>(folder: grants.Readable, file: FileNumber, visit: fn(Salvaged) fails E) -> Size
    fails E | MissingFile | io.Error {
  // Each entry or gap starts where the last one ended, and the last of them ends with the file.
  claim before report(item, _) {
    match item {
      :entry(_, at) => at.file == file and has_reached(at.offset)
      :gap(span) => span.file == file and has_reached(span.offset) and span.size > 0
    }
  } except [visit]

  claim if succeeds {
    has_reached(result) and every contents: List<u8> {
      if reading.holds(file, contents) { result == contents.size }
    }
  } except [visit]

  // An entry is just what the file has there, and no gap starts where a replay would find one.
  claim before report(item, _) {
    every contents: List<u8> {
      if reading.holds(file, contents) {
        match item {
          :entry(entry, at) => appears_at(contents, encoding.encoding(entry), at.offset)
          :gap(span) => span.offset + span.size <= contents.size
            and encoding.decode_first(contents[span.offset..]) is none
        }
      }
    }
  } except [visit]

  // One gap never follows another.
  claim before report(item, _) {
    item is :entry(_, _) or not (last report(earlier, _) returned _ and earlier is :gap(_))
  } except [visit]

  claim never uses files except [files.read, visit]

  var offset: Size = 0, wanted: Size = reading.read_size
  loop {
    invariant has_reached(offset)
      and not (last report(earlier, _) returned _ and earlier is :gap(_))
    invariant every contents: List<u8> {
      if reading.holds(file, contents) { offset <= contents.size }
    }

    // A writer may replace the end of the file between two reads. So as in a scan, each read starts
    // where an entry ended, and an entry that nothing follows is left for the next read.
    bytes = reading.read_from(folder, Position { file, offset }, wanted)
    is_last_read = bytes.size < wanted
    spec read_at = offset
    var rest = bytes[..]
    while stepping.next_entry(rest) is some((skipped, entry)) {
      invariant read_at <= offset <= read_at + bytes.size and rest == bytes[offset - read_at..]
      decreases rest.size

      size = skipped + encoding.encoded_size(entry)
      if size == rest.size and not is_last_read { break }

      if skipped > 0 { report(:gap(Span { file, offset, size: skipped }), visit) }
      report(:entry(entry, Position { file, offset: offset + skipped }), visit)
      offset += size
      rest = rest[size..]
    }

    if is_last_read {
      if not rest.is_empty() { report(:gap(Span { file, offset, size: rest.size }), visit) }
      return offset + rest.size
    }

    if rest.size == bytes.size { wanted *= 2 }
  }
}

// A claim can name the calls of this, but not those of `visit`.
fn report<E>(item: Salvaged, visit: fn(Salvaged) fails E) fails E { visit(item) }

// Whether the last entry or gap that was visited ends at `offset`, or none was and that's 0.
spec fn has_reached(offset: Int) -> Bool {
  (report never called and offset == 0)
    or (last report(item, _) returned _ and offset == end_of(item))
}

spec fn end_of(item: Salvaged) -> Int {
  match item {
    :entry(entry, at) => at.offset + encoding.encoding(entry).size
    :gap(span) => span.offset + span.size
  }
}
