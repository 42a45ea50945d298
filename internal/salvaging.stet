// Reads the entries that a damaged journal still has, and tells what's between them.

import grants
import io
import ./encoding
import ./layout { FileNumber, Position, Span }
import ./reading { MissingFile }
import ./walking { Salvaged, has_reached, holds, is_after_gap, report }

pub fn salvage<E>(folder: grants.Readable, from_file: FileNumber, visit: fn(Salvaged) fails E)
    fails E | MissingFile | io.Error {
  // The files are salvaged in order, and each just once.
  claim before salvage_file(_, file, _) {
    done = salvage_file.calls.size
    file == from_file + done
  } except [visit]

  // Success means that none was left out.
  claim if succeeds {
    salvage_file never failed
      and last reading.newest_file returned found
      and if found is some(newest) {
        newest >= from_file and salvage_file.calls.size == newest - from_file + 1
      } else {
        from_file == 1
      }
  } except [visit]

  newest = reading.newest_from(folder, from_file) else return
  for file in from_file..=newest {
    size = salvage_file(folder, file, visit)
    if size == 0 and file < newest { visit(:gap(Span { file, offset: 0, size: 0 })) }
  }
}

// Passes `visit` the entries and the gaps of one file, and returns that file's size.
fn salvage_file<E>(folder: grants.Readable, file: FileNumber, visit: fn(Salvaged) fails E) -> Size
    fails E | MissingFile | io.Error {
  spec start = Position { file, offset: 0 }

  // Each entry or gap starts where the last one ended, and the last of them ends with the file.
  claim before report(item, _) {
    match item {
      :entry(_, at) => at.file == file and has_reached(start, at.offset)
      :gap(span) => span.file == file and has_reached(start, span.offset) and span.size > 0
    }
  } except [visit]

  claim if succeeds {
    has_reached(start, result) and every contents: List<u8> {
      if holds(file, contents) { result == contents.size }
    }
  } except [visit]

  // An entry is just what the file has there, and no gap starts where a replay would find one.
  claim before report(item, _) {
    every contents: List<u8> {
      if holds(file, contents) {
        match item {
          :entry(entry, at) => appears_at(contents, encoding.encoding(entry), at.offset)
          :gap(span) => span.offset + span.size <= contents.size
            and encoding.decode_first(contents[span.offset..]) is none
        }
      }
    }
  } except [visit]

  // One gap never follows another.
  claim before report(item, _) { item is :entry(_, _) or not is_after_gap() } except [visit]

  claim never uses files except [files.read, visit]

  rest = walking.walk(folder, Position { file, offset: 0 }, none, :step_over, visit)
  size = rest.bytes.size
  if size > 0 {
    report(:gap(Span { file, offset: rest.at.offset, size }), visit)
  }

  rest.at.offset + size
}
