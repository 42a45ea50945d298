// The records of the bytes that repairs have removed.
//
// A record is an empty file, and its name says all that it has to. So it's never over the cap, a
// crash can't leave part of one, and making the same one again changes nothing.

import grants
import ./layout { FileNumber, Span }

const prefix = "removed-"

// This doesn't start or end as a journal file's name does, so that a pattern which picks files to
// archive is unlikely to pick it too.
pub fn record_name(removed: Span) -> Text {
  "{prefix}{removed.file}-{removed.offset}-{removed.size}"
}

// Returns the bytes that a record with this name is about, or none if it isn't a record's name.
pub fn recorded_span(name: Str) -> Span? {
  claim every span: Span { (result == span) == (name == record_name(span)) }

  (file, rest) = (try name.strip_prefix(prefix)).cut('-')
  (offset, size) = (try rest).cut('-')
  removed = Span {
    file: try FileNumber.of(try file.to_int()),
    offset: try Size.of(try offset.to_int()),
    size: try Size.of(try (try size).to_int()),
  }

  if record_name(removed) == name { removed } else { none }
}

pub fn list(folder: grants.Readable) -> List<Span> {
  // Each record in the folder is listed, and nothing else is.
  claim if succeeds {
    last grants.Readable.list_names returned names
      and every removed: Span { result.has(removed) == names.has(record_name(removed)) }
  }

  claim if succeeds {
    every i in 1..result.size {
      (result[i - 1].file, result[i - 1].offset, result[i - 1].size)
        <= (result[i].file, result[i].offset, result[i].size)
    }
  }

  records = folder.list_names(".").filter_map(name => recorded_span(name))
  records.sorted_by(removed => (removed.file, removed.offset, removed.size))
}
