// Laws that take more than one call to state. The package's users can't import this file.
import ./internal/encoding {
  Entry, changed_byte_is_noticed, decode_first, encode, encoded_size, header_size,
}
import ./internal/layout { FileNumber, Span, file_name, file_number }
import ./internal/records { record_name, recorded_span }
import ./internal/stepping { next_entry }

// Decoding an encoded entry gives back the same entry, whatever bytes come after it.
pub fn decodes_to_same_entry(entry: Entry, later: [u8]) -> Bool {
  claim result

  decode_first(encode(entry) + later) == entry
}

// Two different entries never share an encoding.
pub fn encodings_differ(first: Entry, second: Entry) -> Bool {
  claim result == (first != second)

  encode(first) != encode(second)
}

// An entry with one byte changed isn't decoded, as that entry or as any other.
pub fn decodes_after_change(entry: Entry, later: [u8], at: Size, byte: u8) -> Bool {
  require at < encoded_size(entry)

  claim result == (byte == encode(entry)[at])

  var bytes = encode(entry) + later
  if byte != bytes[at] {
    proof changed_byte_is_noticed(entry, bytes, at, byte)
  }

  bytes[at] = byte
  decode_first(bytes) is not none
}

// A changed byte that's after its entry's header doesn't cost a salvage the next entry.
pub fn finds_next_after_change(entry: Entry, next: Entry, later: [u8], at: Size, byte: u8) -> Bool {
  require header_size <= at < encoded_size(entry), byte != encode(entry)[at]

  claim result

  var bytes = encode(entry) + encode(next) + later
  proof changed_byte_is_noticed(entry, bytes, at, byte)
  bytes[at] = byte
  next_entry(bytes) == (encoded_size(entry), next)
}

// A reader knows each file by its name, and so no two files share one.
pub fn name_gives_back_number(file: FileNumber) -> Bool {
  claim result

  file_number(file_name(file)) == file
}

// A record is nothing but its name, so that has to give back all three numbers.
pub fn name_gives_back_span(removed: Span) -> Bool {
  claim result

  recorded_span(record_name(removed)) == removed
}

// A record is never taken for a journal file.
pub fn record_has_no_file_number(removed: Span) -> Bool {
  claim result

  file_number(record_name(removed)) is none
}
