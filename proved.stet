// Laws that take more than one call to state. The package's users can't import this file.
import ./internal/encoding { Entry, decode_first, encode }
import ./internal/layout { FileNumber, file_name, file_number }

// Decoding an encoded entry gives back the same entry, whatever bytes come after it.
pub fn decodes_to_same_entry(entry: Entry, later: [u8]) -> Bool {
  claim result

  decode_first(encode(entry) + later) == entry
}

// Two different entries never share an encoding.
pub fn encodings_differ(first: Entry, second: Entry) -> Bool {
  claim result == (first != second)

  encode(first) != encode(second)
}

// A reader knows each file by its name, and so no two files share one.
pub fn name_gives_back_number(file: FileNumber) -> Bool {
  claim result

  file_number(file_name(file)) == file
}
