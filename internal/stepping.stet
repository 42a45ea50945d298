// Finds the entry that follows some damage.
//
// It steps from each entry to the next by its size, and never searches. An entry's text can quote
// another entry byte for byte, and a search would take that for one that had been committed.

import ./encoding { Entry, decode_first, decode_header }

// Returns how many bytes of damaged entries `bytes` starts with, and the whole entry after them.
pub fn next_entry(bytes: [u8]) -> (Size, Entry)? {
  var skipped: Size = 0
  loop {
    if decode_first(bytes[skipped..]) is some(entry) { return (skipped, entry) }
    skipped += try damaged_size(bytes[skipped..])
  }
}

// Returns the size of the damaged entry that `bytes` starts with, if it's known and all there.
fn damaged_size(bytes: [u8]) -> Size? {
  size = (try decode_header(bytes)).entry_size()
  if size <= bytes.size { size } else { none }
}
