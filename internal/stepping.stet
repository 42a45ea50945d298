// Finds the entry that follows some damage.
//
// It steps from each entry to the next by its size, and never searches. An entry's text can quote
// another entry byte for byte, and a search would take that for one that had been committed.

import crc
import ./encoding { Entry, checksum_size, decode_first, decode_header, header_size }

// Returns how many bytes of damaged entries `bytes` starts with, and the whole entry after them.
pub inline fn next_entry(bytes: [u8]) -> (Size, Entry)? {
  claim terminates

  // The entry is really there, and nothing is skipped if `bytes` starts with one.
  claim if result is some((skipped, entry)) {
    skipped <= bytes.size and decode_first(bytes[skipped..]) == entry
  }

  claim if decode_first(bytes) is some(entry) { result == (0, entry) }

  // Damage that spares an entry's header doesn't cost the entry after it, or reveal one inside it.
  claim if decode_first(bytes) is none and decode_header(bytes) is some(header) {
    size = header.entry_size()
    (if result is some((skipped, _)) { skipped >= size })
      and if size <= bytes.size and decode_first(bytes[size..]) is some(next) {
        result == (size, next)
      }
  }

  var skipped: Size = 0
  loop {
    invariant if skipped > 0 and decode_header(bytes) is some(header) {
      size = header.entry_size()
      skipped == size or (skipped > size and decode_first(bytes[size..]) is none)
    }

    decreases bytes.size - skipped

    if decode_first(bytes[skipped..]) is some(entry) { return (skipped, entry) }
    skipped += try damaged_size(bytes[skipped..])
  }
}

// Returns the size of the damaged entry that `bytes` starts with, if it's known and all there.
fn damaged_size(bytes: [u8]) -> Size? {
  header = decode_header(bytes) else return size_before_change(bytes)
  if header.entry_size() <= bytes.size { header.entry_size() } else { none }
}

// Returns the size of the entry that `bytes` would start with, but for one byte of its header.
fn size_before_change(bytes: [u8]) -> Size? {
  claim if result is some(size) { header_size < size <= bytes.size }

  if bytes.size < header_size { return none }
  change = try change_by_mismatch.get(mismatch(bytes))
  var mended = copy bytes[..header_size]
  mended[change.at] ^= change.bits
  size = (try decode_header(mended)).entry_size()
  if size > bytes.size { return none }

  // Two changed bytes can pass for a third, and give a wrong size. The text's checksum shows that.
  mended.extend(bytes[header_size..size])
  if decode_first(mended) is none { none } else { size }
}

// Returns the bits in which a header's checksum differs from the one that it should have.
fn mismatch(header: [u8]) -> u32 {
  checksum_at = header_size - checksum_size
  header.load_be32(checksum_at) ^ crc.crc32c(0, header[..checksum_at])
}

// The bits that were flipped in one byte of a header.
data Change { at: Size, bits: u8 }

// A CRC is linear, so a change causes the same mismatch in every header. No two cause the same one.
const change_by_mismatch: Map<u32, Change> = list_changes()

fn list_changes() -> Map<u32, Change> {
  var changes = Map<u32, Change>()
  zeros = [u8(0); header_size]
  for at in 0..header_size {
    for bits in 1..=255 {
      var changed = copy zeros
      changed[at] = u8(bits)
      changes[mismatch(changed) ^ mismatch(zeros)] = Change { at, bits: u8(bits) }
    }
  }

  changes
}
