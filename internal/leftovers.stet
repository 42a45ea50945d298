// Tells what an interrupted append leaves at the end of a file from damage.
//
// Each entry is synced before the next is begun, so a crash leaves part of at most one. That part
// may stop early, and after a power cut any of its sectors may read as zeros. Anything else counts
// as damage, because the next writer deletes whatever is accepted here.

import ./encoding { header_size }

const sector_size = 512

// `bytes` runs from `offset` to the end of the file, and doesn't start with a valid entry.
pub fn is_unfinished_entry(bytes: [u8], offset: Size) -> Bool {
  if bytes.size < header_size { return true }
  if encoding.decode_header(bytes) is some(header) {
    size = header.entry_size()
    return bytes.size < size or (bytes.size == size and has_blank_sector(bytes, offset, size))
  }

  // Without a header the entry's size is unknown, so look for a later entry instead.
  has_blank_sector(bytes, offset, header_size) and not has_header(bytes)
}

// Whether `bytes` is all zeros in one of the sectors that its first `count` bytes are in.
fn has_blank_sector(bytes: [u8], offset: Size, count: Size) -> Bool {
  for start in -(offset % sector_size)..count by sector_size {
    piece = bytes[max(start, 0)..min(start + sector_size, bytes.size)]
    if piece.all(byte => byte == 0) { return true }
  }

  false
}

fn has_header(bytes: [u8]) -> Bool {
  for start in 0..bytes.size {
    if encoding.decode_header(bytes[start..]) is not none { return true }
  }

  false
}
