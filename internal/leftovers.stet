// Tells what an interrupted append leaves at the end of a file from damage.
//
// Each entry is synced before the next is begun, so a crash leaves part of at most one. That part
// may stop early, and after a power cut any of its sectors may read as zeros. Anything else counts
// as damage, because the next writer deletes whatever is accepted here.

import crc
import ./encoding { checksum_size, header_size }

const sector_size = 512

// `bytes` runs from `offset` to the end of the file, and doesn't start with a valid entry.
pub fn is_unfinished_entry(bytes: [u8], offset: Size) -> Bool {
  if bytes.size < header_size { return true }

  intact = bytes[..first_blank_sector(bytes, offset)]
  if encoding.decode_header(bytes) is some(header) {
    size = header.entry_size()
    return bytes.size < size or (bytes.size == size and stops_early(intact, header_size, size))
  }

  // Without a header the entry's size is unknown, so look for a later entry instead.
  stops_early(intact, 0, header_size) and not has_header(bytes)
}

// Returns where `bytes` first has a sector in which it's all zeros, or its size if it has none.
fn first_blank_sector(bytes: [u8], offset: Size) -> Size {
  var start = 0
  while start < bytes.size {
    end = min(start + sector_size - (offset + start) % sector_size, bytes.size)
    if bytes[start..end].all(byte => byte == 0) { break }
    start = end
  }

  start
}

// Whether `intact` could be the start of a part that runs from `start` to `end`, and ends with its
// checksum. An entry may have just a byte or two in its last sector, which are often zeros by
// chance. They can't account for a mismatch in the bytes of the checksum that come before them.
fn stops_early(intact: [u8], start: Size, end: Size) -> Bool {
  checksum_at = end - checksum_size
  if intact.size >= end { return false }
  if intact.size <= checksum_at { return true }
  crc.crc32c(0, intact[start..checksum_at]).be_bytes().starts_with(intact[checksum_at..])
}

fn has_header(bytes: [u8]) -> Bool {
  for start in 0..bytes.size {
    if encoding.decode_header(bytes[start..]) is not none { return true }
  }

  false
}
