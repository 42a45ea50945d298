// Tells what an interrupted append leaves at the end of a file from damage.
//
// Each entry is synced before the next is begun, so a crash leaves part of at most one. That part
// may stop early, and after a power cut any of its sectors may read as zeros. Anything else counts
// as damage, because the next writer deletes whatever is accepted here.

part leftovers_laws

import crc
import ./encoding {
  Entry, checksum_shows_change, checksum_size, decode_header, encoding, encoding_has_parts,
  header_size, marker,
}

const sector_size = 512

// `bytes` runs from `offset` to the end of the file, and doesn't start with a valid entry.
pub fn is_unfinished_entry(bytes: [u8], offset: Size) -> Bool {
  // Nothing is accepted that reaches past one entry, or hides a whole one behind a lost header.
  claim if result {
    if decode_header(bytes) is some(header) {
      bytes.size <= header.entry_size()
    } else {
      every start in 0..bytes.size { decode_header(bytes[start..]) is none }
    }
  }

  // However little there is, it starts as every entry does, until it meets a blank sector.
  claim if result {
    every at in 0..min(4, bytes.size) {
      bytes[at] == big_endian_bytes(Int(marker), 4)[at]
        or any lost in 0..=at { is_blank(bytes, offset, lost) }
    }
  }

  // If none of it is missing, then a blank sector has to account for the checksum that's wrong.
  claim if result and bytes.size >= header_size {
    if decode_header(bytes) is some(header) {
      bytes.size < header.entry_size() or is_explained(bytes, offset, header_size, bytes.size)
    } else {
      is_explained(bytes, offset, 0, header_size)
    }
  }

  intact = bytes[..first_blank_sector(bytes, offset)]
  if not marker.be_bytes().starts_with(intact.first_items(4)) { return false }
  if bytes.size < header_size { return true }

  if decode_header(bytes) is some(header) {
    size = header.entry_size()
    return bytes.size < size or (bytes.size == size and stops_early(intact, header_size, size))
  }

  // Without a header the entry's size is unknown, so look for a later entry instead.
  stops_early(intact, 0, header_size) and not has_header(bytes)
}

// Returns where `bytes` first has a sector in which it's all zeros, or its size if it has none.
fn first_blank_sector(bytes: [u8], offset: Size) -> Size {
  claim result <= bytes.size
  claim every at in 0..result { not is_blank(bytes, offset, at) }
  claim result == bytes.size or is_blank(bytes, offset, result)

  var start = 0
  while start < bytes.size {
    // Only the first and the last pass may cover less than a whole sector.
    invariant start == 0 or start == bytes.size or (offset + start) % sector_size == 0
    invariant every at in 0..start { not is_blank(bytes, offset, at) }

    end = min(start + sector_size - (offset + start) % sector_size, bytes.size)
    if bytes[start..end].all(byte => byte == 0) { break }
    start = end
  }

  start
}

// Whether `intact` could be the start of a part that runs from `start` to `end`, and ends with its
// checksum. An entry may have just a byte or two in its last sector, which are often zeros by
// chance. They can't account for a mismatch in the bytes of the checksum that come before them.
fn stops_early(intact: [u8], start: Size, end: Size) -> Bool {
  checksum_at = end - checksum_size
  if intact.size >= end { return false }
  if intact.size <= checksum_at { return true }
  crc.crc32c(0, intact[start..checksum_at]).be_bytes().starts_with(intact[checksum_at..])
}

fn has_header(bytes: [u8]) -> Bool {
  claim result == any start in 0..bytes.size { decode_header(bytes[start..]) is not none }

  for start in 0..bytes.size {
    if decode_header(bytes[start..]) is not none { return true }
  }

  false
}

// Whether the part from `start` to `end` meets a blank sector, and its checksum is right until
// then.
spec fn is_explained(bytes: [u8], offset: Int, start: Int, end: Int) -> Bool {
  require 0 <= start <= end - 4, end <= bytes.size

  checksum = big_endian_bytes(Int(crc.crc32c_of(0, bytes[start..end - 4])), 4)
  any lost in 0..end {
    is_blank(bytes, offset, lost)
      and every i in end - 4..lost { bytes[i] == checksum[i - (end - 4)] }
  }
}

// Whether the byte at `at` is in a sector where `bytes` has only zeros.
spec fn is_blank(bytes: [u8], offset: Int, at: Int) -> Bool {
  every i in 0..bytes.size {
    if (offset + i) / 512 == (offset + at) / 512 { bytes[i] == 0 }
  }
}
