// Shows that `encoding` and the decoder agree on where each part of an entry is.
part of encoding

// Whether each part of the entry is at the offset where the decoder looks for it.
pub spec fn has_parts(bytes: [u8], entry: Entry) -> Bool {
  actor_end = header_size + entry.actor.size
  change_end = actor_end + entry.change.size
  change_end + checksum_size <= bytes.size
    and bytes.load_be32(0) == marker
    and Int(bytes.load_be64(4)) == twos_complement(entry.time.micros())
    and Int(bytes.load_be64(12)) == entry.actor.size
    and Int(bytes.load_be64(20)) == entry.change.size
    and bytes.load_be32(28) == crc.crc32c_of(0, bytes[..28])
    and bytes[header_size..actor_end] == entry.actor.bytes
    and bytes[actor_end..change_end] == entry.change.bytes
    and bytes.load_be32(change_end) == crc.crc32c_of(0, bytes[header_size..change_end])
}

proof fn parts_make_encoding(bytes: [u8], entry: Entry) {
  require has_parts(bytes, entry)

  claim encoding(entry).is_prefix_of(bytes)

  change_end = header_size + entry.actor.size + entry.change.size
  u32_at(bytes, 0, marker)
  u64_at(bytes, 4, twos_complement(entry.time.micros()))
  u64_at(bytes, 12, entry.actor.size)
  u64_at(bytes, 20, entry.change.size)
  u32_at(bytes, 28, crc.crc32c_of(0, bytes[..28]))
  prove bytes[..header_size] == with_checksum(header_fields(entry))
  prove bytes[header_size..change_end] == entry.actor.bytes + entry.change.bytes
  u32_at(bytes, change_end, crc.crc32c_of(0, bytes[header_size..change_end]))
  prove bytes[header_size..change_end + 4] == with_checksum(entry.actor.bytes + entry.change.bytes)
}

pub proof fn encoding_has_parts(bytes: [u8], entry: Entry) {
  claim if encoding(entry).is_prefix_of(bytes) { has_parts(bytes, entry) }

  if encoding(entry).is_prefix_of(bytes) {
    change_end = header_size + entry.actor.size + entry.change.size
    prove bytes[..header_size] == with_checksum(header_fields(entry))
    prove bytes[header_size..change_end + 4]
      == with_checksum(entry.actor.bytes + entry.change.bytes)
    u32_at(bytes, 0, marker)
    u64_at(bytes, 4, twos_complement(entry.time.micros()))
    u64_at(bytes, 12, entry.actor.size)
    u64_at(bytes, 20, entry.change.size)
    u32_at(bytes, 28, crc.crc32c_of(0, bytes[..28]))
    u32_at(bytes, change_end, crc.crc32c_of(0, bytes[header_size..change_end]))
  }
}

// A change to one byte of an entry is always noticed, whichever byte and whatever follows.
pub proof fn changed_byte_is_noticed(entry: Entry, bytes: [u8], at: Size, byte: u8) {
  require encoding(entry).is_prefix_of(bytes), at < encoding(entry).size, byte != bytes[at]

  claim every other: Entry {
    not encoding(other).is_prefix_of(bytes.with_item_at(at, byte))
  }

  change_end = header_size + entry.actor.size + entry.change.size
  encoding_has_parts(bytes, entry)
  if at < header_size {
    checksum_shows_change(bytes, 0, 28, at, byte)
  } else {
    checksum_shows_change(bytes, header_size, change_end, at, byte)
  }
}

pub proof fn checksum_shows_change(bytes: [u8], start: Int, end: Int, at: Int, byte: u8) {
  require 0 <= start <= end, start <= at < end + 4 <= bytes.size, byte != bytes[at]
  require bytes.load_be32(end) == crc.crc32c_of(0, bytes[start..end])

  spec changed = bytes.with_item_at(at, byte)
  claim changed.load_be32(end) != crc.crc32c_of(0, changed[start..end])

  if at < end {
    crc.crc32c_shows_change(0, bytes[start..end], at - start, byte)
  }
}

// A load gives a number exactly when that number's bytes are there.
proof fn u32_at(bytes: [u8], at: Int, n: u32) {
  require 0 <= at, at + 4 <= bytes.size

  claim (bytes.load_be32(at) == n) == (bytes[at..at + 4] == big_endian_bytes(Int(n), 4))
}

proof fn u64_at(bytes: [u8], at: Int, n: Int) {
  require 0 <= at, at + 8 <= bytes.size, 0 <= n < 1 << 64

  claim (Int(bytes.load_be64(at)) == n) == (bytes[at..at + 8] == big_endian_bytes(n, 8))

  big_endian_order(bytes[at..at + 8], big_endian_bytes(n, 8))
}
