// The bytes that stand for one entry. Numbers are big-endian, and checksums are CRC-32C.
//
//     marker "AUD1" | time | actor's size | change's size | checksum | actor | change | checksum
//           4          8          8              8             4                           4
//
// The first five parts are the header. It has its own checksum so that a reader can trust the sizes
// before it has the rest, and so tell an entry that was cut short from one whose size was damaged.

part encoding_proofs

import crc

pub data Entry { actor: Text, change: Text, time: Moment }

pub const marker: u32 = 0x4155_4431
pub const header_size = 32
pub const checksum_size = 4

// The size of an entry whose actor and change are empty.
pub const overhead = header_size + checksum_size

pub fn encoded_size(entry: Entry) -> Size {
  claim result == encoding(entry).size

  overhead + entry.actor.size + entry.change.size
}

pub fn encode(entry: Entry) -> List<u8> {
  claim result == encoding(entry)

  var bytes = List<u8>()
  bytes.reserve(encoded_size(entry))
  bytes.put_be32(marker)
  bytes.put_be64(u64.wrap(entry.time.micros()))
  bytes.put_be64(u64(entry.actor.size))
  bytes.put_be64(u64(entry.change.size))
  bytes.put_be32(crc.crc32c(0, bytes))
  bytes.extend(entry.actor)
  bytes.extend(entry.change)
  bytes.put_be32(crc.crc32c(0, bytes[header_size..]))
  bytes
}

pub data Header { time: Moment, actor_size: Size, change_size: Size }

pub fn Header.entry_size(self) -> Int { overhead + @actor_size + @change_size }

// Returns the header that `bytes` starts with, or none if it's incomplete or invalid.
pub fn decode_header(bytes: [u8]) -> Header? {
  // A real entry's header is always recognized, and tells its size.
  claim every entry: Entry {
    if encoding(entry)[..header_size].is_prefix_of(bytes) {
      result is some(header) and header.entry_size() == encoding(entry).size
    }
  } by {
    encoding_has_parts(encoding(entry), entry)
  }

  if bytes.size < header_size or bytes.load_be32(0) != marker { return none }
  if bytes.load_be32(28) != crc.crc32c(0, bytes[..28]) { return none }

  Header {
    time: try Moment.checked_from_micros(Int.wrap(bytes.load_be64(4))),
    actor_size: try Size.of(bytes.load_be64(12)),
    change_size: try Size.of(bytes.load_be64(20)),
  }
}

// Returns the entry that `bytes` starts with, or none if it's incomplete or invalid.
pub fn decode_first(bytes: [u8]) -> Entry? {
  claim if result is some(entry) { encoding(entry).is_prefix_of(bytes) } by {
    if result is some(entry) { parts_make_encoding(bytes, entry) }
  }

  claim every entry: Entry {
    if encoding(entry).is_prefix_of(bytes) { result == entry }
  } by {
    encoding_has_parts(bytes, entry)
  }

  header = try decode_header(bytes)
  if header.entry_size() > bytes.size { return none }

  actor_end = header_size + header.actor_size
  change_end = actor_end + header.change_size
  if bytes.load_be32(change_end) != crc.crc32c(0, bytes[header_size..change_end]) { return none }

  actor = try bytes[header_size..actor_end].utf8()
  change = try bytes[actor_end..change_end].utf8()
  Entry { actor, change, time: header.time }
}

// The format, as the claims state it.
pub spec fn encoding(entry: Entry) -> List<u8> {
  with_checksum(header_fields(entry)) + with_checksum(entry.actor.bytes + entry.change.bytes)
}

spec fn header_fields(entry: Entry) -> List<u8> {
  big_endian_bytes(Int(marker), 4)
    + big_endian_bytes(twos_complement(entry.time.micros()), 8)
    + big_endian_bytes(entry.actor.size, 8)
    + big_endian_bytes(entry.change.size, 8)
}

spec fn with_checksum(bytes: [u8]) -> List<u8> {
  bytes + big_endian_bytes(Int(crc.crc32c_of(0, bytes)), 4)
}

spec fn twos_complement(n: Int) -> Int {
  if n < 0 { n + (1 << 64) } else { n }
}
