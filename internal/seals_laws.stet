// What a seal's digest is, and why it stands for just one run of entries.
part of seals

// What's hashed for an entry, after the digest of those before it.
pub spec fn hashed(previous: [u8], entry: Entry, at: Position) -> List<u8> {
  previous
    + big_endian_bytes(at.file, 8)
    + big_endian_bytes(at.offset, 8)
    + encoding.encoding(entry)
}

// The digest after these entries, going on from the digest `start`.
pub spec fn chained(start: [u8], covered: [(Entry, Position)]) -> List<u8> {
  claim if start.size == 32 { result.size == 32 }

  (entry, at) = covered.last() else return start
  sha256.sha256_of(hashed(chained(start, covered[..covered.size - 1]), entry, at))
}

// Whether the two runs hash different bytes for their last entries, and get the same digest.
spec fn ends_in_collision(
  start: [u8],
  one: [(Entry, Position)],
  other: [(Entry, Position)],
) -> Bool {
  one.last() is some((entry, at))
    and other.last() is some((other_entry, other_at))
    and is_collision(
      hashed(chained(start, one[..one.size - 1]), entry, at),
      hashed(chained(start, other[..other.size - 1]), other_entry, other_at),
    )
}

spec fn is_collision(one: [u8], other: [u8]) -> Bool {
  one != other and sha256.sha256_of(one) == sha256.sha256_of(other)
}

// Two runs that give one seal have the same entries in the same places, or else show a collision.
pub proof fn seal_is_of_one_run(start: [u8], one: [(Entry, Position)], other: [(Entry, Position)]) {
  require start.size == 32, one.size == other.size, chained(start, one) == chained(start, other)

  claim one == other
    or any size in 1..=one.size { ends_in_collision(start, one[..size], other[..size]) }

  // Without a collision, the last entries hash the same bytes, which start with the earlier digest.
  if one.size > 0 and not ends_in_collision(start, one, other) {
    seal_is_of_one_run(start, one[..one.size - 1], other[..other.size - 1])
  }
}

proof fn text_has_fields(seal: Seal) {
  spec count = signed_decimal(seal.count)
  spec file = signed_decimal(seal.end.file)
  spec offset = signed_decimal(seal.end.offset)
  spec digest = codec.hex_of(seal.digest)
  claim seal.text().bytes.parts(' ') == [version.bytes, count, file, offset, digest]

  codec.hex_digits_match_bytes(seal.digest)
  prove not digest.has(' ')
  parts_join(offset, ' ', digest)
  parts_join(file, ' ', offset + [' '] + digest)
  parts_join(count, ' ', file + [' '] + (offset + [' '] + digest))
  parts_join(version, ' ', count + [' '] + (file + [' '] + (offset + [' '] + digest)))
}
