// What `is_unfinished_entry` says of a real entry, after a crash and after damage.
part of leftovers

// Whether a crash could leave `left` of the bytes that were being written at `offset`.
spec fn is_torn(left: [u8], written: [u8], offset: Int) -> Bool {
  left.size <= written.size
    and left != written
    and every at in 0..left.size { left[at] == written[at] or is_blank(left, offset, at) }
}

// What a crash leaves isn't taken for damage, unless it has lost the entry's header, and has
// something else that reads as one.
pub proof fn crash_is_accepted(entry: Entry, left: [u8], offset: Size) {
  require left.size <= Size.max_items(), is_torn(left, encoding(entry), offset)
  require encoding(entry)[..header_size].is_prefix_of(left)
    or every start in 0..left.size { decode_header(left[start..]) is none }

  claim is_unfinished_entry(left, offset)

  written = encoding(entry)
  encoding_has_parts(written, entry)

  // Up to its first blank sector it's just as it was written, so it can't get to the end.
  kept = first_blank_sector(left, offset)
  prove left[..kept] == written[..kept]
  prove kept < written.size

  // A checksum that was reached is over bytes that are all there.
  prove if kept > 28 { left[..28] == written[..28] }
  prove if kept > written.size - 4 {
    left[header_size..written.size - 4] == written[header_size..written.size - 4]
  }
}

// An entry with one byte changed is damage, unless all that it has in some sector is zeros.
pub proof fn changed_byte_is_damage(entry: Entry, bytes: [u8], offset: Size, at: Size, byte: u8) {
  require bytes.size <= Size.max_items(), encoding(entry).is_prefix_of(bytes)
  require at < encoding(entry).size, byte != bytes[at]

  spec changed = bytes.with_item_at(at, byte)
  claim if is_unfinished_entry(changed, offset) {
    any i in 0..encoding(entry).size { is_blank(changed, offset, i) }
  }

  encoding_has_parts(bytes, entry)
  if at < header_size { checksum_shows_change(bytes, 0, 28, at, byte) }
}
