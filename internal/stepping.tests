import ./encoding { encode }
import ../tests/helpers/entries { quotation }

const next = Entry { actor: "bo", change: "paid", time: Moment.from_seconds(1_800_000_000) }

const quoting = Entry { ..next, actor: quotation, change: quotation }

test "each change to one byte of a header has a mismatch of its own" {
  expect change_by_mismatch.size == header_size * 255 and not change_by_mismatch.has(0)
}

test "an entry is stepped over whichever byte has changed, and to whatever value" {
  damaged = encode(each(quoting, Entry { ..next, actor: "", change: "" }))
  var bytes = damaged + encode(next)
  for at in 0..damaged.size {
    for bits in 1..=255 {
      bytes[at] ^= u8(bits)
      expect next_entry(bytes) == (damaged.size, next)
      bytes[at] ^= u8(bits)
    }
  }
}

test "any entry with one changed byte is stepped over" (entry: Entry, place: Size, bits: u8) {
  var damaged = encode(entry)
  damaged[place % damaged.size] ^= bits
  expected = if bits == 0 { (0, entry) } else { (damaged.size, next) }
  expect next_entry(damaged + encode(next)) == expected
}

test "an entry that's quoted isn't found when the header ahead of it is lost" {
  expect decode_first(quotation) is not none
  lost = each(2, 12, header_size)
  expect next_entry(List.filled(lost, u8(0)) + encode(quoting)[lost..] + encode(next)) is none
}

test "a quoted entry isn't found when the entry that quotes it is cut short" {
  var bytes = encode(quoting)
  bytes[19] ^= each(0, 1)
  expect next_entry(bytes[..each(0..bytes.size)]) is none
}

test "a quoted entry isn't found when two changed bytes pass for a third that would lead to it" {
  actor = "xxxx{quotation}" + "x".repeat(182 - 4 - quotation.size)
  var bytes = encode(Entry { ..next, actor, change: "x".repeat(145) })
  bytes[6] ^= 235
  bytes[27] ^= 145
  expect decode_header(bytes[..19] + [0] + bytes[20..])?.entry_size() == 36
  expect decode_first(bytes[36..]) is not none
  expect next_entry(bytes) is none
}
