import codec

const paid = Entry { actor: "ann", change: "paid", time: Moment.from_seconds(1_800_000_000) }

// The expected bytes come from a separate program that was written from the format's description.
test "the format is the documented one" {
  expect codec.hex(encode(paid))
    == "41554431"
      + "0006651728988000"
      + "0000000000000003"
      + "0000000000000004"
      + "601bcd85"
      + "616e6e"
      + "70616964"
      + "d156dc79"

  before_1970 = Entry { actor: "", change: "", time: Moment.epoch() - 1us }
  expect codec.hex(encode(before_1970))
    == "41554431"
      + "ffffffffffffffff"
      + "0000000000000000"
      + "0000000000000000"
      + "8e3f825b"
      + "00000000"
}

test "decoding undoes encoding, whatever follows" (entry: Entry, later: List<u8>) {
  expect decode_first(encode(entry) + later) == entry
  expect encode(entry).size == encoded_size(entry)
}

test "moving text from the actor to the change gives other bytes" {
  expect encode(paid) != encode(Entry { ..paid, actor: "an", change: "npaid" })
}

test "an entry that's cut short isn't decoded" {
  expect decode_first(encode(paid)[..each(0..encoded_size(paid))]) is none
}

test "an entry with any bit flipped isn't decoded" {
  var bytes = encode(paid)
  bytes[each(0..encoded_size(paid))] ^= u8(1) << each(0..8)
  expect decode_first(bytes) is none
}

fn checksummed(bytes: [u8]) -> List<u8> { concat([bytes, crc.crc32c(0, bytes).be_bytes()]) }

fn forged(micros: u64, actor_size: u64, body: [u8]) -> List<u8> {
  fields = concat(["AUD1", micros.be_bytes(), actor_size.be_bytes(), u64(0).be_bytes()])
  checksummed(fields) + checksummed(body)
}

test "right checksums don't excuse a time, a size or a text that no entry has" {
  expect decode_first(forged(0, 1, "a")) is not none
  expect decode_first(forged(1 << 60, 1, "a")) is none
  expect decode_first(forged(0, each(1 << 56, u64.max_value()), "a")) is none
  expect decode_first(forged(0, 1, [0xff])) is none
}
