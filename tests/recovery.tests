import system { FakeDisk }
import ../internal/encoding { encode }
import ../journal { Damaged, Entry, Position }
import ./helpers/calls { open, passed_over, replayed }
import ./helpers/entries { sized }
import ./helpers/files { file_1, file_2, file_sizes, zero_from, zeroed }

with Fs, Disk, FileInfo, FileControl = FakeDisk.new()

const a = sized("a", 40)
const b = sized("b", 60)

// Expects both readers and an open to report the damage, and to leave the file as it is.
fn expect_damage(bytes: [u8], offset: Size) {
  Fs.write_file(file_1, bytes)
  expect replayed() fails Damaged { at: Position { file: 1, offset } }
  expect passed_over() fails Damaged { at: Position { file: 1, offset } }
  expect open(4000) fails Damaged { at: Position { file: 1, offset } }
  expect Fs.files[file_1] == bytes
}

test "an entry that a crash cut short is skipped by a reader, and removed by the next writer" {
  Fs.write_file(file_1, encode(a) + encode(b)[..each(0..60)])
  expect replayed() == [a]

  var audit = open(100)
  expect file_sizes() == [40]
  _ = audit.append(a)
  expect replayed() == [a, a]
}

test "a last entry that has lost a sector is skipped and removed, wherever its header lies" {
  kept = sized("kept", each(40, 480, 481, 508, 511, 512))
  sector = each(0, 512, 1024, 1536)
  if sector + 512 <= journal.encoded_size(kept) { return }

  bytes = encode(kept) + encode(sized("torn", 1600))
  Fs.write_file(file_1, zeroed(bytes, max(sector, journal.encoded_size(kept)), sector + 512))
  expect replayed() == [kept]
  _ = open(4000)
  expect Fs.files[file_1] == encode(kept)
}

test "a changed byte isn't taken for a crash, even in the last entry" {
  kept_size = each(40, 511)
  var bytes = encode(sized("kept", kept_size)) + encode(b)
  bytes[kept_size + each(0..60)] ^= 1
  expect_damage(bytes, kept_size)
}

test "a changed byte isn't taken for a crash if its entry ends in a zero that's alone in a sector" {
  var bytes = encode(sized("38", 513))
  expect bytes[512] == 0
  bytes[100] ^= 1
  expect_damage(bytes, 0)
}

// These were found by a search. In each, the checksum that's named ends in 1, 2 or 3 zero bytes.
fn with_zeros_in_last_checksum(zeros: Size) -> Entry {
  Entry { actor: "ann", change: "paid {[260, 54_578, 5_046_457][zeros - 1]}", time: Moment.epoch() }
}

// An entry with no text has four more zeros after its header, since that's the checksum of nothing.
fn with_zeros_in_header_checksum(zeros: Size) -> Entry {
  Entry { actor: "", change: "", time: Moment.from_seconds([66, 92_747, 13_810_205][zeros - 1]) }
}

test "zeros that end either checksum don't excuse a change in an earlier sector" {
  zeros = each(1..=3)
  (entry, tail_size) = each(
    (with_zeros_in_last_checksum(zeros), zeros),
    (with_zeros_in_header_checksum(zeros), zeros + 4),
  )

  head_size = journal.encoded_size(entry) - tail_size
  kept_size = 512 - head_size
  var bytes = encode(sized("kept", kept_size)) + encode(entry)
  expect bytes[512..] == List.filled(tail_size, u8(0))
  bytes[kept_size + each(0..head_size)] ^= 0x10
  expect_damage(bytes, kept_size)
}

test "a lost sector is still taken for a crash if it held just the end of a checksum" {
  kept = sized("kept", 512 - each(32, 60) + each(1..=5))
  Fs.write_file(file_1, zeroed(encode(kept) + encode(b), 512, 1024))
  expect replayed() == [kept]
  _ = open(4000)
  expect Fs.files[file_1] == encode(kept)
}

// A crash could have left the very same bytes.
test "a changed byte is taken for a crash if it leaves a sector blank, or the text fills one" {
  nuls = Entry { actor: "ann", change: "\0".repeat(1024), time: Moment.epoch() }
  (entry, changed) = each((sized("a", 513), 512), (nuls, 32))
  Fs.write_file(file_1, zeroed(encode(entry), changed, changed + 1))
  expect replayed() == []
}

// A power cut in one large entry could have left the same bytes.
test "zeros from an entry's start to the file's end are taken for a crash, whatever they cover" {
  var audit = open(8000)
  for _ in 0..100 { _ = audit.append(sized("a", 64)) }

  kept = each(0, 64)
  zero_from(file_1, kept * 64)
  expect replayed().size == kept
  _ = open(8000)
  expect file_sizes() == [kept * 64]
}

// This errs the other way, which is better than deleting real damage.
test "a crash is taken for damage if it loses a header, and the entry's text has another" {
  headers = List.filled_by(128, n => encode(Entry { ..a, time: Moment.epoch() + 1us * n }))
  quoted = headers.filter_map(bytes => bytes[..32].utf8())[0]
  bytes = encode(Entry { ..a, change: "x".repeat(512) + quoted })
  expect_damage(zeroed(bytes, 0, 512), 0)
}

test "a lost sector is damage if another entry was begun after it" {
  bytes = encode(sized("first", 512)) + encode(sized("second", 1024)) + encode(a)
  (from, to) = each((512, 1024), (1024, 1536), (1024, 2048))
  expect_damage(zeroed(bytes, from, to), 512)
}

test "a lost header is damage however near or far the next entry is, even if that's unfinished" {
  kept_size = 512 - each(1, 32, 36)
  later = encode(a)[..each(32, 40)]
  bytes = encode(sized("kept", kept_size)) + encode(sized("lost", each(40, 3000))) + later
  expect_damage(zeroed(bytes, kept_size, 512), kept_size)
}

test "zeros that stop short of either end of a sector are damage" {
  (from, to) = each((513, 1024), (512, 1023))
  bytes = encode(sized("a", 2000))
  expect_damage(zeroed(bytes, from, to), 0)
}

test "a file of something else is damage" {
  expect_damage("This text is long enough to have held an entry's header.", 0)
}

test "something else is damage even if it's too short for a header, or a blank sector follows it" {
  expect_damage("cleared\n", 0)
  expect_damage(concat([encode(a), "\n"]), 40)
  expect_damage(concat([encode(sized("kept", 504)), "cleared\n", List.filled(600, u8(0))]), 504)
}

test "a writer that's open doesn't notice damage, and no replay reaches what it commits after it" {
  var audit = open(4000)
  _ = audit.append(a)
  Fs.files[file_1][33] ^= 1
  expect audit.append(b) == Position { file: 1, offset: 40 }
  expect replayed() fails Damaged { at: Position { file: 1, offset: 0 } }
}

test "an empty file with the next number lets a damaged journal go on" {
  expect_damage(encode(a)[1..] + encode(b), 0)
  Fs.write_file(file_2, [])
  var audit = open(4000)
  _ = audit.append(b)
  expect replayed(from_file: 2) == [b]
}

test "only the newest file may be empty or end in an unfinished entry" {
  Fs.write_file(file_2, encode(a))
  Fs.write_file(file_1, encode(a) + encode(b)[..59])
  expect replayed() fails Damaged { at: Position { file: 1, offset: 40 } }
  Fs.write_file(file_1, [])
  expect replayed() fails Damaged { at: Position { file: 1, offset: 0 } }
}

test "an unfinished entry is damage in any older file, and not just the first" {
  for file in 1..=4 { Fs.write_file("0000000{file}.journal", encode(a)) }
  file = each(1..=3)
  Fs.write_file("0000000{file}.journal", encode(a) + encode(b)[..1])
  expect replayed() fails Damaged { at: Position { file, offset: 40 } }
}

test "wherever the power fails, committed entries are kept and the journal can go on" {
  entries = [sized("a", 700), sized("b", 1300), sized("c", 1500)]
  var audit = open(2000), committed = 0
  Fs.power_loss_after = each(0..20)
  for entry in entries {
    _ = audit.append(entry) catch _ { break }
    committed += 1
  }

  Disk.restart(each(0..12))
  kept = replayed()
  expect kept == entries.first_items(committed) or kept == entries.first_items(committed + 1)

  audit = open(2000)
  _ = audit.append(a)
  expect replayed() == kept + [a]
  expect file_sizes().sum() == kept.sum(entry => journal.encoded_size(entry)) + 40
}
