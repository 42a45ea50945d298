import grants
import io
import system { FakeDisk }
import ../internal/encoding { encode }
import ../journal { BrokenSeal, Damaged, Entry, MissingFile, NoSeals, Seal, SealOutOfOrder, Span }
import ./helpers/calls { check, commit_range, open, removals, replayed }
import ./helpers/entries { numbered }
import ./helpers/files { add_bytes, cut, file_1, file_2, file_3, file_sizes, zero_from }
import ./helpers/sample { cap, fill, seal_a, seal_b, seal_c }

with Fs, Disk, FileInfo, FileControl = FakeDisk.new()

const all_three = [seal_a, seal_b, seal_c]

test "a new journal's seal passes" { expect check([open(cap).seal()]) succeeds }

test "an untouched journal passes, however it has grown, and the check changes nothing" {
  var audit = fill()
  if each(false, true) { Fs.write_file("00000004.journal", []) }
  expect check(all_three) succeeds
  commit_range(edit audit, 26, 35)

  changes = Fs.changes_tried
  expect check(all_three) succeeds
  expect check([seal_b, seal_b, seal_c]) succeeds
  expect check([seal_c], start: seal_c) succeeds
  expect Fs.changes_tried == changes
}

fn expect_only_check_to_notice(broken: Seal) {
  expect replayed() succeeds
  expect check(all_three) fails BrokenSeal { seal: broken }
}

test "a check notices an entry that's cut out" {
  _ = fill()
  Fs.files[file_1].remove_range(400, 500)
  expect_only_check_to_notice(seal_a)
}

test "a check notices files that are swapped" {
  _ = fill()
  (Fs.files[file_1], Fs.files[file_2]) = (Fs.files[file_2], Fs.files[file_1])
  expect_only_check_to_notice(seal_a)
}

test "a check notices an entry that's rewritten with fresh checksums" {
  _ = fill()
  bytes = Fs.files[file_2]
  Fs.write_file(
    file_2,
    bytes[..100] + encode(Entry { ..numbered(12), actor: "cyd" }) + bytes[200..],
  )
  expect_only_check_to_notice(seal_b)
}

test "a check notices an entry that's moved to the end of the file before" {
  _ = fill()
  add_bytes(file_1, encode(numbered(11)))
  Fs.files[file_2].remove_range(0, 100)
  expect_only_check_to_notice(seal_b)
}

test "a check notices entries that are gone from the end of a file" {
  _ = fill()
  (name, size) = each((file_2, 700), (file_3, 400))
  cut(name, size)
  expect_only_check_to_notice(seal_c)
}

test "a check notices entries that a repair removed, though others have taken their place" {
  _ = fill()
  zero_from(file_3, 200)
  var audit = open(cap)
  commit_range(edit audit, 26, 28)
  expect file_sizes() == [1000, 1000, 500] and replayed().size == 25
  expect_only_check_to_notice(seal_c)
}

test "bytes after a file's last entry break the seal that goes on to the next file" {
  _ = fill()
  add_bytes(file_1, encode(numbered(11))[..each(1, 50)])
  expect check([seal_a]) succeeds
  expect check(all_three) fails BrokenSeal { seal: seal_b }
}

test "a check reports a file that it needs as missing, unless an earlier seal is broken" {
  _ = fill()
  grants.fake_folder().remove(file_3)
  expect check([seal_a, seal_b]) succeeds
  expect check(all_three) fails MissingFile { file: 3 }
  cut(file_1, 900)
  expect check(all_three) fails BrokenSeal { seal: seal_a }
}

test "a check needs its start's file, and none before it" {
  audit = fill()
  grants.fake_folder().remove(file_1)
  expect check([seal_c], start: seal_b) succeeds
  expect check([audit.seal(Seal.blank(2))], start: Seal.blank(2)) succeeds
  expect check([seal_c]) fails MissingFile { file: 1 }
  expect check([seal_c], start: seal_a) fails MissingFile { file: 1 }
}

test "a check trusts what's before its start" {
  _ = fill()
  if each(false, true) { Fs.files[file_1][60] ^= 1 } else { cut(file_1, 700) }
  expect check([seal_b, seal_c], start: seal_a) succeeds
}

test "nothing after the last seal matters, and damage before it breaks the seal that it's in" {
  var audit = fill()
  add_bytes(file_3, encode(numbered(26))[..50])
  files = Fs.files
  expect check(all_three) succeeds
  expect Fs.files == files

  expect audit.seal() == seal_c
  expect removals() == [Span { file: 3, offset: 500, size: 50 }]
  commit_range(edit audit, 26, 26)
  Fs.files[file_3][560] ^= 1
  expect replayed() fails Damaged { .. }
  expect check(all_three) succeeds

  Fs.files[file_2][60] ^= 1
  expect check(all_three) fails BrokenSeal { seal: seal_b }
}

test "a check refuses a list that's empty or out of order, whatever the journal holds" {
  if each(false, true) { _ = fill() }
  expect check([]) fails NoSeals {}
  expect check([seal_b, seal_a]) fails SealOutOfOrder { seal: seal_a }
  expect check([seal_a], start: seal_b) fails SealOutOfOrder { seal: seal_a }
  expect check([seal_b, Seal.blank(2)]) fails SealOutOfOrder { seal: Seal.blank(2) }
}

test "a seal that has been changed is broken" {
  _ = fill()
  var changed = seal_c
  match each(0..5) {
    0 => changed.count = 24
    1 => changed.end.offset = each(0, 400, 450, 600, 1 << 56)
    2 => changed.end.file = 2
    3 => changed.digest[31] ^= 1
    else => changed = Seal.blank(3)
  }

  expect check([seal_a, seal_b, changed]) fails BrokenSeal { seal: changed }
}

test "a seal is broken if it follows one whose count can't go any higher" {
  _ = fill()
  start = Seal { ..seal_b, count: Int.max_value() }
  expect check([seal_c], start) fails BrokenSeal { seal: seal_c }
}

test "a check reports a disk error as itself" {
  _ = fill()
  Fs.denied = [file_2]
  expect check(all_three) fails io.Error { reason: :denied, .. }

  Fs.denied = []
  Fs.failing_calls = [each(0..30)]
  check(all_three) catch e { expect e is io.Error(_) }
}
