import grants
import system { FakeDisk }
import ../internal/encoding { encode }
import ../internal/sealing { go_on }
import ../journal { BrokenSeal, Damaged, MissingFile, Position, Seal, Span }
import ./helpers/calls { check, commit_range, open, removals }
import ./helpers/entries { numbered, sized }
import ./helpers/files { add_bytes, cut, file_1, file_2, file_3, file_sizes, leave_mark, zero_from }
import ./helpers/sample { cap, fill, seal_a, seal_b, seal_c }

with Fs, Disk, FileInfo, FileControl = FakeDisk.new()

test "a seal covers all that has been committed" {
  var audit = open(cap)
  expect audit.seal().text() == "seal1 0 1 0 " + "0".repeat(64)
  commit_range(edit audit, 1, 1)
  expect audit.seal().text()
    == "seal1 1 1 100 bb8391e60dceed7da290fc11b2d42f62031e80e1ba9d95e31c828cf9864cd3fc"

  commit_range(edit audit, 2, 10)
  expect audit.seal() == seal_a
  commit_range(edit audit, 11, 15)
  expect audit.seal() == seal_b
  commit_range(edit audit, 16, 25)
  expect audit.seal() == seal_c
}

test "a seal is the same from any earlier seal, by any writer, and with an empty file at the end" {
  idle = open(cap)
  audit = fill()
  if each(false, true) { Fs.write_file("00000004.journal", []) }
  files = Fs.files

  earlier = each(Seal.blank(1), seal_a, seal_b, seal_c)
  expect audit.seal(earlier) == seal_c and idle.seal(earlier) == seal_c
  expect Fs.files == files
}

test "sealing needs the earlier seal's file, and none before it" {
  audit = fill()
  grants.fake_folder().remove(file_1)
  expect audit.seal(seal_b) == seal_c
  expect audit.seal(seal_a) fails MissingFile { file: 1 }
  expect audit.seal() fails MissingFile { file: 1 }
  expect audit.seal(Seal.blank(2)).text()
    == "seal1 15 3 500 17d4d9ce3f5f2b0c115a6eeddd783b8fd4e04a29684ba57f5cfbdf4c6ab98b07"
  expect audit.seal(Seal.blank(4)) fails MissingFile { file: 4 }

  for name in [file_2, file_3] { grants.fake_folder().remove(name) }
  expect open(cap).seal(seal_a) fails MissingFile { file: 1 }
}

test "a writer that's behind doesn't take a gap in the files for the journal's end" {
  idle = open(cap)
  _ = fill()
  grants.fake_folder().remove(file_2)
  expect idle.seal() fails MissingFile { file: 2 }
  expect idle.seal(seal_c) == seal_c
}

test "sealing reports damage in what it reads, and doesn't recheck the earlier seal's entries" {
  audit = fill()
  Fs.files[file_2][460] ^= 1
  Fs.files[file_3][60] ^= 1
  expect audit.seal(seal_a) fails Damaged { at: Position { file: 2, offset: 400 } }
  expect audit.seal(seal_b) fails Damaged { at: Position { file: 3, offset: 0 } }
  expect audit.seal(seal_c) == seal_c
}

test "a writer that's behind doesn't recheck the earlier seal's entries, but a check does" {
  idle = open(cap)
  _ = fill()
  zero_from(file_3, 200)
  expect idle.seal(seal_c) == seal_c
  expect check([seal_c]) fails BrokenSeal { seal: seal_c }
}

test "an earlier seal that now ends in the middle of an entry reads as damage" {
  _ = fill()
  cut(file_3, 400)
  var audit = open(cap)
  _ = audit.append(sized("longer", 150))
  expect audit.seal(seal_c) fails Damaged { at: seal_c.end }
}

test "sealing reports an older file that's empty or ends in part of an entry as damage" {
  audit = fill()
  (size, offset) = each((0, 0), (750, 700))
  cut(file_2, size)
  expect audit.seal() fails Damaged { at: Position { file: 2, offset } }
}

test "a writer doesn't leave its own entries out of a seal, even if they look like a crash" {
  audit = fill()
  zero_from(file_3, 200)
  expect audit.seal() fails Damaged { at: Position { file: 3, offset: 200 } }
}

test "an earlier seal is broken once a repair has removed its entries" {
  idle = open(cap)
  _ = fill()
  zero_from(file_3, 200)

  // The repair is either an open's, or the sealing's own, which the mark of a crash calls for.
  is_reopened = each(false, true)
  if not is_reopened { leave_mark() }
  audit = if is_reopened { open(cap) } else { idle }
  expect audit.seal(seal_c) fails BrokenSeal { seal: seal_c }
  expect removals() == [Span { file: 3, offset: 200, size: 300 }]
}

test "an earlier seal is broken if its file has been cut, even for the writer of what's gone" {
  audit = fill()
  (name, earlier) = each((file_1, seal_a), (file_2, seal_b), (file_3, seal_c))
  cut(name, each(0, 400, 499))
  expect audit.seal(earlier) fails BrokenSeal { seal: earlier }
}

test "an earlier seal is broken if it was past the journal's end, though its file has grown back" {
  _ = fill()
  end = Position { file: 3, offset: 200 }
  expect go_on(grants.fake_folder().readable, seal_c, :end(end)) fails BrokenSeal { seal: seal_c }
}

test "an earlier seal is broken if its count can't go any higher" {
  earlier = Seal { ..seal_b, count: Int.max_value() }
  expect fill().seal(earlier) fails BrokenSeal { seal: earlier }
}

test "sealing first settles an interrupted append, with a record of any removal" {
  audit = fill()
  add_bytes(file_3, encode(numbered(26))[..50])
  expect audit.seal() == seal_c
  expect removals() == [Span { file: 3, offset: 500, size: 50 }]
  expect file_sizes() == [1000, 1000, 500]
}
