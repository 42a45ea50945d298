// A writer stays open while others go on, and older files are moved away or copied back.

import system { FakeDisk }
import ../journal { Entry, MissingFile, Position }
import ./helpers { file_sizes, open, replayed }
import ./seal_helpers { cap, check, commit_range, file_1, file_2, numbered, seal_c }

with Fs, Disk, FileInfo, FileControl = FakeDisk.new()

// Removes the file, and returns what it held.
fn move_away(name: Str) -> List<u8> {
  Fs.files.swap_remove(name) else panic("{name} should be there")
}

test "an idle writer doesn't start a file again that has been moved away" {
  var idle = open(cap), other = open(cap)
  own = each(10, 5)
  commit_range(edit idle, 1, own)
  commit_range(edit other, own + 1, 25)
  moved = move_away(file_2)
  if each(false, true) { Fs.write_file(file_1, move_away(file_1)) }

  expect idle.append(numbered(26)) == Position { file: 3, offset: 500 }
  expect not Fs.files.has(file_2)
  expect replayed() fails MissingFile { file: 2 }

  Fs.write_file(file_2, moved)
  expect replayed() == List.filled_by(26, n => numbered(n + 1))
}

test "nor does it add to an older file that has room, which would break a seal" {
  var idle = open(1050), other = open(1050)
  own = each(0, 10)
  commit_range(edit idle, 1, own)
  commit_range(edit other, own + 1, 25)
  expect other.seal() == seal_c
  moved = move_away(file_2)

  small = Entry { ..numbered(26), change: "x".repeat(11) }
  expect idle.append(small) == Position { file: 3, offset: 500 }
  expect file_sizes() == [1000, 550]

  Fs.write_file(file_2, moved)
  expect check([seal_c]) succeeds
}
