// Journal files that have been moved, with a symbolic link left under each one's name.

import file_details
import grants
import io
import system { FakeDisk }
import ../internal/encoding { encode }
import ../journal { BrokenSeal, Entry, FileOverCap, Journal, Position }
import ./helpers { open, replayed }
import ./seal_helpers { cap, commit_range, file_1, file_2, file_3, fill, numbered, seal_b, seal_c }

with Fs, Disk, FileInfo, FileControl = FakeDisk.new()

fn move_and_link(name: Path, target: Path) {
  Fs.write_file("{target}", io.read(name))
  io.remove(name)
  file_details.make_symlink(target, name)
}

test "a seal whose file is a link is sound, until the file that it leads to is cut" {
  audit = fill()
  move_and_link("00000002.journal", "2026/00000002.journal")
  expect audit.seal(seal_b) == seal_c

  Fs.files["2026/00000002.journal"].truncate(400)
  expect audit.seal(seal_b) fails BrokenSeal { seal: seal_b }
}

test "an open refuses a linked file that's over the cap" {
  var audit = open(cap)
  commit_range(edit audit, 1, 11)
  move_and_link("00000001.journal", "2026/00000001.journal")
  expect Journal.open(grants.fake_folder().with_max_file_size(1000), 500) fails FileOverCap {
    file: 1,
    size: 1000,
    cap: 500,
  }
}

test "a commit doesn't take the length of a link for that of the newest file" {
  var idle = open(cap), other = open(cap)
  first = Entry { ..numbered(1), change: "xx" }
  _ = idle.append(first)
  commit_range(edit other, 2, 4)
  move_and_link("00000001.journal", "kept-on-the-second-shelf/00000001.journal")

  expect idle.append(numbered(5)) == Position { file: 1, offset: 341 }
  expect replayed() == [first, numbered(2), numbered(3), numbered(4), numbered(5)]
}
