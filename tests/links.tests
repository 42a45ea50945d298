// Journal files that have been moved, with a symbolic link left under each one's name.

import file_details
import grants
import io
import system { FakeDisk }
import ../internal/layout { file_name }
import ../journal { BrokenSeal, Entry, FileOverCap, Journal, MissingFile, Position, Seal }
import ./helpers/calls { commit_range, open, replayed }
import ./helpers/entries { numbered, sized }
import ./helpers/files { add_bytes, cut, file_1, file_2, file_3 }
import ./helpers/sample { cap, fill, seal_b, seal_c }

with Fs, Disk, FileInfo, FileControl = FakeDisk.new()

// Moves the file, unless it's missing or is a link already.
fn link_to(name: Str, target: Str) {
  if Fs.files.swap_remove(name) is some(bytes) {
    Fs.write_file(target, bytes)
    file_details.make_symlink_below(io.Folder.open_to_edit("."), name, target)
  }
}

test "a seal whose file is a link is sound, until the file that it leads to is cut" {
  audit = fill()
  link_to(file_2, "2026/{file_2}")
  expect audit.seal(seal_b) == seal_c

  cut(file_2, 400)
  expect audit.seal(seal_b) fails BrokenSeal { seal: seal_b }
}

test "an open refuses a linked file that's over the cap" {
  var audit = open(cap)
  commit_range(edit audit, 1, 11)
  link_to(file_1, "2026/{file_1}")
  expect Journal.open(grants.fake_folder().with_max_file_size(1000), 500) fails FileOverCap {
    file: 1,
    size: 1000,
    cap: 500,
  }
}

test "an open gives a linked file's whole size, however far over the cap it is" {
  size = 500 + each(1, 2, 3, 600_000)
  Fs.write_file(file_1, List.filled(size, u8(0)))
  link_to(file_1, "2026/{file_1}")
  expect Journal.open(grants.fake_folder(), 500) fails FileOverCap { file: 1, size, cap: 500 }
}

test "a commit doesn't take the length of a link for that of the newest file" {
  var idle = open(cap), other = open(cap)
  first = Entry { ..numbered(1), change: "xx" }
  _ = idle.append(first)
  commit_range(edit other, 2, 4)
  link_to(file_1, "kept-on-the-second-shelf/{file_1}")

  expect idle.append(numbered(5)) == Position { file: 1, offset: 341 }
  expect replayed() == [first, numbered(2), numbered(3), numbered(4), numbered(5)]
}

test "a linked file that's over the folder's own limit can't be measured, but is still refused" {
  _ = fill()
  link_to(file_1, "2026/{file_1}")
  expect open(999) fails io.Error { reason: :too_large, .. }
}

test "an older file's link that leads nowhere doesn't stop a writer, or break a seal" {
  _ = fill()
  io.remove("00000002.journal")
  io.make_folders("2026")
  target = each("missing", "2026", file_2, "{file_1}/below")
  file_details.make_symlink_below(io.Folder.open_to_edit("."), file_2, target)

  var audit = open(cap)
  expect audit.append(numbered(26)) == Position { file: 3, offset: 500 }
  if target == "missing" {
    expect audit.seal(seal_b) fails MissingFile { file: 2 }
  } else {
    expect audit.seal(seal_b) fails io.Error { .. }
  }
}

test "a link that leaves the folder is denied to whatever needs its file" {
  var audit = fill()
  (name, outside): (Path, Path) =
    each(("00000002.journal", "../2.journal"), ("00000003.journal", "../3.journal"))
  io.rename(name, outside)
  file_details.make_symlink(outside, name)

  expect audit.seal(seal_b) fails io.Error { reason: :denied, .. }
  expect replayed() fails io.Error { reason: :denied, .. }
  if "{name}" == file_3 {
    expect open(cap) fails io.Error { reason: :denied, .. }
    expect audit.append(numbered(26)) fails io.Error { reason: :denied, .. }
  } else {
    expect open(cap) succeeds
    expect audit.append(numbered(26)) succeeds
  }
}

test "the repair of a linked file is denied" {
  var audit = fill()
  add_bytes(file_3, "AUD1")
  link_to(file_3, "2026/{file_3}")
  expect audit.append(numbered(26)) fails io.Error { reason: :denied, .. }
  expect open(cap) fails io.Error { reason: :denied, .. }
}

// Each entry takes 40 bytes, so a file holds three.
const small_cap = 120

type Writer = one | other
type File = Int where 1 <= it <= 3
type Entries = Int where 0 <= it <= 3

// Each of these leaves whole entries, since a linked file can't be repaired.
type Step =
  | commit(Writer)
  | seal(Writer, from_blank: Bool)
  | open_with_room_for(Entries)
  | cut(File, Entries)
  | link(File, as_long_as: Entries)

type Steps = List<Step> where it.size <= 24

// Returns what each call answered, and then each entry of the journal.
fn answers(steps: Steps, makes_links: Bool) -> List<Text> {
  var writers = List.filled_by(2, _ => open(small_cap)), said = List<Text>()
  var earlier = Seal.blank(1)
  _ = writers[0].append(sized("a", 40))
  for step in steps {
    match step {
      :commit(writer) => said.push("{writers[Int(writer)].append(sized("a", 40))}")
      :seal(writer, from_blank) => {
        earlier = writers[Int(writer)].seal(if from_blank { Seal.blank(1) } else { earlier })
        said.push("{earlier}")
      }
      :open_with_room_for(entries) => _ = Journal.open(grants.fake_folder(), entries * 40)
      :cut(file, entries) => if grants.fake_folder().readable.exists(file_name(file)) {
        cut(file_name(file), entries * 40)
      }
      :link(file, entries) => if makes_links {
        link_to(file_name(file), "{file}".repeat(max(1, entries * 40)))
      }
    } catch e {
      said.push("{e}")
    }
  }

  journal.salvage(grants.fake_folder().readable, item => said.push("{item}"))
  said
}

test "every call answers the same, whichever files are links" (steps: Steps) {
  plain = with Fs, Disk, FileInfo, FileControl = FakeDisk.new() { answers(steps, false) }
  expect answers(steps, true) == plain
}
