import grants
import io
import system { FakeDisk }
import ../internal/encoding { encode }
import ../journal { Damaged, Entry, MissingFile, Position }
import ./helpers/calls { open, replayed }
import ./helpers/entries { numbered, sized }
import ./helpers/files { file_1, file_2 }

with Fs, Disk, FileInfo, FileControl = FakeDisk.new()

const a = sized("a", 40)
const b = sized("b", 50)
const c = sized("c", 60)

fn put(name: Str, entries: [Entry]) {
  Fs.write_file(name, entries.flat_map(entry => encode(entry)))
}

test "an empty folder has no entries" { expect replayed() == [] }

test "entries come back in order, with their positions, and other files are ignored" {
  put(file_2, [c])
  put(file_1, [a, b])
  Fs.write_file("README", "not a journal file")

  var seen = List<(Entry, Int, Int)>()
  journal.replay(
    grants.fake_folder().readable,
    (entry, at) => seen.push((entry, at.file, at.offset)),
  )
  expect seen == [(a, 1, 0), (b, 1, 40), (c, 2, 0)]
}

test "files are in the order of their numbers, even when those outgrow their padding" {
  put("99999999.journal", [a])
  put("100000000.journal", [b])
  expect replayed(from_file: 99_999_999) == [a, b]
}

test "an entry may be larger than one read, or end exactly where one does" {
  entries = [a, sized("large", each(65_495, 65_496, 65_497, 65_536, 200_000)), b]
  put(file_1, entries)
  expect replayed() == entries
}

test "a missing file is reported, unless the replay starts after it" {
  expect replayed(from_file: 2) fails MissingFile { file: 2 }
  put(file_2, [a])
  put("00000004.journal", [c])
  expect replayed() fails MissingFile { file: 1 }
  expect replayed(from_file: 2) fails MissingFile { file: 3 }
  expect replayed(from_file: 4) == [c]
  expect replayed(from_file: 5) fails MissingFile { file: 5 }
}

test "an open journal replays from the file that it's asked for" {
  var audit = open(100)
  for entry in [a, b, c, c] { _ = audit.append(entry) }

  (from_file, expected) = each((1, "a1 b1 c2 c3 "), (2, "c2 c3 "), (3, "c3 "))
  var seen = ""
  audit.replay(from_file, (entry, at) => seen.add("{entry.actor}{at.file} "))
  expect seen == expected
  expect audit.replay(4, (_, _) => {}) fails MissingFile { file: 4 }
}

test "a changed byte is reported at its entry, wherever it is" {
  var bytes = encode(a) + encode(b)
  changed = each(0..90)
  bytes[changed] ^= 1
  Fs.write_file(file_1, bytes)
  offset = if changed < 40 { 0 } else { 40 }
  expect replayed() fails Damaged { at: Position { file: 1, offset } }
}

test "whichever call of a replay fails, it doesn't pass for the end of the journal" {
  put(file_1, [a, sized("large", 70_000)])
  put(file_2, [c])
  Fs.failing_calls = [each(0..30)]
  entries = replayed() catch io.Error(_) { return }
  expect entries == [a, sized("large", 70_000), c]
}

data Found { actor: Text }

test "a replay stops when its visitor fails" {
  put(file_1, [a, b])
  folder = grants.fake_folder()
  expect journal.replay(folder.readable, (entry, _) => fail Found {
    actor: entry.actor,
  }) fails Found { actor: "a" }
}

test "a replay whose visitor appends visits those entries too, if its file takes a second read" {
  (count, expected_visits) = each((655, 655), (656, 1000))
  Fs.write_file(file_1, encode(numbered(0)).repeat(count))
  var audit = open(100_000), visits = 0
  journal.replay(grants.fake_folder().readable, (entry, _) => {
    visits += 1
    _ = audit.append(entry)
  })

  expect visits == expected_visits
}
