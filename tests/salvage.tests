import grants
import io
import system { FakeDisk }
import ../internal/encoding { encode }
import ../journal { Damaged, Entry, MissingFile, Position, Salvaged, Span }
import ./helpers/calls { commit_range, gap, open, replayed, salvaged, visited }
import ./helpers/entries { numbered, numbered_range, sized }
import ./helpers/files { add_bytes, cut, file_1, file_2, file_3, zero_from, zeroed }
import ./helpers/sample { cap, fill }

with Fs, Disk, FileInfo, FileControl = FakeDisk.new()

// Returns the numbered entries from `first` to `last`, where they are in files of `per_file` each.
fn entries(first: Int, last: Int, per_file: Int = 10) -> List<Salvaged> {
  List.filled_by(last - first + 1, i => {
    index = first + i - 1
    at = Position { file: index / per_file + 1, offset: index % per_file * 100 }
    Salvaged.entry(numbered(first + i), at)
  })
}

fn flip(name: Str, offset: Size) { Fs.files[name][offset] ^= 1 }

test "a salvage of a sound journal gives what a replay does, and no gap" {
  _ = fill()
  if each(false, true) { Fs.write_file("00000004.journal", []) }
  var replayed = List<Salvaged>()
  journal.replay(grants.fake_folder().readable, (entry, at) => replayed.push(:entry(entry, at)))
  expect salvaged() == replayed and replayed == entries(1, 25)
  expect salvaged(from_file: 2) == entries(11, 25)
}

test "a salvage of a folder with no journal files gives nothing" {
  Fs.write_file("README", "not a journal file")
  expect salvaged() == []
  expect salvaged(from_file: 2) fails MissingFile { file: 2 }
}

test "a flipped byte costs just its entry, and a replay still fails there" {
  _ = fill()
  flip(file_2, each(200..300))
  before = Fs.files
  expect salvaged() == entries(1, 12) + gap(2, 200, 100) + entries(14, 25)
  expect Fs.files == before

  var replayed = List<Salvaged>()
  folder = grants.fake_folder().readable
  expect journal.replay(folder, (entry, at) => replayed.push(:entry(entry, at))) fails Damaged {
    at: Position { file: 2, offset: 200 },
  }

  expect replayed == entries(1, 12)
}

test "gaps that touch in one file are one gap" {
  _ = fill()
  for offset in [260, 310, 727] { flip(file_2, offset) }
  expect salvaged()
    == entries(1, 12) + gap(2, 200, 200) + entries(15, 17) + gap(2, 700, 100) + entries(19, 25)
}

test "no gap spans two files" {
  _ = fill()
  flip(file_1, 960)
  flip(file_2, 0)
  expect salvaged() == entries(1, 9) + gap(1, 900, 100) + gap(2, 0, 100) + entries(12, 25)
}

test "more damage after a header costs just that entry, but in a header it costs the file's rest" {
  _ = fill()
  for offset in [232, 260, 299, 504, each(505, 560)] { flip(file_2, offset) }
  expect salvaged()
    == entries(1, 12) + gap(2, 200, 100) + entries(14, 15) + gap(2, 500, 500) + entries(21, 25)
}

test "one flipped byte doesn't hide the rest of 10,000 entries" {
  var audit = open(1_000_000)
  commit_range(edit audit, 1, 10_000)
  flip(file_1, 1060)
  all = entries(1, 10_000, per_file: 10_000)
  expect salvaged() == all[..10] + gap(1, 1000, 100) + all[11..]
}

test "zeros to the end of a file are one gap" {
  _ = fill()
  zero_from(file_1, 650)
  expect salvaged() == entries(1, 6) + gap(1, 600, 400) + entries(11, 25)
}

test "a lost sector costs a salvage the rest of its file, and no more" {
  var audit = open(2000)
  commit_range(edit audit, 1, 25)
  Fs.write_file(file_1, zeroed(Fs.files[file_1], 512, 1024))
  expect salvaged() == entries(1, 5) + gap(1, 500, 1500) + entries(21, 25, per_file: 20)
  expect visited() == numbered_range(1, 5)
  expect replayed() fails Damaged { at: Position { file: 1, offset: 500 } }
}

test "a quoted entry passes for a real one if damage moves it to just where one should start" {
  quoted = Entry { actor: "boss", change: "approved 54", time: Moment.epoch() + 54us }
  quote = encode(quoted).into_text() else panic("its bytes are all ASCII")
  quoting = Entry { ..numbered(2), change: quote + "x".repeat(20) }
  Fs.write_file(file_1, encode(numbered(1)) + encode(quoting) + encode(numbered(3)))
  Fs.files[file_1].remove_range(40, 75)

  expect salvaged()
    == gap(1, 0, 100) + [:entry(quoted, Position { file: 1, offset: 100 })] + gap(1, 151, 124)
  expect visited() == []
  expect replayed() fails Damaged { at: Position { file: 1, offset: 0 } }
}

test "what's left of an entry in a file that was cut is a gap" {
  _ = fill()
  cut(file_2, 750)
  expect salvaged() == entries(1, 17) + gap(2, 700, 50) + entries(21, 25)
}

test "an empty file before the newest is a gap of no bytes" {
  _ = fill()
  cut(file_2, 0)
  expect salvaged() == entries(1, 10) + gap(2, 0, 0) + entries(21, 25)
}

test "what a crash left is a gap, until an open removes it" {
  _ = fill()
  add_bytes(file_3, encode(numbered(26))[..50])
  before = Fs.files
  expect salvaged() == entries(1, 25) + gap(3, 500, 50)
  expect Fs.files == before

  _ = open(cap)
  expect salvaged() == entries(1, 25)
}

test "a missing file ends a salvage, unless that starts after it" {
  _ = fill()
  grants.fake_folder().remove(file_2)
  var seen = List<Salvaged>()
  expect journal.salvage(grants.fake_folder().readable, item => seen.push(item)) fails MissingFile {
    file: 2,
  }

  expect seen == entries(1, 10)
  expect salvaged(from_file: 3) == entries(21, 25)
  expect salvaged(from_file: 4) fails MissingFile { file: 4 }
}

test "whichever call of a salvage fails, it doesn't pass for a gap or the end of the journal" {
  large = sized("large", 70_000)
  Fs.write_file(file_1, encode(large) + List.filled(200_000, u8(0)))
  Fs.write_file(file_2, encode(numbered(11)))
  Fs.failing_calls = [each(0..40)]

  all = [Salvaged.entry(large, Position { file: 1, offset: 0 })]
    + gap(1, 70_000, 200_000)
    + entries(11, 11)
  var seen = List<Salvaged>()
  journal.salvage(grants.fake_folder().readable, item => seen.push(item)) catch io.Error(_) {
    expect seen == all.first_items(seen.size)
    return
  }

  expect seen == all
}

data Stopped { at: Span }

test "a salvage stops when its visitor fails" {
  _ = fill()
  flip(file_2, 260)
  var seen = List<Salvaged>()
  folder = grants.fake_folder().readable
  expect journal.salvage(folder, item => {
    if item is :gap(at) { fail Stopped { at } }
    seen.push(item)
  }) fails Stopped { at: Span { file: 2, offset: 200, size: 100 } }

  expect seen == entries(1, 12)
}
