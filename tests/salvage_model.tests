// Damages a journal in generated ways, and judges its salvage by what was written.

import grants
import system { FakeDisk }
import ../internal/encoding { encode }
import ../internal/layout { file_name }
import ../journal { Damaged, Entry, Position, Salvaged, Span }
import ./helpers/calls { gap, salvaged }
import ./helpers/entries { quotation, sized }
import ./helpers/files { file_1 }

with Fs, Disk, FileInfo, FileControl = FakeDisk.new()

// Two large entries end where a read does, and a huge one needs a larger read.
table Length | size: Size {
  short      | 80
  sector     | 513
  large      | 1 << 15
  huge       | 70_000
}

// A place is counted around the entry, so a small one is in its header.
data Change { place: u16, bits: u8 }

data Written { length: Length, changes: List<Change> } where changes.size <= 2

// `cut` is how many bytes the file has lost from its end.
data File { entries: List<Written>, cut: u8 } where entries.size <= 6

type Files = List<File> where it.size <= 3

// Adds a gap to the end of `items`, as part of the last one if they touch.
fn add_gap(edit items: List<Salvaged>, take span: Span) {
  if items.last() is some(:gap(before)) {
    span = Span { ..before, size: before.size + span.size }
    _ = items.pop()
  }

  items.push(:gap(span))
}

// Writes the file with its damage, and returns what README.md says that a salvage gives for it.
fn write_damaged(number: Int, file: File) -> List<Salvaged> {
  size = max(file.entries.sum(written => written.length.size) - file.cut, 0)
  var contents = List<u8>(), expected = List<Salvaged>(), is_lost = false
  for written in file.entries {
    offset = contents.size
    if offset >= size { break }

    entry = Entry { ..sized("", written.length.size - quotation.size), actor: quotation }
    sound = encode(entry)
    var bytes = copy sound
    for change in written.changes { bytes[change.place % bytes.size] ^= change.bits }
    places = Set.of(written.changes.map(change => change.place % bytes.size))
    changed_count = places.count(at => bytes[at] != sound[at])
    if changed_count > 1 and bytes[..32] != sound[..32] { is_lost = true }

    bytes.truncate(size - offset)
    contents.extend(bytes)
    if bytes == sound and not is_lost {
      expected.push(:entry(entry, Position { file: number, offset }))
    } else {
      add_gap(edit expected, Span { file: number, offset, size: bytes.size })
    }
  }

  Fs.write_file(file_name(number), contents)
  expected
}

test "a salvage gives the entries that were spared, and gaps for the rest" (files: Files) {
  var expected = List<Salvaged>()
  for i, file in files {
    items = write_damaged(i + 1, file)
    expected += if items.is_empty() and i + 1 < files.size { gap(i + 1, 0, 0) } else { items }
  }

  expect salvaged() == expected
}

type Count = Int where 0 <= it < 600

// This damage keeps to no entry's bounds, and may move what follows it.
type Splice =
  | overwrite(Count, List<u8>)
  | zero(Count, Count)
  | insert(Count, List<u8>)
  | remove(Count, Count)

fn spliced(bytes: [u8], splice: Splice) -> List<u8> {
  (place, removed, added) = match splice {
    :overwrite(at, others) => (at, others.size, others)
    :zero(at, size) => (at, size, List.filled(size, u8(0)))
    :insert(at, others) => (at, 0, others)
    :remove(at, size) => (at, size, List<u8>())
  }

  bytes.first_items(place) + added + bytes[min(place + removed, bytes.size)..]
}

test "whatever the damage, a salvage has all that a replay does, and each byte once" (
  splices: List<Splice>,
) {
  var bytes = List.filled_by(8, n => encode(sized("{n}", 40 + 10 * n))).flat_map(piece => piece)
  for splice in splices { bytes = spliced(bytes, splice) }
  Fs.write_file(file_1, bytes)

  var replayed = List<Salvaged>()
  folder = grants.fake_folder().readable
  journal.replay(folder, (entry, at) => replayed.push(:entry(entry, at))) catch Damaged(_) {}
  items = salvaged()
  expect items.first_items(replayed.size) == replayed

  var covered = List<u8>()
  for i, item in items {
    match item {
      :entry(entry, at) => {
        expect at == Position { file: 1, offset: covered.size }
        covered.extend(encode(entry))
      }
      :gap(span) => {
        expect span.file == 1 and span.offset == covered.size and span.size > 0
        expect items.get(i - 1) is not some(:gap(_))
        covered.extend(bytes[span.offset..span.offset + span.size])
      }
    }
  }

  expect covered == bytes
}

test "a damaged entry is stepped over wherever in it a read ends" {
  offset = (1 << 16) - each(0, 1, 31, 32, 33, 99, 100, 101, 132, 199, 200)
  (first, last) = (sized("first", offset), sized("last", 100))
  var damaged = encode(sized("damaged", 100))
  damaged[each(0, 19, 31, 32, 99)] ^= 1
  Fs.write_file(file_1, encode(first) + damaged + encode(last))
  expect salvaged() == [
    :entry(first, Position { file: 1, offset: 0 }),
    :gap(Span { file: 1, offset, size: 100 }),
    :entry(last, Position { file: 1, offset: offset + 100 }),
  ]
}
