import grants
import io
import system { FakeDisk }
import ../internal/encoding { encode }
import ../journal {
  CapOverFolderLimit, Entry, FileOverCap, Journal, OutOfFileNumbers, Position, TooLarge,
}
import ./helpers/calls { commit_range, open, replayed }
import ./helpers/entries { numbered, sized }
import ./helpers/files { file_sizes, lock_file }

with Fs, Disk, FileInfo, FileControl = FakeDisk.new()

const a = sized("a", 40)
const b = sized("b", 60)

test "a file is filled exactly to the cap, and the next entry starts a new one" {
  var audit = open(100)
  expect audit.append(a) == Position { file: 1, offset: 0 }
  expect audit.append(b) == Position { file: 1, offset: 40 }
  expect file_sizes() == [100]
  expect audit.append(a) == Position { file: 2, offset: 0 }
  expect audit.append(sized("c", 61)) == Position { file: 3, offset: 0 }
  expect file_sizes() == [100, 40, 61]

  var actors = ""
  audit.replay((entry, _) => actors.add(entry.actor))
  expect actors == "abac"
}

test "each entry reaches the file that its position names, however large the number" {
  file = each(9, 5000, 65_535, 99_999_999, (1 << 32) - 1, Int.max_value() - 1)
  (name, next_name) = ("{file.zero_pad(8)}.journal", "{(file + 1).zero_pad(8)}.journal")
  Fs.write_file(name, encode(a))

  var audit = open(100)
  expect audit.append(b) == Position { file, offset: 40 }
  expect audit.append(b) == Position { file: file + 1, offset: 0 }
  note: List<u8> = copy u64(file + 1).be_bytes()[..]
  expect Fs.files
    == Map.of_pairs([(name, encode(a) + encode(b)), (next_name, encode(b)), (lock_file, note)])
  expect replayed(from_file: file) == [a, b, b]
}

test "the last file that has a number can be filled, and then nothing more is written" {
  Fs.write_file("{Int.max_value()}.journal", encode(b))
  var audit = open(100)
  expect audit.append(b) fails OutOfFileNumbers {}
  expect audit.append(a) == Position { file: Int.max_value(), offset: 60 }
  expect file_sizes() == [100]
}

test "an entry that's too large is refused with its size, and the disk isn't touched" {
  var audit = open(100)
  changes = Fs.changes_tried
  expect audit.append(sized("large", 101)) fails TooLarge { size: 101, cap: 100 }
  expect Fs.changes_tried == changes
  expect audit.append(sized("largest", 100)) == Position { file: 1, offset: 0 }
}

test "an abandoned append doesn't touch the disk or cause a rollover" {
  var audit = open(100)
  _ = audit.append(a)
  changes = Fs.changes_tried
  audit.reserve(sized("large", 100)).abandon()
  expect Fs.changes_tried == changes
  expect audit.append(b) == Position { file: 1, offset: 40 }
}

test "entries are in the order of their commits" {
  var audit = open(100)
  first = audit.reserve(a)
  second = audit.reserve(b) catch _ { panic("it fits") }
  _ = audit.commit(second) catch _ { panic("the disk works") }
  _ = audit.commit(first)
  expect replayed() == [b, a]
}

test "a reservation from a journal with a larger cap can't break this one's" {
  reservation = open(200).reserve(sized("large", 150))
  var audit = open(100) catch _ { panic("the disk works") }
  expect audit.commit(reservation) fails TooLarge { size: 150, cap: 100 }
  expect file_sizes() == []
}

test "the cap can be changed, but not to less than a file already holds" {
  var audit = open(100)
  for entry in [a, b, a] { _ = audit.append(entry) }
  expect open(99) fails FileOverCap { file: 1, size: 100, cap: 99 }
  audit = open(200)
  expect audit.append(sized("c", 160)) == Position { file: 2, offset: 40 }

  // That goes for each of the journal's files, and for no others.
  _ = audit.append(a)
  Fs.write_file("README", "x".repeat(201))
  expect open(199) fails FileOverCap { file: 2, size: 200, cap: 199 }
  expect open(200) succeeds
}

test "a writer whose cap another has gone past is refused, until it opens with a higher one" {
  var audit = open(1000), other = open(2000)
  commit_range(edit other, 1, 15)
  expect audit.append(numbered(16)) fails io.Error { reason: :too_large, .. }
  expect audit.seal() fails io.Error { reason: :too_large, .. }
  expect open(1000) fails FileOverCap { file: 1, size: 1500, cap: 1000 }

  audit = open(2000)
  expect audit.append(numbered(16)) == Position { file: 1, offset: 1500 }
}

test "the cap may be lower than the folder's limit, but not higher" {
  expect Journal.open(grants.fake_folder().with_max_file_size(99), 100) fails CapOverFolderLimit {
    cap: 100,
  }

  expect Journal.open(grants.fake_folder().with_max_file_size(101), 100) succeeds
  expect Journal.open(grants.fake_folder(), each(0, 1 << 56)) succeeds
  expect Fs.files.values().all(bytes => bytes.is_empty())
}

type Step = commit(Entry) | abandon(Entry) | reopen
type SmallCap = Int where 0 <= it <= 250

test "the journal agrees with a plain list of files" (cap: SmallCap, steps: List<Step>) {
  var audit = open(cap), sizes = List<Int>(), entries = List<Entry>()
  for step in steps {
    match step {
      :commit(entry) => {
        size = 36 + entry.actor.size + entry.change.size
        if size > cap {
          expect audit.append(entry) fails TooLarge(refusal) and refusal.size == size
        } else {
          if sizes.is_empty() or sizes[sizes.size - 1] + size > cap { sizes.push(0) }
          expect audit.append(entry) == Position { file: sizes.size, offset: sizes[sizes.size - 1] }
          sizes[sizes.size - 1] += size
          entries.push(entry)
        }
      }
      :abandon(entry) => if journal.encoded_size(entry) <= cap { audit.reserve(entry).abandon() }
      :reopen => audit = open(cap)
    }

    expect file_sizes() == sizes
  }

  expect replayed() == entries
}
