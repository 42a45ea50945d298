// A writer stays open while others go on, and older files are moved away or copied back.

import system { FakeDisk }
import ../internal/encoding { encode }
import ../internal/layout { file_name, file_number }
import ../journal { Entry, FileNumber, Journal, MissingFile, Position }
import ./helpers/calls { check, commit_range, open, removals, replayed, visited }
import ./helpers/entries { numbered, numbered_range, sized }
import ./helpers/files { file_1, file_2, file_sizes, lock_file }
import ./helpers/sample { cap, fill, seal_c }

with Fs, Disk, FileInfo, FileControl = FakeDisk.new()

// Removes the file, and returns what it held.
fn move_away(name: Str) -> List<u8> {
  Fs.files.swap_remove(name) else panic("{name} should be there")
}

test "an idle writer doesn't start a file again that has been moved away" {
  var idle = open(cap), other = open(cap)
  own = each(10, 5)
  commit_range(edit idle, 1, own)
  commit_range(edit other, own + 1, 25)
  moved = move_away(file_2)
  if each(false, true) { Fs.write_file(file_1, move_away(file_1)) }

  expect idle.append(numbered(26)) == Position { file: 3, offset: 500 }
  expect not Fs.files.has(file_2)
  expect replayed() fails MissingFile { file: 2 }

  Fs.write_file(file_2, moved)
  expect replayed() == numbered_range(1, 26)
}

test "an idle writer doesn't add to an older file that has room, which would break a seal" {
  var idle = open(1050), other = open(1050)
  own = each(0, 10)
  commit_range(edit idle, 1, own)
  commit_range(edit other, own + 1, 25)
  expect other.seal() == seal_c
  moved = move_away(file_2)

  small = Entry { ..numbered(26), change: "x".repeat(11) }
  expect idle.append(small) == Position { file: 3, offset: 500 }
  expect file_sizes() == [1000, 550]

  Fs.write_file(file_2, moved)
  expect check([seal_c]) succeeds
}

fn listing_count() -> Int { Fs.list.calls.size + Fs.list_with_stat.calls.size }

test "only the first commit lists the folder, whoever rolls over or fails to write" {
  for file in 1..=50 { Fs.write_file(file_name(file), encode(numbered(file))) }
  var writers = List.filled_by(2, _ => open(200))
  before = listing_count()
  turns = each(1, 2)
  for number in 0..10 {
    Disk.write_at.answer_next(:failed(:other))
    expect writers[number % turns].append(numbered(number)) fails _
    _ = writers[number % turns].append(numbered(number))
  }

  expect listing_count() == before + 1
  expect replayed().size == 60
}

test "a commit that leaves no room for its note succeeds, and leaves nothing to repair" {
  var audit = open(cap)
  Fs.free_bytes = 100 + each(0..8)
  expect audit.append(numbered(1)) == Position { file: 1, offset: 0 }
  expect Fs.files[lock_file] == []
}

test "a note that a power cut has left old or garbled doesn't mislead a writer" {
  _ = fill()
  _ = move_away(file_2)
  Fs.write_file(lock_file, u64(each(0, 1, 2, 4, (1 << 63) - 1)).be_bytes())
  var audit = open(cap)
  expect audit.append(numbered(26)) == Position { file: 3, offset: 500 }
}

test "a lock file of any size but a note's is taken for the mark, and costs no entry" {
  var audit = open(cap)
  commit_range(edit audit, 1, 15)
  Fs.write_file(lock_file, "x".repeat(each(2, 7, 9, 100)))

  expect audit.append(numbered(16)) == Position { file: 2, offset: 500 }
  expect Disk.publish called  // The repair has replaced the file with a copy.
  expect removals() == [] and replayed() == numbered_range(1, 16)
  expect Fs.files[lock_file].size == 8
}

test "an open writer only sees a file that's past a missing number once another commits there" {
  var audit = open(cap)
  commit_range(edit audit, 1, 15)
  Fs.write_file(file_name(4), Fs.files[file_2])
  expect audit.append(numbered(16)) == Position { file: 2, offset: 500 }

  var other = open(cap)
  expect other.append(numbered(17)) == Position { file: 4, offset: 500 }
  expect audit.append(numbered(18)) == Position { file: 4, offset: 600 }
  expect visited() == numbered_range(1, 16)
  expect replayed() fails MissingFile { file: 3 }
}

const small_cap = 100

type Writer = one | other | third
type OlderFile = Int where 1 <= it <= 4

table Length | size: Size {
  short      | 40
  long       | 60
  full       | 100
}

type Step =
  | commit(Writer, Length)
  | failed_commit(Writer, Length)
  | commit_by_older_version(Length)
  | reopen(Writer)
  | move_away(OlderFile)
  | copy_back(OlderFile, Length)
  | start_next_by_hand
  | remove_lock

type Steps = List<Step> where it.size <= 24

// The folder is judged by nothing but the journal files that it has.
fn journal_files() -> Map<Text, List<u8>> {
  Fs.files.filter((name, _) => file_number(name) is not none)
}

fn newest() -> FileNumber {
  Fs.files.filter_map((name, _) => file_number(name)).max() else 1
}

fn place_for(length: Length) -> Position {
  end = Fs.files.get(file_name(newest()))?.size else 0
  if end + length.size <= small_cap {
    Position { file: newest(), offset: end }
  } else {
    Position { file: newest() + 1, offset: 0 }
  }
}

fn expect_commit_at_end(edit audit: Journal, length: Length) {
  (entry, at) = (sized("a", length.size), place_for(length))
  var expected = journal_files()
  expected.get_or_insert(file_name(at.file), []).extend(encode(entry))
  expect audit.append(entry) == at
  expect journal_files() == expected
}

test "a commit goes after every entry in the folder, and changes no other file" (steps: Steps) {
  var writers = List.filled_by(3, _ => open(small_cap)), archive = Map<Text, List<u8>>()
  for step in steps {
    match step {
      :commit(writer, length) => expect_commit_at_end(edit writers[Int(writer)], length)
      :failed_commit(writer, length) => {
        Fs.failing_syncs = 1
        expect writers[Int(writer)].append(sized("a", length.size)) fails _
      }
      :commit_by_older_version(length) => {
        name = file_name(place_for(length).file)
        Fs.write_file(name, (Fs.files.get(name) else []) + encode(sized("a", length.size)))
        Fs.write_file(lock_file, [])
      }
      :reopen(writer) => writers[Int(writer)] = open(small_cap)
      :move_away(file) => if file < newest() and Fs.files.has(file_name(file)) {
        archive[file_name(file)] = move_away(file_name(file))
      }
      :copy_back(file, length) => if archive.get(file_name(file)) is some(bytes) {
        Fs.write_file(file_name(file), bytes.first_items(length.size))
      }
      :start_next_by_hand => if Fs.files.get(file_name(newest())) is some([_, ..]) {
        Fs.write_file(file_name(newest() + 1), [])
      }
      :remove_lock => _ = Fs.files.swap_remove(lock_file)
    }
  }

  for edit audit in writers { expect_commit_at_end(edit audit, :short) }
}
