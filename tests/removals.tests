import grants
import io
import system { FakeDisk }
import ../internal/encoding { encode }
import ../journal { Damaged, Entry, FileNumber, Position, Span, TooLarge }
import ./helpers/calls { commit_range, open, passed_over, removals, replayed }
import ./helpers/entries { numbered }
import ./helpers/files { add_bytes, file_1, file_2, file_3, file_sizes, leave_mark, zero_from }

with Fs, Disk, FileInfo, FileControl = FakeDisk.new()

const cap = 1_000_000
const entry = numbered(0)

fn span(file: FileNumber, offset: Size, size: Size) -> Span { Span { file, offset, size } }

fn commit_times(count: Size) {
  var audit = open(cap)
  for _ in 0..count { _ = audit.append(entry) }
}

// Adds the start of an entry to the first file, as a writer that crashed would have.
fn crash_after(size: Size) { add_bytes(file_1, encode(entry)[..size]) }

test "an auditor can ask what a replay passes over, and that changes nothing" {
  commit_times(100)
  zero_from(file_1, 4000)
  (files, changes) = (Fs.files, Fs.changes_tried)
  expect replayed().size == 40
  expect passed_over() == span(1, 4000, 6000)
  expect removals() == []
  expect Fs.files == files and Fs.changes_tried == changes

  _ = open(cap)
  expect file_sizes() == [4000]
  expect passed_over() is none
}

test "nothing is passed over in an empty folder, an empty file or a sound one" {
  expect passed_over() is none
  Fs.write_file(file_1, [])
  expect passed_over() is none
  commit_times(2)
  expect passed_over() is none
}

test "what's passed over is in the newest file, whatever has become of the others" {
  Fs.write_file(file_2, "damaged")
  Fs.write_file(file_3, encode(entry) + encode(entry)[..1])
  expect passed_over() == span(3, 100, 1)
}

test "all that's passed over is counted, even if it takes several reads" {
  size = each(65_435, 65_436, 65_536, 200_000)
  Fs.write_file(file_1, encode(entry) + List.filled(size, u8(0)))
  expect passed_over() == span(1, 100, size)
}

test "a disk error doesn't pass for nothing being passed over" {
  Fs.write_file(file_1, encode(entry)[..50])
  Fs.failing_calls = [each(0..12)]
  answer = passed_over() catch io.Error(_) { return }
  expect answer == span(1, 0, 50)
}

test "records are in the order of their numbers, and other files are ignored" {
  for numbers in ["10-0-1", "2-100-5", "2-20-100", "2-20-9", "02-20-9"] {
    Fs.write_file("removed-{numbers}", [])
  }

  expect removals() == [span(2, 20, 9), span(2, 20, 100), span(2, 100, 5), span(10, 0, 1)]
  expect replayed() == []
}

test "a disk error doesn't pass for there being no records" {
  Fs.write_file("removed-1-0-50", [])
  Fs.failing_calls = [each(0..6)]
  listed = removals() catch io.Error(_) { return }
  expect listed == [span(1, 0, 50)]
}

test "an open that removes committed entries leaves a record, which later ones keep" {
  commit_times(100)
  zero_from(file_1, 4000)
  var audit = open(cap)
  expect removals() == [span(1, 4000, 6000)]
  expect audit.append(entry) == Position { file: 1, offset: 4000 }

  _ = open(cap)
  expect replayed().size == 41
  expect removals() == [span(1, 4000, 6000)]
}

test "an open that removes all of a file's entries leaves a record" {
  commit_times(100)
  zero_from(file_1, 0)
  _ = open(cap)
  expect replayed() == []
  expect removals() == [span(1, 0, 10_000)]
}

// Leaves an entry of 5,000 bytes that has lost `lost` of them, and five whole entries after it.
fn leave_shortened_entry(lost: Size) {
  var audit = open(10_000)
  _ = audit.append(Entry { ..entry, change: "x".repeat(4961) })
  commit_range(edit audit, 2, 6)
  Fs.files[file_1].remove_range(1000, 1000 + lost)
}

test "an entry that's shortened by more than all that follows it is removed with all of that" {
  leave_shortened_entry(501)
  expect replayed() == [] and passed_over() == span(1, 0, 4999)
  _ = open(10_000)
  expect file_sizes() == [0] and removals() == [span(1, 0, 4999)]
}

test "an entry that's shortened by no more than what follows it is damage, and stays" {
  leave_shortened_entry(500)
  expect replayed() fails Damaged { at: Position { file: 1, offset: 0 } }
  expect open(10_000) fails Damaged { at: Position { file: 1, offset: 0 } }
  expect file_sizes() == [5000] and removals() == []
}

test "the bytes that are removed aren't kept" {
  var audit = open(2000)
  _ = audit.append(Entry { ..entry, change: "x".repeat(100) + "\0".repeat(1100) })
  Fs.files[file_1][60] ^= 1
  _ = open(cap)
  expect removals() == [span(1, 0, 1239)]
  expect Fs.files.values().all(bytes => bytes.is_empty())
}

test "a commit's repair is recorded too, and removals at one place are told apart by size" {
  var audit = open(cap)
  for _ in 0..2 { _ = audit.append(entry) }
  crash_after(50)
  expect audit.append(entry) == Position { file: 1, offset: 200 }

  for size in [70, 20, 70] {
    crash_after(size)
    _ = open(cap)
  }

  expect removals() == [span(1, 200, 50), span(1, 300, 20), span(1, 300, 70)]
}

test "records fit under the smallest cap, and outlast archiving and damage" {
  empty = Entry { ..entry, actor: "", change: "" }
  for file in 1..=20 {
    Fs.write_file("{file.zero_pad(8)}.journal", encode(empty)[..10])
    var audit = open(36)
    expect audit.append(empty) == Position { file, offset: 0 }
  }

  expected = List.filled_by(20, n => span(n + 1, 0, 10))
  expect removals() == expected
  expect Fs.files.values().all(bytes => bytes.size <= 36)

  for file in 1..=19 { grants.fake_folder().remove("{file.zero_pad(8)}.journal") }
  Fs.files["00000020.journal"][5] ^= 1
  expect replayed(from_file: 20) fails Damaged { .. }
  expect removals() == expected
}

test "there's no record of an append that's abandoned, refused, taken back or left whole" {
  var audit = open(1000)
  _ = audit.append(entry)
  audit.reserve(entry).abandon()
  expect audit.append(Entry { ..entry, change: "x".repeat(1000) }) fails TooLarge { .. }

  Fs.free_bytes = 50
  expect audit.append(entry) fails io.Error { reason: :full, .. }
  Fs.free_bytes = 1_000_000

  // The crash may also leave the mark, and then there's a repair.
  crash_after(100)
  if each(false, true) { leave_mark() }
  _ = open(1000)
  expect replayed() == [entry, entry]
  expect removals() == []
}

test "there's no record of damage, which is reported and stays" {
  commit_times(3)
  Fs.files[file_1][60] ^= 1
  expect open(cap) fails Damaged { at: Position { file: 1, offset: 0 } }
  expect passed_over() fails Damaged { at: Position { file: 1, offset: 0 } }
  expect file_sizes() == [300]
  expect removals() == []
}

test "a commit with nothing to repair only syncs its entry, and the name of a new file" {
  var audit = open(200)
  _ = audit.append(entry)
  crash_after(50)
  audit = open(200)

  for expected in [1, 2, 1] {
    before = sync_count()
    _ = audit.append(entry)
    expect sync_count() - before == expected
  }
}

fn sync_count() -> Int {
  Disk.sync.calls.size + Disk.sync_yielding.calls.size + Disk.sync_parent.calls.size
}

test "if the record can't be made, an open or a commit fails, and the bytes stay" {
  var audit = open(cap)
  _ = audit.append(entry)
  crash_after(50)

  Fs.denied = ["removed-1-100-50"]
  expect audit.append(entry) fails io.Error { reason: :denied, .. }
  expect open(cap) fails io.Error { reason: :denied, .. }
  expect file_sizes() == [150]

  Fs.denied = []
  expect audit.append(entry) == Position { file: 1, offset: 100 }
  expect removals() == [span(1, 100, 50)]
}

// The first test below checks that these reach past the last step of an open that repairs.
const max_calls = 70
const max_changes = 20

// This is quicker than committing the entries, for the tests that try every step.
fn leave_zeroed_file() {
  Fs.write_file(file_1, encode(entry).repeat(40) + List.filled(6000, u8(0)))
}

fn expect_bytes_or_record() {
  expect file_sizes() == [10_000] or removals() == [span(1, 4000, 6000)]
}

fn expect_next_open_to_finish() {
  expect_bytes_or_record()
  _ = open(cap)
  Disk.restart(0)
  expect removals() == [span(1, 4000, 6000)]
  expect replayed().size == 40 and file_sizes() == [4000]
}

fn open_until_power_cut(changes: Int, seed: Int) {
  Fs.power_loss_after = changes
  _ = open(cap) catch io.Error(_) {}
  Disk.restart(seed)
}

test "an open that repairs has no more steps than max_calls and max_changes reach" {
  leave_zeroed_file()
  (Fs.failing_calls, Fs.power_loss_after) = ([max_calls], max_changes)
  _ = open(cap)
  expect Fs.failing_calls.size == 1 and Fs.changes_tried < max_changes
}

test "whichever call of a repair fails, the bytes stay or have a record" {
  leave_zeroed_file()
  Fs.failing_calls = [each(0..max_calls)]
  _ = open(cap) catch io.Error(_) {}
  Fs.failing_calls = []

  expect_bytes_or_record()
  if each(false, true) { Disk.restart(each(0..4)) }
  expect_next_open_to_finish()
}

test "wherever a repair's writer crashes, the bytes stay or have a record" {
  leave_zeroed_file()
  Fs.snapshot_at = each(0..max_changes)
  _ = open(cap)
  with Fs, Disk, FileInfo, FileControl = Fs.at_snapshot() { expect_next_open_to_finish() }
}

test "wherever the power fails in a repair, the bytes stay or have a record" {
  leave_zeroed_file()
  open_until_power_cut(each(0..max_changes), each(0..12))
  expect_next_open_to_finish()
}

test "a record that an interrupted repair never synced isn't relied on by the next" {
  leave_zeroed_file()
  step = each(0..10)
  if each(false, true) { Fs.snapshot_at = step } else { Fs.failing_changes = [step] }
  _ = open(cap) catch io.Error(_) {}
  Fs.failing_changes = []

  with Fs, Disk, FileInfo, FileControl = Fs.at_snapshot() {
    open_until_power_cut(each(0..max_changes), each(0..2))
    expect_bytes_or_record()
  }
}
