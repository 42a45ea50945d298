import grants
import io
import system { FakeDisk }
import ../internal/encoding { encode }
import ../journal { Entry, FileNumber, Position, Span }
import ./helpers { file_sizes, open, passed_over, removals, replayed }

with Fs, Disk, FileInfo, FileControl = FakeDisk.new()

const cap = 1_000_000
const first_file = "00000001.journal"

// This takes 100 bytes.
const entry = Entry { actor: "ann", change: "x".repeat(61), time: Moment.epoch() }

fn span(file: FileNumber, offset: Size, size: Size) -> Span { Span { file, offset, size } }

fn commit_times(count: Size) {
  var audit = open(cap)
  for _ in 0..count { _ = audit.append(entry) }
}

// Commits 100 entries, and then overwrites their file with zeros from `offset` to its end.
fn commit_and_zero_from(offset: Size) {
  commit_times(100)
  Fs.write_file(first_file, Fs.files[first_file][..offset] + List.filled(10_000 - offset, u8(0)))
}

test "an auditor can ask what a replay passes over, and that changes nothing" {
  commit_and_zero_from(4000)
  (files, changes) = (Fs.files, Fs.changes_tried)
  expect replayed().size == 40
  expect passed_over() == span(1, 4000, 6000)
  expect removals() == []
  expect Fs.files == files and Fs.changes_tried == changes

  _ = open(cap)
  expect file_sizes() == [4000]
  expect passed_over() is none
}

test "nothing is passed over in an empty folder, an empty file or a sound one" {
  expect passed_over() is none
  Fs.write_file(first_file, [])
  expect passed_over() is none
  commit_times(2)
  expect passed_over() is none
}

test "what's passed over is in the newest file, whatever has become of the others" {
  Fs.write_file("00000002.journal", "damaged")
  Fs.write_file("00000003.journal", encode(entry) + encode(entry)[..1])
  expect passed_over() == span(3, 100, 1)
}

test "all of it is counted, even if it takes several reads" {
  size = each(65_435, 65_436, 65_536, 200_000)
  Fs.write_file(first_file, encode(entry) + List.filled(size, u8(0)))
  expect passed_over() == span(1, 100, size)
}

test "a disk error doesn't pass for nothing being passed over" {
  Fs.write_file(first_file, encode(entry)[..50])
  Fs.failing_calls = [each(0..12)]
  answer = passed_over() catch io.Error(_) { return }
  expect answer == span(1, 0, 50)
}

test "records are in the order of their numbers, and other files are ignored" {
  for numbers in ["10-0-1", "2-100-5", "2-20-100", "2-20-9", "02-20-9"] {
    Fs.write_file("removed-{numbers}", [])
  }

  expect removals() == [span(2, 20, 9), span(2, 20, 100), span(2, 100, 5), span(10, 0, 1)]
  expect replayed() == []
}

test "a disk error doesn't pass for there being no records" {
  Fs.write_file("removed-1-0-50", [])
  Fs.failing_calls = [each(0..6)]
  listed = removals() catch io.Error(_) { return }
  expect listed == [span(1, 0, 50)]
}

test "an open that removes committed entries leaves a record, which later ones keep" {
  commit_and_zero_from(4000)
  var audit = open(cap)
  expect removals() == [span(1, 4000, 6000)]
  expect audit.append(entry) == Position { file: 1, offset: 4000 }

  _ = open(cap)
  expect replayed().size == 41
  expect removals() == [span(1, 4000, 6000)]
}
