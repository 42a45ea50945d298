// How much a sealing reads, when another writer has done the committing.

import system { FakeDisk }
import ../internal/encoding { encode }
import ../journal { Journal, Position, Seal, Span }
import ./helpers/calls { commit_range, open, removals }
import ./helpers/entries { numbered }
import ./helpers/files { add_bytes, file_1, file_2 }
import ./helpers/sample { fill, seal_c }

with Fs, Disk, FileInfo, FileControl = FakeDisk.new()

const cap = 64 << 20

fn bytes_read() -> Int {
  Disk.read_at.calls.sum(call => if call.result is :ok(size) { size } else { 0 })
    + Disk.read_at_yielding.calls.sum(call => if call.result is :ok(size) { size } else { 0 })
}

// Returns the new seal. Each new entry may be read once to find the end, and once for the seal.
fn seal_cheaply(audit: Journal, earlier: Seal) -> Seal {
  before = bytes_read()
  seal = audit.seal(earlier)
  expect bytes_read() - before <= 2 * 100 * (seal.count - earlier.count)
  seal
}

// test/real_disk.stet does this with 600,000 entries.
test "a writer that only seals doesn't read the whole file each time" {
  var committer = open(cap)
  sealer = open(cap)
  (newest, file) = each((file_1, 1), (file_2, 2))
  Fs.write_file(file_1, encode(numbered(0)))
  Fs.write_file(newest, encode(numbered(0)).repeat(1000))

  var seal = committer.seal()
  for number in 1..=20 {
    commit_range(edit committer, number, number)
    seal = seal_cheaply(sealer, seal)
  }

  expect seal == sealer.seal()

  add_bytes(newest, encode(numbered(21))[..50])
  expect sealer.seal(seal) == seal
  expect removals() == [Span { file, offset: 102_000, size: 50 }]
  expect Fs.files[newest].size == 102_000
}

type Writer = one | other | third
type Count = Int where 1 <= it <= 6
type Age = Int where 0 <= it <= 3
type Step = commit(Writer, Count) | seal(Writer, Age) | reopen(Writer)
type Steps = List<Step> where it.size <= 24

test "any writer's sealing reads only what's new, and gives the seal of everything" (steps: Steps) {
  var writers = List.filled_by(3, _ => open(1000)), seals: List<Seal> = [Seal.blank(1)]
  for step in steps {
    match step {
      :commit(writer, count) => commit_range(edit writers[Int(writer)], 1, count)
      :seal(writer, age) => {
        seal = seal_cheaply(writers[Int(writer)], seals[max(0, seals.size - 1 - age)])
        expect seal == open(1000).seal()
        seals.push(seal)
      }
      :reopen(writer) => writers[Int(writer)] = open(1000)
    }
  }
}

test "a seal that ends anywhere gets one answer from every writer, and changes no file" {
  idle = open(1000)
  committer = fill()
  files = Fs.files
  end = Position { file: each(1..=4), offset: each(0, 1, 100, 450, 496, 499, 500, 501, 1 << 56) }
  earlier = Seal { ..seal_c, end }

  expect ("{idle.seal(earlier)}" catch e { "{e}" })
    == ("{committer.seal(earlier)}" catch e { "{e}" })
  expect Fs.files == files
}
