import grants
import io
import system { FakeDisk }
import tasks
import ../internal/turns
import ../journal { Journal, Position, Seal }
import ./helpers/calls { check, commit_range, open, removals, replayed, when_free }
import ./helpers/entries { numbered, sized }
import ./helpers/faults { leave_in_doubt, set_fault }
import ./helpers/files { add_bytes, file_3 }
import ./helpers/sample { cap, fill, seal_b, seal_c }

with Fs, Disk, FileInfo, FileControl = FakeDisk.new()

// Has another writer try to seal before and after each sync. Those are the steps of a commit at
// which another task can run, and a provider can't wait at the others.
type Sealer { other: Journal, given: List<Seal> = [] }

Sealer is Disk {
  forward open, open_like, open_to_change, open_above, save_target, draft, draft_in_turn, draft_like
  forward create_to_replace, publish, copy_range, read_at, read_at_yielding, write_at, sync, resize
  forward reserve, truncate_and_reopen, size, stat_file, lock, is_locked, sync_parent, unlink
  forward keep_open, free_space, close, real_path

  fn sync_yielding(edit self, file: system.OpenFile, whole: Bool) -> Disk.sync_yielding {
    @try_to_seal()
    answer = Disk.sync_yielding(file, whole)
    @try_to_seal()
    answer
  }
}

// The faults are kept for the commit, and nothing happens after the crash that a snapshot is of.
fn Sealer.try_to_seal(edit self) {
  if Fs.has_snapshot() { return }
  faults = (Fs.failing_calls, Fs.failing_changes, Fs.failing_syncs, Fs.snapshot_at)
  set_fault(:no_fault)
  @given.push(@other.seal(seal_b)) catch e {
    if e is not io.Error { reason: :busy, .. } { panic("the sealing failed: {e}") }
  }

  (Fs.failing_calls, Fs.failing_changes, Fs.failing_syncs, Fs.snapshot_at) = faults
}

fn expect_seals_to_last(sealer: Sealer) {
  given = sealer.given + [sealer.other.seal()]
  Disk.restart(each(0..3))
  var audit = open(cap)
  commit_range(edit audit, 27, 27)

  expect given.all(seal => seal.count >= 25)
  for seal in given { expect check([seal]) succeeds }
}

// The first test below checks that these reach past a commit's last step.
const max_calls = 24
const max_changes = 6

test "a commit has no more steps than max_calls and max_changes reach" {
  var audit = fill()
  (Fs.failing_calls, Fs.snapshot_at) = ([max_calls], max_changes)
  commit_range(edit audit, 26, 26)
  expect Fs.failing_calls.size == 1 and not Fs.has_snapshot()
}

test "whichever step of a commit fails, each seal that another writer was given lasts" {
  var audit = fill(), sealer = Sealer { other: open(cap) }
  match each(0..3) {
    0 => set_fault(:call(each(0..max_calls)))
    1 => set_fault(:changes(each(0..max_changes)))
    else => set_fault(:sync_then_changes(each(0..max_changes)))
  }

  with Disk = edit sealer {
    _ = audit.append(numbered(26)) catch _ {}
  }

  set_fault(:no_fault)
  expect_seals_to_last(sealer)
}

test "wherever a commit crashes, each seal that another writer was given lasts" {
  var audit = fill(), sealer = Sealer { other: open(cap) }
  Fs.snapshot_at = each(0..max_changes)
  with Disk = edit sealer { _ = audit.append(numbered(26)) }
  with Fs, Disk, FileInfo, FileControl = Fs.at_snapshot() { expect_seals_to_last(sealer) }
}

test "an entry in doubt is on the disk by the time that a seal covers it" {
  var audit = open(8000)
  _ = audit.append(sized("first", 700))
  leave_in_doubt(edit audit, sized("doubtful", 5000))

  seal = audit.seal()
  Disk.restart(each(0..3))
  expect seal.count == 2
  expect check([seal]) succeeds
}

test "whichever call of a sealing fails, it reports a disk error or gives the right seal" {
  audit = fill()
  add_bytes(file_3, "AUD1")
  Fs.failing_calls = [each(0..90)]
  expect (audit.seal() catch io.Error(_) { seal_c }) == seal_c

  Fs.failing_calls = []
  expect audit.seal() == seal_c and removals().size == 1
}

test "during another's turn, sealing is refused and a check isn't" {
  audit = fill()
  turns.in_turn(grants.fake_folder(), _ => {
    expect audit.seal() fails io.Error { reason: :busy, .. }
    expect check([seal_c]) succeeds
  })
}

// Has another writer commit an entry just before each read of a file.
type Committer { other: Journal, committed: List<Position> = [] }

Committer is Disk {
  forward open, open_like, open_to_change, open_above, save_target, draft, draft_in_turn, draft_like
  forward create_to_replace, publish, copy_range, write_at, sync, sync_yielding, resize, reserve
  forward truncate_and_reopen, size, stat_file, lock, is_locked, sync_parent, unlink, keep_open
  forward free_space, close, real_path, read_at

  fn read_at_yielding(
    edit self,
    file: system.OpenFile,
    at: Int,
    edit into: [u8],
  ) -> Disk.read_at_yielding {
    @committed.push(@other.append(numbered(26))) catch e { panic("the commit failed: {e}") }
    Disk.read_at_yielding(file, at, edit into)
  }
}

test "another writer can commit while a sealing or a check reads each file" {
  audit = fill()
  var committer = Committer { other: open(cap) }
  with Disk = edit committer {
    if each(false, true) { expect audit.seal() == seal_c } else { expect check([seal_c]) succeeds }
  }

  expect committer.committed.size >= 3
  expect replayed().size == 25 + committer.committed.size
}

test "writers that commit, seal and check at the same time each cover their own entries" {
  given = simulate(only: [], () => tasks.map_index(3, writer => {
    var audit = when_free(() => open(200))
    var seals: List<Seal> = [Seal.blank(1)]
    for round in 0..2 {
      at = when_free(() => audit.append(numbered(writer * 2 + round)))
      seal = when_free(() => audit.seal(seals[round]))
      expect (seal.end.file, seal.end.offset) > (at.file, at.offset)
      seals.push(seal)
      expect check(seals) succeeds
    }

    seals
  }))

  all = given.flat_map(seals => seals).sorted_by(seal => seal.count)
  expect check(all) succeeds
  expect all.last() == open(200).seal() and replayed().size == 6
}
