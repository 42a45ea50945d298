import grants
import io
import sim
import system { FakeDisk, FakeLog }
import ../internal/encoding { encode }
import ../journal { Entry, InDoubt, Journal, Span }
import ./helpers/calls { open, removals, replayed }
import ./helpers/entries { sized }
import ./helpers/faults { leave_in_doubt, set_fault }
import ./helpers/files { file_1, file_sizes, stored_bytes }

with Fs, Disk, FileInfo, FileControl = FakeDisk.new(), Log = FakeLog.new()

const first = sized("first", 700)
const last = sized("last", 40)

type Outcome = committed | abandoned | in_doubt

fn try_append(edit audit: Journal, entry: Entry) -> Outcome {
  _ = audit.append(entry) catch e {
    return if e is InDoubt(_) { :in_doubt } else { :abandoned }
  }

  :committed
}

test "a full disk leaves nothing of the entry, and the journal works once there's room" {
  var audit = open(2000)
  _ = audit.append(first)
  entry = sized("entry", each(1300, 1301))
  Fs.free_bytes = 100
  expect audit.append(entry) fails io.Error { reason: :full, .. }
  expect stored_bytes() == 700

  Fs.free_bytes = 1_000_000
  _ = audit.append(entry)
  expect replayed() == [first, entry]
}

test "whichever call of a commit fails, the entry is on disk exactly if it was committed" {
  var audit = open(2000)
  _ = audit.append(first)
  entry = sized("entry", each(1300, 1301))
  Fs.failing_calls = [each(0..40)]
  outcome = try_append(edit audit, entry)
  Fs.failing_calls = []

  expected: List<Entry> = if outcome is :committed { [first, entry] } else { [first] }
  expect outcome is not :in_doubt
  expect file_sizes().sum() == expected.sum(kept => journal.encoded_size(kept))
  Disk.restart(each(0..3))
  expect replayed() == expected
}

test "a file that fails to close doesn't make a committed entry look abandoned" {
  var audit = open(2000)
  _ = audit.append(first)
  for _ in 0..2 { Disk.close.answer_next(:failed(:other)) }
  expect try_append(edit audit, last) == :committed
  expect replayed() == [first, last]
}

test "an open that can't check the folder's limit fails" {
  Disk.write_at.answer_next(:failed(:other))
  expect open(2000) fails io.Error { reason: :other, .. }
}

test "a write that can't be taken back is in doubt, until the next commit settles it" {
  var audit = open(2000)
  _ = audit.append(first)
  set_fault(:changes(each(0..4)))
  entry = sized("entry", 900)
  outcome = try_append(edit audit, entry)
  set_fault(:no_fault)

  _ = audit.append(last)
  kept = replayed()
  expect match outcome {
    :committed => kept == [first, entry, last]
    :abandoned => kept == [first, last]
    :in_doubt => kept == [first, entry, last] or kept == [first, last]
  }

  expect stored_bytes() == kept.sum(each_entry => journal.encoded_size(each_entry))
}

test "a sync that fails twice is reported as in doubt" {
  var audit = open(2000)
  _ = audit.append(first)
  Fs.failing_syncs = 2
  expect audit.append(last) fails InDoubt { .. }
}

test "entries that follow one in doubt survive a power cut" {
  var audit = open(8000)
  _ = audit.append(first)

  // The bytes of this entry read back, but a later sync would never save them.
  doubtful = sized("doubtful", 5000)
  set_fault(:sync_then_changes(each(0..6)))
  _ = try_append(edit audit, doubtful)
  set_fault(:no_fault)

  if each(false, true) { audit = open(8000) }
  _ = audit.append(last)
  kept = replayed()
  Disk.restart(each(0..3))
  expect replayed() == kept
}

// Has the system forget what a failed sync lost, just before some later read.
type ShortOfMemory { reads_left: Int }

ShortOfMemory is Disk {
  forward open, open_like, open_to_change, open_above, save_target, draft, draft_in_turn, draft_like
  forward create_to_replace, publish, copy_range, write_at, sync, sync_yielding, resize, reserve
  forward truncate_and_reopen, size, stat_file, lock, is_locked, sync_parent, unlink, keep_open
  forward free_space, close, real_path

  fn read_at(edit self, file: system.OpenFile, at: Int, edit into: [u8]) -> Disk.read_at {
    @count_read()
    Disk.read_at(file, at, edit into)
  }

  fn read_at_yielding(
    edit self,
    file: system.OpenFile,
    at: Int,
    edit into: [u8],
  ) -> Disk.read_at_yielding {
    @count_read()
    Disk.read_at_yielding(file, at, edit into)
  }
}

fn ShortOfMemory.count_read(edit self) {
  if @reads_left == 0 { Fs.drop_cache() }
  @reads_left -= 1
}

test "entries that follow one in doubt survive if it stops reading back during the repair" {
  var audit = open(8000)
  _ = audit.append(first)

  doubtful = sized("doubtful", 5000)
  set_fault(:sync_then_changes(each(0..6)))
  _ = try_append(edit audit, doubtful)
  set_fault(:no_fault)

  with Disk = ShortOfMemory { reads_left: each(0..8) } {
    if each(false, true) { audit = open(8000) }
    _ = audit.append(last)
  }

  Disk.restart(0)
  kept = replayed()
  expect kept == [first, doubtful, last] or kept == [first, last]
  expect file_sizes() == [kept.sum(entry => journal.encoded_size(entry))]
}

test "an entry in doubt has a record exactly if the repair removes it, however late that is" {
  var audit = open(8000)
  _ = audit.append(first)

  doubtful = sized("doubtful", 5000)
  leave_in_doubt(edit audit, doubtful)
  expect replayed() == [first, doubtful] and removals() == []

  with Disk = ShortOfMemory { reads_left: each(0..8) } {
    if each(false, true) { audit = open(8000) }
    _ = audit.append(last)
  }

  Disk.restart(0)
  if replayed().has(doubtful) {
    expect removals() == []
  } else {
    expect removals() == [Span { file: 1, offset: 700, size: 5000 }]
  }
}

test "an entry that a killed writer never synced isn't lost once another follows it" {
  var audit = open(2000)
  _ = audit.append(first)
  Fs.snapshot_at = each(0..6)
  _ = audit.append(sized("unsynced", 1300))

  with Fs, Disk, FileInfo, FileControl = Fs.at_snapshot() {
    var next = open(2000)
    _ = next.append(sized("rolls over", 2000))
    kept = replayed()
    Disk.restart(each(0..4))
    expect replayed() == kept
  }
}

// A power cut leaves part of an entry, but it may not leave the mark that goes with it.
fn leave_unmarked_leftovers() {
  grants.fake_folder().save(file_1, encode(first) + encode(last)[..39])
}

test "a repair that fails is done again, so the entry after it survives a power cut" {
  leave_unmarked_leftovers()
  Fs.failing_calls = [each(0..60)]
  _ = open(2000) catch _ {}
  Fs.failing_calls = []

  var audit = open(2000)
  _ = audit.append(last)
  Disk.restart(each(0..3))
  expect replayed() == [first, last]
}

test "a repair whose writer was killed is done again, so the next entry survives a power cut" {
  leave_unmarked_leftovers()
  Fs.snapshot_at = each(0..12)
  _ = open(2000)

  with Fs, Disk, FileInfo, FileControl = Fs.at_snapshot() {
    var audit = open(2000)
    _ = audit.append(last)
    expect stored_bytes() == 740
    Disk.restart(each(0..3))
    expect replayed() == [first, last]
  }
}

test "through crashes, disk errors and a power cut, every answer that a writer got stays true" {
  simulate(() => sim.with_crashes(() => {
    var audit = open(2000) catch _ { return }
    for size in [700, 1300, 900] {
      // The log outlives a crash, so its size gives each attempt a label of its own.
      label = "{Log.lines.size}"
      Log.line("started")
      outcome = try_append(edit audit, sized(label, size))
      Log.line("{outcome} {Log.lines.size - 1}")
    }
  }))

  Disk.restart(Sim.below(9))
  var audit = open(2000)
  _ = audit.append(last)

  kept = replayed()
  labels = kept.filter_map(entry => entry.actor.to_int())
  expect kept.last() == last and labels.size == kept.size - 1
  expect labels.is_sorted() and Set.of(labels).size == labels.size
  for label in 0..Log.lines.size {
    if Log.lines.has("committed {label}") { expect labels.has(label) }
    if Log.lines.has("abandoned {label}") { expect not labels.has(label) }
  }

  expect file_sizes().all(size => size <= 2000)
  expect file_sizes().sum() == kept.sum(entry => journal.encoded_size(entry))
}
