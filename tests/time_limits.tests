// Calls that run out of time, or are canceled, on a disk that's slow.

import io
import system { FakeDisk }
import tasks
import ../journal { InDoubt, Journal, Position }
import ./helpers { open, replayed }
import ./seal_helpers { cap, numbered }

with Fs, Disk, FileInfo, FileControl = FakeDisk.new()

type SlowDisk { sync_time: Duration }

SlowDisk is Disk {
  forward open, open_like, open_to_change, open_above, save_target, draft, draft_in_turn, draft_like
  forward create_to_replace, publish, copy_range, read_at, read_at_yielding, write_at, sync, resize
  forward reserve, truncate_and_reopen, size, stat_file, lock, is_locked, sync_parent, unlink
  forward keep_open, free_space, close, real_path

  fn sync_yielding(self, file: system.OpenFile, whole: Bool) -> Disk.sync_yielding {
    match tasks.sleep(@sync_time) {
      :woke => Disk.sync_yielding(file, whole)
      :timed_out => :timed_out
      else => :canceled
    }
  }
}

fn with_one_entry() -> Journal {
  var audit = open(cap)
  _ = audit.append(numbered(1))
  audit
}

fn append_within(edit audit: Journal, limit: Duration, sync_time: Duration) {
  with Disk = SlowDisk { sync_time } {
    _ = tasks.limit_waits(limit, () => audit.append(numbered(2)))
  }
}

fn expect_retry_to_work(edit audit: Journal) {
  expect replayed() == [numbered(1)]
  expect audit.append(numbered(2)) == Position { file: 1, offset: 100 }
}

test "a commit that runs out of time in its sync is busy, and can be made again" {
  var audit = with_one_entry()
  expect append_within(edit audit, 50ms, sync_time: 200ms) fails io.Error { reason: :busy, .. }
  expect_retry_to_work(edit audit)
}

test "one whose time has already run out is canceled" {
  var audit = with_one_entry()
  expect append_within(edit audit, 0s, sync_time: 0s) fails io.Error { reason: :canceled, .. }
  expect_retry_to_work(edit audit)
}

test "a sync that really fails within the limit has the disk's own reason" {
  var audit = with_one_entry()
  Fs.failing_syncs = 1
  expect append_within(edit audit, 1m, sync_time: 200ms) fails io.Error { reason: :other, .. }
  expect_retry_to_work(edit audit)
}
