// Calls that run out of time, or are canceled, on a disk that's slow.

import io
import system { FakeDisk, FsError }
import tasks
import ../journal { InDoubt, Journal, Position }
import ./helpers/calls { open, replayed }
import ./helpers/entries { numbered, sized }
import ./helpers/files { add_bytes, file_1, leave_mark, lock_file, stored_bytes }
import ./helpers/sample { cap }

with Fs, Disk, FileInfo, FileControl = FakeDisk.new()

type SlowDisk { sync_time: Duration }

SlowDisk is Disk {
  forward open, open_like, open_to_change, open_above, save_target, draft, draft_in_turn, draft_like
  forward create_to_replace, publish, copy_range, read_at, read_at_yielding, write_at, sync, resize
  forward reserve, truncate_and_reopen, size, stat_file, lock, is_locked, sync_parent, unlink
  forward keep_open, free_space, close, real_path

  fn sync_yielding(self, file: system.OpenFile, whole: Bool) -> Disk.sync_yielding {
    match tasks.sleep(@sync_time) {
      :woke => Disk.sync_yielding(file, whole)
      :timed_out => :timed_out
      else => :canceled
    }
  }
}

fn with_one_entry() -> Journal {
  var audit = open(cap)
  _ = audit.append(numbered(1))
  audit
}

fn append_within(edit audit: Journal, limit: Duration, sync_time: Duration) {
  with Disk = SlowDisk { sync_time } {
    _ = tasks.limit_waits(limit, () => audit.append(numbered(2)))
  }
}

fn expect_retry_to_work(edit audit: Journal) {
  expect replayed() == [numbered(1)]
  expect audit.append(numbered(2)) == Position { file: 1, offset: 100 }
}

test "a commit that runs out of time in its sync is busy, and can be made again" {
  var audit = with_one_entry()
  expect append_within(edit audit, 50ms, sync_time: 200ms) fails io.Error { reason: :busy, .. }
  expect_retry_to_work(edit audit)
}

test "a commit whose time has already run out is canceled" {
  var audit = with_one_entry()
  expect append_within(edit audit, 0s, sync_time: 0s) fails io.Error { reason: :canceled, .. }
  expect_retry_to_work(edit audit)
}

test "a sync that really fails within the limit has the disk's own reason" {
  var audit = with_one_entry()
  Fs.failing_syncs = 1
  expect append_within(edit audit, 1m, sync_time: 200ms) fails io.Error { reason: :other, .. }
  expect_retry_to_work(edit audit)
}

type Call = opening | commit | rollover | sealing

fn make(call: Call, edit audit: Journal) {
  match call {
    :opening => audit = open(cap)
    :commit => _ = audit.append(numbered(2))
    :rollover => _ = audit.append(sized("large", cap))
    :sealing => _ = audit.seal()
  }
}

// Stops `work` after this time, by a limit and by a cancel, and returns how it failed.
fn failure_after<E>(time: Duration, work: fn() fails E | io.Error) -> io.Error? fails E {
  is_canceled = each(false, true)
  {
    if is_canceled {
      tasks.cancel_when(work, () => { _ = tasks.sleep(time) })
    } else {
      tasks.limit_waits(time, work)
    }
  } catch io.Error(e) {
    return e
  }

  none
}

test "a commit that's stopped in its sync leaves neither its bytes nor the mark" {
  var audit = with_one_entry()
  failure = simulate(replay: "slow(Disk.sync_yielding, 1, 500ms)", () => {
    failure_after(100ms, () => make(:commit, edit audit))
  })

  expect failure?.reason == :busy
  expect stored_bytes() == 100
}

// These stop a call before its first sync, in each of the next ones, and after its last.
const max_syncs = 9

test "whenever a call is stopped on a sound disk, it succeeds, or is busy or canceled" {
  var audit = with_one_entry()
  match each(0..3) {
    0 => {}
    1 => leave_mark()
    else => add_bytes(file_1, "AUD1")
  }

  (call, syncs) = (each(Call.all), each(0..=max_syncs))
  failure = with Disk = SlowDisk { sync_time: 200ms } {
    failure_after(max(0s, 200ms * syncs - 100ms), () => make(call, edit audit))
  }

  if failure is some(e) {
    expect e.reason is :busy | :canceled
    expect syncs < max_syncs
    expect replayed() == [numbered(1)]
    make(call, edit audit)
  }

  Disk.restart(0)
  expect replayed().size == if call is :commit | :rollover { 2 } else { 1 }
}

test "whichever wait is slow, a call fails as busy or canceled, and is only in doubt after 5 s" {
  var audit = with_one_entry()
  add_bytes(file_1, "AUD1")
  (call, start) = (each(Call.all), Clock.monotonic())
  simulate(only: [:slow], () => tasks.limit_waits(50ms, () => make(call, edit audit))) catch e {
    if e is InDoubt(doubt) {
      // The disk has also used up the time for taking the entry back.
      expect doubt.cause.reason is :busy and Clock.monotonic() - start > 5s
    } else {
      expect e is io.Error { reason: :busy | :canceled, .. }
    }
  }
}

test "a sealing that runs out of time as a repair's copy replaces the file is busy" {
  audit = with_one_entry()
  leave_mark()
  expect simulate(replay: "slow(Disk.publish, 1, 1s)", () => {
    tasks.limit_waits(500ms, () => audit.seal())
  }) fails io.Error { reason: :busy, .. }
}

test "a call is canceled if it was stopped so long ago that there's no time left to clean up" {
  var audit = with_one_entry()
  match each(0..3) {
    0 => {}
    1 => leave_mark()
    else => Fs.write_file(lock_file, [])
  }

  call = each(Call.all)
  failure = failure_after(1ms, () => {
    _ = tasks.sleep(1m)
    _ = as_cleanup(() => tasks.sleep(1m))
    make(call, edit audit)
  })

  expect failure?.reason == :canceled
  expect_retry_to_work(edit audit)
}

test "a disk that fails in time is blamed, even if the time runs out as the write is taken back" {
  var audit = with_one_entry()
  (reason, time) = each((FsError.other, 100ms), (FsError.full, 100ms), (FsError.other, 300ms))
  if time < 200ms { Disk.write_at.answer_next(:failed(reason)) } else { Fs.failing_syncs = 1 }

  failure = with Disk = SlowDisk { sync_time: 200ms } {
    failure_after(time, () => make(:commit, edit audit))
  }

  expect failure?.reason == reason
  expect_retry_to_work(edit audit)
}

test "a commit is in doubt if the disk is too slow to take it back in the time for cleaning up" {
  var audit = with_one_entry()
  expect append_within(edit audit, 50ms, sync_time: 6s) fails InDoubt {
    cause: io.Error { reason: :busy, .. },
  }

  expect_retry_to_work(edit audit)
}
