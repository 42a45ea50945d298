// Makes the simulated disk fail.

import system { FakeDisk }
import ../../journal { Entry, InDoubt, Journal }
import ./calls { replayed }

with Fs, Disk, FileInfo, FileControl = FakeDisk.new()

pub type ChangeCount = Int where 0 <= it < 16
pub type CallCount = Int where 0 <= it < 64

// Each count is how many of the disk's calls or changes work first. Then one call fails, or two
// changes in a row do, with or without the next sync, or the power does.
pub type Fault =
  | no_fault
  | call(CallCount)
  | changes(ChangeCount)
  | sync_then_changes(ChangeCount)
  | power(ChangeCount)

// This replaces any fault or snapshot that's still to come.
pub fn set_fault(fault: Fault) {
  (Fs.failing_calls, Fs.failing_changes, Fs.failing_syncs) = ([], [], 0)
  (Fs.power_loss_after, Fs.snapshot_at) = (-1, -1)
  match fault {
    :no_fault => {}
    :call(count) => Fs.failing_calls = [count]
    :changes(count) => Fs.failing_changes = [count, 0]
    :sync_then_changes(count) => (Fs.failing_syncs, Fs.failing_changes) = (1, [count, 0])
    :power(count) => Fs.power_loss_after = count
  }
}

// A commit sets the mark, writes its entry and syncs it. Its next change takes the entry back.
const changes_before_taking_back = 3

// Leaves an entry that reads back whole, but that's lost once the system drops its cache.
pub fn leave_in_doubt(edit audit: Journal, entry: Entry) {
  set_fault(:sync_then_changes(changes_before_taking_back))
  expect audit.append(entry) fails InDoubt { .. }
  set_fault(:no_fault)
  expect replayed().last() == entry
}
