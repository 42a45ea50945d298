// What the claims of an open, a commit and a sealing say, each under a name that journal.stet uses.
// These are only for claims. Most ask about the calls that have been made so far.

import grants { File }
import ./ends
import ./handles { is_numbered }
import ./layout { Position }
import ./repairing
import ./sealing
import ./seals { Seal }
import ./turns { is_lock }

pub spec fn is_at_or_after(at: Position, other: Position) -> Bool {
  (at.file, at.offset) >= (other.file, other.offset)
}

// Whether cutting this file to `size` loses no bytes without a record that's safely on disk.
pub spec fn loses_nothing_unrecorded(file: File, size: Int) -> Bool {
  is_lock(file) or repairing.is_recorded(file, size)
}

// Whether cutting this file to `size` just takes back the commit's own write.
pub spec fn takes_back_own_write(file: File, size: Int) -> Bool {
  File.write_at called
    and last layout.place returned at
    and is_numbered(file, at.file)
    and size == at.offset
}

// Whether this write is the lock file's note, or else is the first, has the whole `entry`, and ends
// within the cap.
pub spec fn is_only_write(file: File, offset: Int, data: [u8], entry: [u8], cap: Int) -> Bool {
  if is_lock(file) {
    offset + data.size <= turns.note_size
  } else {
    File.write_at never called and data == entry and offset + data.size <= cap
  }
}

// Whether this write is the note, or goes at the end that was found in this turn, or if it doesn't
// fit there, starts the next file.
pub spec fn goes_at_end(file: File, offset: Int, size: Int, cap: Int) -> Bool {
  is_lock(file)
    or (last ends.for_commit returned end
      and if end.offset + size <= cap {
        is_numbered(file, end.file) and offset == end.offset
      } else {
        is_numbered(file, end.file + 1) and offset == 0
      })
}

pub spec fn was_written_at(at: Position) -> Bool {
  any File.write_at(file, offset, _) returned _ {
    is_numbered(file, at.file) and offset == at.offset
  }
}

// Whether the file of `at` was synced after each write but the note's.
pub spec fn was_then_synced(at: Position) -> Bool {
  after File.write_at(written, _, _) returned _ {
    is_lock(written) or any File.sync(file) returned _ { is_numbered(file, at.file) }
  }
}

// Whether no write was begun, or its file has been cut back to where it started.
pub spec fn left_no_write() -> Bool {
  not File.write_at called
    or (last layout.place returned at and last repairing.cut(_, end) returned _ and end == at)
}

// Whether `seal` goes on from `earlier`, as far as the end that was found in the turn.
pub spec fn goes_to_found_end(seal: Seal, earlier: Seal) -> Bool {
  last ends.for_sealing returned found
    and last sealing.extend(_, from, end) returned extended
    and from == earlier
    and found == :end(end)
    and seal == extended
}
