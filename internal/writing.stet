// Adds an encoded entry to a journal file.

import grants
import io
import ./handles { with_file }
import ./layout { Position }
import ./repairing { cut }
import ./time_limits { sync }
import ./turns { Turn, has_mark, is_lock }

// A write failed with `cause`, and so did taking it back. The entry is treated as after a crash:
// the next open, commit or sealing keeps it if it's whole, and otherwise removes it.
pub data InDoubt { cause: io.Error }

InDoubt is Shown {
  fn text(self) -> LogLine { "the entry may or may not be in the journal: {@cause}" }
}

// Writes an entry's bytes and makes them durable, or else takes back whatever it wrote.
pub fn write_entry(turn: Turn, at: Position, bytes: [u8]) {
  // The mark is there before the write, and stays if the write can't be taken back.
  claim before grants.File.write_at(file, _, _) { is_lock(file) or has_mark() }
  claim if cut failed _ {
    fails InDoubt(_) and Turn.unmark never called and Turn.leave_note never called
  } else {
    never fails InDoubt(_)
  }

  // Only this write is ever taken back, and only if it has failed.
  claim before cut(_, end) { end == at and has_mark() }
  claim if succeeds { cut never called }
  claim never uses grants.File.resize except [Turn.mark, Turn.unmark, cut]

  claim if succeeds and at.offset == 0 {
    grants.Writable.with_open(name: layout.file_name(at.file), durable: true) called
  }

  var has_begun = false

  // A file's name only has to be synced before its first entry.
  with_file(turn.folder, layout.file_name(at.file), durable: at.offset == 0, file => {
    turn.mark()
    has_begun = true
    file.write_at(at.offset, bytes)
    sync(turn, file)
  }) catch cause {
    // This opens the file again, because a handle whose sync has failed refuses every change.
    if has_begun {
      as_cleanup(() => cut(turn, at)) catch _ { fail InDoubt { cause } }
      turn.leave_note(at.file)
    } else {
      turn.unmark()
    }

    fail cause
  }

  turn.leave_note(at.file)
}
