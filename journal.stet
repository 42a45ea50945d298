// An audit journal whose files never grow past a set size.

pub module

must be proved

import grants
import io
import ./internal/encoding
import ./internal/layout
import ./internal/reading

// Who acted, what changed, and when.
pub type Entry = encoding.Entry

// Files are numbered from 1, and file 7 is called 00000007.journal.
pub type FileNumber = layout.FileNumber

// Where an entry starts, as a file's number and an offset into that file.
pub type Position = layout.Position

pub type Damaged = reading.Damaged
pub type MissingFile = reading.MissingFile

// Returns how many bytes of a file the entry takes: 36, plus the sizes of its two texts.
pub fn encoded_size(entry: Entry) -> Size { encoding.encoded_size(entry) }

// Passes `visit` each entry of the journal in `folder`, oldest first, and stops if `visit` fails.
// If the oldest files have been archived, `from_file` says which one to start with.
pub fn replay<E>(
  folder: grants.Readable,
  from_file: FileNumber = 1,
  visit: fn(Entry, Position) fails E,
) fails E | Damaged | MissingFile | io.Error uses files.read {
  reading.replay(folder, from_file, visit)
}
