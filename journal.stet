// An audit journal whose files never grow past a set size.

pub module

must be proved

import ./internal/encoding
import ./internal/layout

pub type FileNumber = layout.FileNumber

// Who acted, what changed, and when.
pub type Entry = encoding.Entry

pub type Position = layout.Position

// Returns how many bytes of a file the entry takes: 36, plus the sizes of its two texts.
pub fn encoded_size(entry: Entry) -> Size { encoding.encoded_size(entry) }
