// Which file each entry goes in, and what the files are called.

pub type FileNumber = Int where it >= 1

// A place in the journal, as a file's number and an offset into that file.
pub data Position { file: FileNumber, offset: Size }

pub fn is_before(at: Position, other: Position) -> Bool {
  (at.file, at.offset) < (other.file, other.offset)
}

// The `size` bytes of a file that start at `offset`.
pub data Span { file: FileNumber, offset: Size, size: Size }

// Where a new journal's first entry goes.
pub const beginning = Position { file: 1, offset: 0 }

// The entry's encoding takes `size` bytes, which no file has room for. Nothing was written.
pub data TooLarge { size: Size, cap: Size }

TooLarge is Shown {
  fn text(self) -> LogLine {
    "the entry takes {@size} bytes, but a file is capped at {@cap}"
  }
}

// The newest file is full and has the largest number that an Int can hold. Nothing was written.
pub data OutOfFileNumbers {}

OutOfFileNumbers is Shown {
  fn text(self) -> LogLine { "the journal's newest file has the largest possible number" }
}

// Returns where an entry of `size` bytes goes, in a journal whose last entry ends at `end`.
pub fn place(end: Position, size: Size, cap: Size) -> Position {
  spec fits = end.offset + size <= cap
  claim if size > cap {
    fails TooLarge(refusal) and refusal == TooLarge { size, cap }
  } else if fits {
    succeeds and result == end
  } else if end.file < Int.max_value() {
    succeeds and result.file == end.file + 1 and result.offset == 0
  } else {
    fails OutOfFileNumbers
  }

  // Whatever the rule is, an entry never runs past the cap or lands on an earlier one.
  claim if succeeds { result.offset + size <= cap }
  claim if succeeds { (result.file, result.offset) >= (end.file, end.offset) }

  if size > cap { fail TooLarge { size, cap } }
  if size <= cap - end.offset { return end }
  Position { file: end.file.checked_add(1) else fail OutOfFileNumbers {}, offset: 0 }
}

const extension = ".journal"

// The padding makes a listing show the first 99,999,999 files in order.
pub fn file_name(file: FileNumber) -> Text { "{file.zero_pad(8)}{extension}" }

// Returns the number of the file that has this name, or none if it isn't a journal file's name.
pub fn file_number(name: Str) -> FileNumber? {
  digits = try name.strip_suffix(extension)
  file = try FileNumber.of(try digits.to_int())
  if file_name(file) == name { file } else { none }
}
