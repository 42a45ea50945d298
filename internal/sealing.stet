// Works out seals from a journal's files, to make them and to check them.

import grants
import ./layout { Position, is_before }
import ./reading { Damaged, MissingFile }
import ./seals { Seal }

// The journal doesn't hold what this seal stands for.
pub data BrokenSeal { seal: Seal }

BrokenSeal is Shown {
  fn text(self) -> LogLine { "the seal {@seal.text()} is broken" }
}

// A check was given no seals, and so would have vouched for nothing.
pub data NoSeals {}

NoSeals is Shown {
  fn text(self) -> LogLine { "a check needs at least one seal" }
}

// This seal ends before the one that's ahead of it in a check.
pub data SealOutOfOrder { seal: Seal }

SealOutOfOrder is Shown {
  fn text(self) -> LogLine { "the seal {@seal.text()} ends before the one ahead of it" }
}

// Returns the seal of a journal that ends at `end`, going on from `earlier`.
pub fn go_on(folder: grants.Readable, earlier: Seal, end: Position) -> Seal {
  if earlier.end.file > end.file { fail MissingFile { file: earlier.end.file } }
  check_length(folder, earlier)

  // The file was too short when the end was found, though other writers have added to it since.
  if is_before(end, earlier.end) { fail BrokenSeal { seal: earlier } }
  extend(folder, earlier, end)
}

// Fails if the seal's file doesn't reach as far as the seal.
pub fn check_length(folder: grants.Readable, seal: Seal) {
  if seal.end == layout.beginning { return }  // A journal has no files until its first append.
  stat = folder.stat(layout.file_name(seal.end.file)) else fail MissingFile { file: seal.end.file }
  if stat.size < seal.end.offset { fail BrokenSeal { seal } }
}

pub fn check(folder: grants.Readable, seals: [Seal], start: Seal) {
  if seals.is_empty() { fail NoSeals {} }
  for i, seal in seals {
    if is_before(seal.end, ahead_of(i, seals, start).end) { fail SealOutOfOrder { seal } }
  }

  for i, seal in seals {
    if not is_sound(folder, ahead_of(i, seals, start), seal) { fail BrokenSeal { seal } }
  }
}

fn ahead_of(i: Size, seals: [Seal], start: Seal) -> Seal {
  if i == 0 { start } else { seals[i - 1] }
}

fn is_sound(folder: grants.Readable, earlier: Seal, seal: Seal) -> Bool {
  found = extend(folder, earlier, seal.end) catch Damaged(_) | BrokenSeal(_) { return false }
  found == seal
}

// Adds each entry between the end of `earlier` and `end` to that seal, and reads nothing else.
fn extend(folder: grants.Readable, earlier: Seal, end: Position) -> Seal {
  require not is_before(end, earlier.end)

  var seal = earlier
  for file in earlier.end.file..=end.file {
    start = if file == earlier.end.file { earlier.end } else { Position { file, offset: 0 } }
    if start == end { break }

    stop: Size? = if file == end.file { end.offset } else { none }
    scanned = reading.scan(folder, start, stop, (entry, at) => {
      // No journal has so many entries, so the earlier seal's count can't be true.
      seal = seal.with_entry(entry, at) else fail BrokenSeal { seal: earlier }
    })

    is_whole = if file == end.file { scanned.end == end } else { scanned.is_complete() }
    if not is_whole { fail Damaged { at: scanned.end } }
  }

  seal
}
