// Works out seals from a journal's files, to make them and to check them.

import grants
import ./ends { Found }
import ./layout { Position, is_before }
import ./reading { Damaged, MissingFile }
import ./seals { Seal }
import ./sizes
import ./walking

// The journal doesn't hold what this seal stands for.
pub data BrokenSeal { seal: Seal }

BrokenSeal is Shown {
  fn text(self) -> LogLine { "the seal {@seal.text()} is broken" }
}

// A check was given no seals, and so would have vouched for nothing.
pub data NoSeals {}

NoSeals is Shown {
  fn text(self) -> LogLine { "a check needs at least one seal" }
}

// This seal ends before the one that's ahead of it in a check.
pub data SealOutOfOrder { seal: Seal }

SealOutOfOrder is Shown {
  fn text(self) -> LogLine { "the seal {@seal.text()} ends before the one ahead of it" }
}

// Returns the seal of the journal as far as the end that was `found`, going on from `earlier`.
pub fn go_on(folder: grants.Readable, earlier: Seal, found: Found) -> Seal {
  if found is :end(end) and end.file < earlier.end.file {
    fail MissingFile { file: earlier.end.file }
  }

  // A cut that broke the earlier seal is also damage, if this writer knew of what's gone. It's
  // reported as the broken seal, so this comes first.
  check_length(folder, earlier)

  match found {
    :damage(damage) => fail damage

    // The file was too short when the end was found, though other writers have added to it since.
    :end(end) if is_before(end, earlier.end) => fail BrokenSeal { seal: earlier }
    :end(end) => extend(folder, earlier, end)
  }
}

// Fails if the seal's file doesn't reach as far as the seal.
fn check_length(folder: grants.Readable, seal: Seal) {
  if seal.end == layout.beginning { return }  // A journal has no files until its first append.
  reach = sizes.reach(folder, seal.end) else fail MissingFile { file: seal.end.file }
  if reach is :before_it { fail BrokenSeal { seal } }
}

pub fn check(folder: grants.Readable, seals: [Seal], start: Seal) {
  spec ends = ([start] + seals).map(seal => (seal.end.file, seal.end.offset))
  spec is_in_order = every i in 0..seals.size { ends[i] <= ends[i + 1] }
  claim (fails NoSeals) == seals.is_empty()
  claim (fails SealOutOfOrder(_)) == not is_in_order

  // Each seal is worked out again in turn, from the one ahead of it, until one doesn't match.
  claim before extend(_, earlier, end) {
    done = extend.calls.size
    done < seals.size
      and end == seals[done].end
      and if done == 0 {
        earlier == start
      } else {
        earlier == seals[done - 1] and last extend returned found and found == earlier
      }
  }

  claim if succeeds {
    extend.calls.size == seals.size and last extend returned found and found == seals.last()
  }

  claim if fails BrokenSeal(broken) {
    seals.get(extend.calls.size - 1) == broken.seal
      and not (last extend returned found and found == broken.seal)
  }

  if seals.is_empty() { fail NoSeals {} }
  for i, seal in seals {
    if is_before(seal.end, ahead_of(i, seals, start).end) { fail SealOutOfOrder { seal } }
  }

  for i, seal in seals {
    if not is_sound(folder, ahead_of(i, seals, start), seal) { fail BrokenSeal { seal } }
  }
}

fn ahead_of(i: Size, seals: [Seal], start: Seal) -> Seal {
  if i == 0 { start } else { seals[i - 1] }
}

fn is_sound(folder: grants.Readable, earlier: Seal, seal: Seal) -> Bool {
  found = extend(folder, earlier, seal.end) catch Damaged(_) | BrokenSeal(_) { return false }
  found == seal
}

// Adds each entry between the end of `earlier` and `end` to that seal, and reads nothing else.
fn extend(folder: grants.Readable, earlier: Seal, end: Position) -> Seal {
  require not is_before(end, earlier.end)

  // The files are scanned in order, from the earlier seal's end and no further than `end`.
  claim before reading.scan(_, start, stop, _) {
    start.file == earlier.end.file + reading.scan.calls.size
      and start.file <= end.file
      and start.offset == (if start.file == earlier.end.file { earlier.end.offset } else { 0 })
      and if start.file == end.file { stop == end.offset } else { stop is none }
  }

  // Success means that all of that was scanned, and that it held nothing but whole entries.
  claim if succeeds {
    has_last_file = end.offset > (if end.file == earlier.end.file { earlier.end.offset } else { 0 })
    reading.scan never failed
      and reading.scan.calls.size
        == end.file - earlier.end.file + (if has_last_file { 1 } else { 0 })
      and every reading.scan(_, _, _, _) returned scanned {
        scanned.end == end
          or (scanned.end.file < end.file
            and scanned.end.offset > 0
            and not scanned.has_leftovers())
      }
  }

  // As many entries are added to the seal as those scans found.
  claim if succeeds { Seal.with_entry.calls.size == walking.report.calls.size }

  var seal = earlier
  for file in earlier.end.file..=end.file {
    invariant Seal.with_entry.calls.size == walking.report.calls.size
    invariant reading.scan.calls.size == file - earlier.end.file

    start = if file == earlier.end.file { earlier.end } else { Position { file, offset: 0 } }
    if start == end { break }

    stop: Size? = if file == end.file { end.offset } else { none }
    scanned = reading.scan(folder, start, stop, (entry, at) => {
      // No journal has so many entries, so the earlier seal's count can't be true.
      seal = seal.with_entry(entry, at) else fail BrokenSeal { seal: earlier }
    })

    is_whole = if file == end.file { scanned.end == end } else { scanned.is_complete() }
    if not is_whole { fail Damaged { at: scanned.end } }
  }

  seal
}
