// The one loop that reads a journal file, for both a scan and a salvage.

import grants
import io
import ./encoding { Entry }
import ./layout { FileNumber, Position, Span }
import ./reading { MissingFile }
import ./stepping

// How much of a file is read at a time, unless one entry needs more.
pub const read_size = 1 << 16

pub type Salvaged = entry(Entry, Position) | gap(Span)

// What a walk does at bytes that aren't an entry. It gives a gap for any that it steps over.
pub type AtDamage = halt | step_over

// All that follows the last entry that a walk found, and where that starts.
pub data Rest { at: Position, bytes: List<u8> }

// Passes `visit` each entry that it finds from `start` to the end of that file. Given an offset to
// `stop` at, it reads nothing from there on, and treats the file as if it had been cut there.
//
// This and both `next_entry`s are inline, so that each caller gets a loop for its own `at_damage`.
// Otherwise a replay takes about 8% more instructions.
pub inline fn walk<E>(
  folder: grants.Readable,
  start: Position,
  stop: Size?,
  at_damage: AtDamage,
  visit: fn(Salvaged) fails E,
) -> Rest fails E | MissingFile | io.Error {
  require start.offset <= (stop else start.offset)

  // The rest is all that the file has after the last entry, and doesn't start with another.
  claim if succeeds {
    result.at.file == start.file
      and result.at.offset >= start.offset
      and has_reached(start, result.at.offset)
      and not is_after_gap()
      and report never failed
      and encoding.decode_first(result.bytes) is none
      and every contents: List<u8> {
        if is_all_of(start, stop, contents) {
          result.at.offset <= contents.size and result.bytes == contents[result.at.offset..]
        }
      }
  } except [visit]

  var at = start, wanted: Size = read_size
  loop {
    invariant at.file == start.file and has_reached(start, at.offset) and report never failed
    invariant not is_after_gap()
    invariant if stop is some(end) { at.offset <= end }
    invariant every contents: List<u8> {
      if is_all_of(start, stop, contents) { at.offset <= contents.size }
    }

    // Each read starts where an entry ended, so no entry is pieced together from two reads, between
    // which a writer might have replaced an unfinished one.
    limit = if stop is some(end) { min(wanted, end - at.offset) } else { wanted }
    var bytes = reading.read_from(folder, at, limit)
    is_last_read = bytes.size < wanted
    var rest = bytes[..]
    spec read_at = at.offset
    while next_entry(rest, at_damage) is some((skipped, entry)) {
      invariant read_at <= at.offset <= read_at + bytes.size
        and rest == bytes[at.offset - read_at..]
      decreases rest.size

      // Until something follows an entry, a writer may take it back and put another in its place.
      // The next read couldn't go on from its end, so that read takes the entry again.
      size = skipped + encoding.encoded_size(entry)
      if size == rest.size and not is_last_read { break }

      if skipped > 0 {
        report(:gap(Span { file: at.file, offset: at.offset, size: skipped }), visit)
      }

      report(:entry(entry, Position { ..at, offset: at.offset + skipped }), visit)
      at.offset += size
      rest = rest[size..]
    }

    if is_last_read {
      bytes.remove_range(0, bytes.size - rest.size)
      return Rest { at, bytes }
    }

    if rest.size == bytes.size { wanted *= 2 }
  }
}

// Returns how many bytes are stepped over, and the whole entry after them.
inline fn next_entry(bytes: [u8], at_damage: AtDamage) -> (Size, Entry)? {
  match at_damage {
    :halt => (0, try encoding.decode_first(bytes))
    :step_over => stepping.next_entry(bytes)
  }
}

// A claim can name the calls of this, but not those of `visit`.
pub fn report<E>(item: Salvaged, visit: fn(Salvaged) fails E) fails E { visit(item) }

// Whether the last entry or gap that was visited ends at `offset`, or none was and that's `start`.
pub spec fn has_reached(start: Position, offset: Int) -> Bool {
  (report never called and offset == start.offset)
    or (last report(item, _) returned _ and offset == end_of(item))
}

spec fn end_of(item: Salvaged) -> Int {
  match item {
    :entry(entry, at) => at.offset + encoding.encoding(entry).size
    :gap(span) => span.offset + span.size
  }
}

pub spec fn is_after_gap() -> Bool { last report(item, _) returned _ and item is :gap(_) }

// Whether every read of this file has agreed with `contents`, as it does if nothing changes it.
pub spec fn holds(file: FileNumber, contents: [u8]) -> Bool {
  every grants.Readable.read_bytes_at(_, name, at, size) returned bytes {
    name != layout.file_name(file)
      or bytes == contents[min(at, contents.size)..min(at + size, contents.size)]
  }
}

// Whether `contents` is the file as far as `stop`, and reaches `start`.
pub spec fn is_all_of(start: Position, stop: Size?, contents: [u8]) -> Bool {
  holds(start.file, contents)
    and start.offset <= contents.size
    and if stop is some(end) { contents.size <= end }
}
