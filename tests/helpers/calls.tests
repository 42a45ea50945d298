// The package's calls, made on the test's own folder.

import grants
import io
import tasks
import ../../journal { Entry, FileNumber, Journal, Salvaged, Seal, Span }
import ./entries { numbered }

pub fn open(cap: Size) -> Journal {
  Journal.open(grants.fake_folder().with_max_file_size(cap), cap)
}

pub fn commit_range(edit audit: Journal, first: Int, last: Int) {
  for number in first..=last { _ = audit.append(numbered(number)) }
}

pub fn replayed(from_file: FileNumber = 1) -> List<Entry> {
  var entries = List<Entry>()
  journal.replay(grants.fake_folder().readable, from_file, (entry, _) => entries.push(entry))
  entries
}

// Returns the entries that a replay visits, even if it then fails.
pub fn visited() -> List<Entry> {
  var entries = List<Entry>()
  journal.replay(grants.fake_folder().readable, (entry, _) => entries.push(entry)) catch _ {}
  entries
}

pub fn salvaged(from_file: FileNumber = 1) -> List<Salvaged> {
  var found = List<Salvaged>()
  journal.salvage(grants.fake_folder().readable, from_file, item => found.push(item))
  found
}

// Returns a list of one gap, to join to the rest of what a salvage should give.
pub fn gap(file: FileNumber, offset: Size, size: Size) -> List<Salvaged> {
  [:gap(Span { file, offset, size })]
}

pub fn passed_over() -> Span? { journal.passed_over(grants.fake_folder().readable) }

pub fn removals() -> List<Span> { journal.removals(grants.fake_folder().readable) }

pub fn check(seals: [Seal], start: Seal = Seal.blank(1)) {
  journal.check_seals(grants.fake_folder().readable, seals, start)
}

// Makes the call again for as long as another writer has the turn.
pub fn when_free<T: Owned, E>(work: fn() -> T fails E | io.Error) -> T fails E | io.Error {
  loop {
    return work() catch io.Error { reason: :busy, .. } {
      _ = tasks.sleep(1ms)
      continue
    }
  }
}
