import grants
import ../journal { Entry, FileNumber, Journal, Span }

// Returns an entry whose encoding takes `size` bytes, and which `label` tells apart from others.
pub fn sized(label: Str, size: Size) -> Entry {
  Entry {
    actor: label,
    change: "x".repeat(size - 36 - label.size),
    time: Moment.from_seconds(size),
  }
}

pub fn replayed(from_file: FileNumber = 1) -> List<Entry> {
  var entries = List<Entry>()
  journal.replay(grants.fake_folder().readable, from_file, (entry, _) => entries.push(entry))
  entries
}

pub fn passed_over() -> Span? { journal.passed_over(grants.fake_folder().readable) }

pub fn removals() -> List<Span> { journal.removals(grants.fake_folder().readable) }

pub fn open(cap: Size) -> Journal {
  Journal.open(grants.fake_folder().with_max_file_size(cap), cap)
}

// Returns the size of each journal file, oldest first.
pub fn file_sizes() -> List<Int> {
  files = grants.fake_folder().readable.list(".")
  files.filter(file => file.name.ends_with(".journal")).map(file => file.stat.size)
}
