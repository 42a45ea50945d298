import grants
import io
import system { FakeDisk }
import tasks
import ../internal/encoding { encode }
import ../internal/turns
import ../journal { Damaged, Entry, Journal, MissingFile, Position, Salvaged, Span }
import ./helpers/calls { gap, open, passed_over, removals, replayed, salvaged, when_free }
import ./helpers/entries { sized }
import ./helpers/faults { leave_in_doubt }
import ./helpers/files { file_1, file_2, file_3, file_sizes, leave_mark }

with Fs, Disk, FileInfo, FileControl = FakeDisk.new()

const a = sized("a", 40)
const b = sized("b", 60)

test "a writer carries on after the entries and the rollovers of another" {
  var one = open(100), other = open(100)
  expect one.append(a) == Position { file: 1, offset: 0 }
  expect other.append(a) == Position { file: 1, offset: 40 }
  expect one.append(b) == Position { file: 2, offset: 0 }
  expect one.append(b) == Position { file: 3, offset: 0 }
  expect other.append(a) == Position { file: 3, offset: 60 }
  expect replayed() == [a, a, b, b, a]
}

test "a writer removes what another left when it crashed, even if it then rolls over" {
  var audit = open(100)
  _ = audit.append(a)
  Fs.write_file(file_1, encode(a) + encode(b)[..50])
  _ = audit.append(sized("large", 100))
  expect file_sizes() == [40, 100]
}

test "during another's turn, a writer is refused and a reader isn't" {
  var audit = open(100)
  _ = audit.append(a)
  turns.in_turn(grants.fake_folder(), _ => {
    expect audit.append(b) fails io.Error { reason: :busy, .. }
    expect open(100) fails io.Error { reason: :busy, .. }
    expect replayed() == [a]
    expect passed_over() is none and removals() == []
    expect salvaged() == [:entry(a, Position { file: 1, offset: 0 })]
  })

  expect audit.append(b) == Position { file: 1, offset: 40 }
}

test "the oldest files may be archived while writers are open" {
  var one = open(100), other = open(100)
  _ = one.append(b)
  for _ in 0..2 { _ = other.append(b) }
  for name in [file_1, file_2] { grants.fake_folder().remove(name) }
  expect one.append(a) == Position { file: 3, offset: 60 }
  expect replayed(from_file: 3) == [b, a]
}

// Archives the first two files as soon as there have been this many looks at a file.
type Archiver { after_looks: Int, looked_at: List<Text> = [] }

Archiver is Fs {
  forward begin, read, write, list, list_with_stat, prefetch, mkdir, mkdir_above, rename, remove

  fn stat_path(edit self, at: system.At) -> Fs.stat_path {
    @archive_if_due()
    answer = Fs.stat_path(at)
    @looked_at.push(match at {
      :path(path) | :in_parent(_, path) => "{path}"
      :below(_, names) => names.utf8_lossy()
    })

    @archive_if_due()
    answer
  }
}

fn Archiver.archive_if_due(self) {
  if @looked_at.size == @after_looks {
    for name in [file_1, file_2] { _ = Fs.files.swap_remove(name) }
  }
}

fn expect_commit_to_file_3(edit audit: Journal, edit archiver: Archiver) {
  at = with Fs = edit archiver { audit.append(a) }
  expect at == Position { file: 3, offset: 60 }
  expect file_sizes() == [100]
  expect replayed(from_file: 3) == [b, a]
}

test "the oldest files may be archived in the middle of a commit that follows the note" {
  var one = open(100), other = open(100)
  _ = one.append(b)
  for _ in 0..2 { _ = other.append(b) }

  var archiver = Archiver { after_looks: each(0..=2) }
  expect_commit_to_file_3(edit one, edit archiver)
}

test "a writer that takes a file for the newest doesn't write to it once it has been archived" {
  var audit = open(100)
  _ = audit.append(b)

  // These are put in by hand, so that the note still names file 1.
  for name in [file_2, file_3] { Fs.write_file(name, encode(b)) }

  var archiver = Archiver { after_looks: each(0..=2) }
  expect_commit_to_file_3(edit audit, edit archiver)

  // If file 2 went before the writer could see it, the writer did take file 1 for the newest.
  expect archiver.looked_at.any(path => path.contains(file_1)) == (archiver.after_looks == 0)
}

test "a writer notices if its newest file has been cut or removed" {
  var audit = open(100)
  for entry in [b, b, a] { _ = audit.append(entry) }
  Fs.write_file(file_2, encode(b))
  expect audit.append(a) fails Damaged { at: Position { file: 2, offset: 60 } }
  grants.fake_folder().remove(file_2)
  expect audit.append(a) fails MissingFile { file: 2 }
  expect file_sizes() == [60]
  grants.fake_folder().remove(file_1)
  expect audit.append(a) fails MissingFile { file: 2 }
}

test "a writer doesn't cut into an entry that has taken the place of its own last one" {
  var one = open(4000)
  _ = one.append(sized("damaged", 513))

  // This passes for a crash, so the other writer removes the entry. Its own ends later.
  Fs.files[file_1][512] = 0
  var other = open(4000)
  size = each(514, 521, 600)

  // With the marker in its text, what's past the first writer's end can look like leftovers.
  kept = Entry { ..a, change: each("x", "AUD1").repeat(size).first_bytes(size - 37) }
  _ = other.append(kept)

  expect one.append(a) == Position { file: 1, offset: size }
  expect replayed() == [kept, a]
}

test "a writer that has to repair reports damage to its own entries, and leaves them as they are" {
  var audit = open(4000)
  for entry in [a, sized("last", 473)] { _ = audit.append(entry) }

  // To any other writer, the second of these changes would pass for a crash.
  (changed, offset) = each((0, 0), (512, 40))
  Fs.files[file_1][changed] = 0
  leave_mark()
  damaged = Fs.files[file_1]

  expect audit.append(b) fails Damaged { at: Position { file: 1, offset } }
  expect Fs.files[file_1] == damaged
}

fn append_as_new_writer(entry: Entry) {
  var audit = when_free(() => open(100))
  _ = when_free(() => audit.append(entry))
}

test "writers and a reader that run at the same time lose and repeat nothing" {
  entries = [sized("a", 40), sized("b", 50), sized("c", 60)]
  (_, seen) = simulate(
    only: [],
    () => tasks.all(
      () => tasks.map(entries, entry => for _ in 0..2 { append_as_new_writer(entry) }),
      () => List.filled_by(3, _ => replayed()),
    ),
  )

  all = replayed()
  expect all.sorted_by(entry => entry.time) == entries.flat_map(entry => [entry, entry])
  expect seen.all(part => part == all.first_items(part.size))
  expect file_sizes().all(size => size <= 100)
}

test "an auditor beside writers that meet leftovers sees those, or else their record" {
  Fs.write_file(file_1, encode(a) + encode(b)[..50])
  leftovers = Span { file: 1, offset: 40, size: 50 }
  (_, sightings) = simulate(
    only: [],
    () => tasks.all(
      () => tasks.map([a, b], entry => append_as_new_writer(entry)),
      () => List.filled_by(3, _ => passed_over() == leftovers or removals() == [leftovers]),
    ),
  )

  expect sightings == [true, true, true]
  expect removals() == [leftovers]
  expect replayed().size == 3
}

type Reader = replay | salvage

fn Reader.read<E>(self, visit: fn(Salvaged) fails E) fails E | Damaged | MissingFile | io.Error {
  folder = grants.fake_folder().readable
  match self {
    :replay => journal.replay(folder, (entry, at) => visit(:entry(entry, at)))
    :salvage => journal.salvage(folder, visit)
  }
}

// Reads the journal. While `trigger` is being visited, any entry that's in doubt is lost, and
// `later` are committed.
fn read_while_replacing(
  reader: Reader,
  edit audit: Journal,
  trigger: Entry,
  later: [Entry],
) -> List<Salvaged> {
  var seen = List<Salvaged>()
  reader.read(item => {
    seen.push(item)
    if item is :entry(entry, _) and entry == trigger {
      Fs.drop_cache()
      for replacement in later { _ = audit.append(replacement) }
    }
  })

  seen
}

fn entries_of(items: [Salvaged]) -> List<Entry> {
  items.filter_map(item => if item is :entry(entry, _) { entry } else { none })
}

test "a replay doesn't skip the entry that takes the place of one that it saw" {
  (first, lost) = (sized("first", 65_536 - 40), sized("lost", 40))
  var audit = open(100_000)
  _ = audit.append(first)
  leave_in_doubt(edit audit, lost)

  seen = entries_of(read_while_replacing(:replay, edit audit, first, [a, b]))
  expect seen == [first, lost] or seen == [first, a, b]
}

test "wherever an entry is taken back, a replay gives the journal as it was before or after" {
  end = (1 << each(12..=17)) + each(-1, 0, 1)
  lost_size = each(50, end / 2, end - 50)
  (first, lost) = (sized("first", end - lost_size), sized("lost", lost_size))
  var audit = open(1 << 20)
  _ = audit.append(first)
  leave_in_doubt(edit audit, lost)

  next = sized("next", lost_size + each(-1, 0, 1))
  seen = entries_of(read_while_replacing(:replay, edit audit, each(first, lost), [next, b]))
  expect seen == [first, lost] or seen == [first, next, b]
}

test "wherever a file's end is replaced, a salvage gives the journal as it was before or after" {
  end = (1 << each(15..=17)) + each(-1, 0, 1)
  lost_size = each(50, end / 2, end - 50)
  (first, lost) = (sized("first", end - lost_size), sized("lost", lost_size))
  var audit = open(1 << 20)
  _ = audit.append(first)
  torn = encode(sized("torn", lost_size + 1))[..lost_size]
  match each(0..3) {
    0 => leave_in_doubt(edit audit, lost)
    1 => Fs.files[file_1].extend(torn)
    else => Fs.files[file_1].grow_by(lost_size, 0)
  }

  before = salvaged()
  next = sized("next", lost_size + each(-1, 0, 1))
  seen = read_while_replacing(:salvage, edit audit, first, [next, b])
  expect seen == before or seen == salvaged()
}

test "a salvage has the entries that an open writer has committed after damage" {
  var audit = open(1000)
  _ = audit.append(a)
  changed = each(0, 39)
  Fs.files[file_1][changed] ^= 1
  at = audit.append(b)
  expect salvaged() == gap(1, 0, 40) + [:entry(b, at)]
}

test "a salvage beside writers finds the damage that's there, and skips no entry" {
  Fs.write_file(file_1, encode(a) + encode(b))
  Fs.files[file_1][19] ^= 1
  Fs.write_file(file_2, [])
  (_, seen) = simulate(
    only: [],
    () => tasks.all(
      () => tasks.map([a, b], entry => for _ in 0..2 { append_as_new_writer(entry) }),
      () => List.filled_by(3, _ => salvaged()),
    ),
  )

  all = salvaged()
  expect all.size == 6 and all.filter(item => item is :gap(_)) == gap(1, 0, 40)
  expect seen.all(part => part.size >= 2 and part == all.first_items(part.size))
}
