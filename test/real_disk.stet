// Runs the journal on the real disk: with many small entries, with two that each fill 64 MiB, with
// several writers at once, and with a repair that removes 64 MiB. Each of those is also sealed.
// It then salvages files of about 64 MiB, in which half of the entries are damaged, and times a
// writer that only seals.
import grants
import io
import journal { BrokenSeal, CapOverFolderLimit, Entry, Journal, Seal, Span }
import tasks

fn numbered(number: Int, change_size: Size) -> Entry {
  Entry { actor: number.zero_pad(4), change: "x".repeat(change_size), time: Moment.from_ms(number) }
}

// Appends `count` entries of `size` bytes, and expects each file to hold as many as fit.
fn fill_and_replay(folder: Path, cap: Size, count: Size, size: Size) {
  var audit = Journal.open(grants.writable(folder).with_max_file_size(cap), cap)
  for number in 0..count { _ = audit.append(numbered(number, size - 40)) }

  // Opening it again reads the newest file.
  _ = Journal.open(grants.writable(folder), cap)

  var seen = 0
  per_file = cap / size
  journal.replay(grants.readable(folder), (entry, at) => {
    if entry != numbered(seen, size - 40) { panic("entry {seen} has changed") }
    if at.file != seen / per_file + 1 { panic("entry {seen} is in file {at.file}") }
    seen += 1
  })

  sizes = io.list(folder).map(file => file.stat.size)
  stored = sizes.sum() - 8  // The lock file has a note of the newest file.
  if seen != count or stored != count * size { panic("{seen} entries in {stored} bytes") }
  if sizes.any(file_size => file_size > cap) { panic("a file is over the cap") }

  seal = Seal.parse(audit.seal().text())
  if seal.count != count { panic("the seal covers {seal.count} entries") }
  journal.check_seals(grants.readable(folder), [seal])
}

// A writer that's refused its turn tries again. Each needs far fewer tries than this allows.
fn when_free<T: Owned, E>(work: fn() -> T fails E | io.Error) -> T fails E | io.Error {
  for _ in 0..100_000 {
    return work() catch io.Error { reason: :busy, .. } {
      _ = tasks.sleep(1ms)
      continue
    }
  }

  panic("a writer never got its turn")
}

// The real lock has to keep out the tasks of one program, and not only other programs.
fn write_at_once(folder: Path, writers: Size, each_writes: Size) {
  _ = tasks.map_index(writers, writer => {
    var audit = when_free(() => Journal.open(grants.writable(folder), 1000))
    var seal = Seal.blank(1)
    for count in 0..each_writes {
      _ = when_free(() => audit.append(numbered(writer * each_writes + count, 60)))
      next = when_free(() => audit.seal(seal))
      journal.check_seals(grants.readable(folder), [seal, next])
      seal = next
      _ = tasks.sleep(1ms)
    }
  })

  var numbers = List<Int>()
  journal.replay(grants.readable(folder), (entry, _) => numbers.push(entry.time.ms()))
  if numbers.sorted() != List.filled_by(writers * each_writes, number => number) {
    panic("the writers' entries were lost or repeated")
  }
}

// Adds zeros to a file of one entry until it reaches the cap, and expects a record of their
// removal.
fn remove_zeros(folder: Path, cap: Size) {
  var audit = Journal.open(grants.writable(folder), cap)
  _ = audit.append(numbered(0, 60))
  seal = audit.seal()
  io.open_to_write("{folder}/00000001.journal").resize(cap)

  zeros = Span { file: 1, offset: 100, size: Size(cap - 100) }
  readable = grants.readable(folder)
  if journal.passed_over(readable) != zeros { panic("the zeros weren't found") }
  _ = audit.append(numbered(1, 60))
  if journal.passed_over(readable) is not none { panic("the zeros weren't removed") }
  if journal.removals(readable) != [zeros] { panic("the removal wasn't recorded") }
  journal.check_seals(readable, [seal, audit.seal(seal)])

  var vast = seal
  vast.end.offset = 1 << 56
  journal.check_seals(readable, [vast]) catch BrokenSeal(_) { return }
  panic("a seal that ends past its file passed")
}

// Fills a file with `pairs` pairs of entries, the first of which has a changed header, and ends it
// with zeros.
fn salvage_half(folder: Path, pairs: Size, size: Size) {
  var audit = Journal.open(grants.writable(folder), 2 * size)
  for number in 0..2 { _ = audit.append(numbered(number, size - 40)) }
  file: Path = "{folder}/00000001.journal"
  var pair = io.read(file)
  pair[27] ^= 1
  io.save(file, pair.repeat(pairs) + List.filled(1 << 20, u8(0)))

  var seen = 0
  journal.salvage(grants.readable(folder), item => {
    is_right = match item {
      :entry(entry, at) =>
        seen % 2 == 1 and at.offset == seen * size and entry == numbered(1, size - 40)
      :gap(span) => seen % 2 == 0
        and span.offset == seen * size
        and span.size == (if seen < 2 * pairs { size } else { 1 << 20 })
    }

    if not is_right { panic("the salvage went wrong at item {seen}") }
    seen += 1
  })

  if seen != 2 * pairs + 1 { panic("the salvage gave {seen} items") }
}

// Has one writer commit and another seal, 200 times, in a file that already has `count` entries.
fn seal_from_the_side(folder: Path, count: Size) {
  var committer = Journal.open(grants.writable(folder), 64 << 20)
  sealer = Journal.open(grants.writable(folder), 64 << 20)
  _ = committer.append(numbered(0, 60))
  file: Path = "{folder}/00000001.journal"
  io.save(file, io.read(file).repeat(count))

  began = Clock.monotonic()
  var seal = committer.seal(), spent = 0s
  whole_time = Clock.monotonic() - began
  for number in 0..200 {
    _ = committer.append(numbered(number, 60))
    start = Clock.monotonic()
    seal = sealer.seal(seal)
    spent += Clock.monotonic() - start
  }

  if seal != sealer.seal() { panic("the last seal is wrong") }
  if spent > whole_time * 10 {
    panic("the sealings took {spent}, and a whole one {whole_time}")
  }
}

fn is_refused(folder: Path, limit: Size, cap: Size) -> Bool {
  _ = Journal.open(
    grants.writable(folder).with_max_file_size(limit),
    cap,
  ) catch CapOverFolderLimit(_) {
    return true
  }

  false
}

fn main() {
  io.with_temp_folder(temp => {
    fill_and_replay("{temp}/many", cap: 4096, count: 1000, size: 100)
    fill_and_replay("{temp}/large", cap: 64 << 20, count: 2, size: 64 << 20)
    write_at_once("{temp}/shared", writers: 4, each_writes: 50)
    remove_zeros("{temp}/zeros", cap: 64 << 20)
    salvage_half("{temp}/small_gaps", pairs: 300_000, size: 100)
    salvage_half("{temp}/large_gap", pairs: 1, size: 32 << 20)
    seal_from_the_side("{temp}/sealer", count: 600_000)
    if not is_refused("{temp}/limit", limit: 99, cap: 100) { panic("a low limit was missed") }
    if is_refused("{temp}/limit", limit: 1 << 56, cap: 1 << 56) { panic("a vast cap was refused") }
  })
}
