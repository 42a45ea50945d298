// Two writers take turns through a generated history, in which one fault may follow another before
// the first has been repaired.

import grants
import system { FakeDisk }
import ../internal/encoding { encode }
import ../internal/layout { is_before }
import ../journal { Entry, InDoubt, Journal, Position, Salvaged, Seal, Span }
import ./helpers/calls { check, open, passed_over, removals, salvaged }
import ./helpers/entries { sized }
import ./helpers/faults { Fault, set_fault }
import ./helpers/files { file_1, file_sizes }

with Fs, Disk, FileInfo, FileControl = FakeDisk.new()

const cap = 9000

type Writer = one | other
type Seed = Int where 0 <= it < 16

// A large entry reaches a block of its own, which a failed sync loses.
table Length | size: Size {
  short      | 40
  sector     | 513
  large      | 4400
}

type Step =
  | append(Writer, Length, Fault)
  | seal(Writer, Fault)
  | quit(Writer)
  | power_cut(Seed)
  | drop_cache

type Steps = List<Step> where it.size <= 24

// A replay is judged by nothing but what the writers were told.
type History {
  journals: [Journal?; 2] = [none, none],
  committed: List<(Entry, Position)> = [],
  in_doubt: List<Entry> = [],
  seals: List<Seal> = [Seal.blank(1)],
}

// Has the writer append the entry, or seal the journal if there's none.
fn History.take_turn(edit self, writer: Writer, entry: Entry?, fault: Fault) {
  (leftovers, earlier_records) = (passed_over(), removals())
  set_fault(fault)
  {
    edit slot = @journals[Int(writer)]
    if slot is none { slot = open(cap) }
    if edit slot is some(audit) {
      if entry is some(added) {
        @committed.push((added, audit.append(added)))
      } else {
        seal = audit.seal(@seals[@seals.size - 1])
        expect @committed.all(((_, at)) => is_before(at, seal.end))
        @seals.push(seal)
      }
    }
  } catch e {
    expect fault is not :no_fault
    if e is InDoubt(_) and entry is some(added) { @in_doubt.push(added) }
  }

  if fault is :power(seed) { @cut_power(seed) }
  set_fault(:no_fault)

  // A power cut may lose unsynced leftovers by itself, but otherwise they only go with a record.
  if leftovers is some(span) and fault is not :power(_) {
    expect passed_over() == span or removals().has(span)
  }

  expect removals().all(span => earlier_records.has(span) or span == leftovers)
}

fn History.apply(edit self, step: Step, label: Str) {
  match step {
    :append(writer, length, fault) => @take_turn(writer, sized(label, length.size), fault)
    :seal(writer, fault) => @take_turn(writer, none, fault)
    :quit(writer) => @journals[Int(writer)] = none
    :power_cut(seed) => @cut_power(seed)
    :drop_cache => Fs.drop_cache()
  }
}

fn History.cut_power(edit self, seed: Int) {
  @journals = [none, none]
  Disk.restart(seed)
}

fn History.expect_kept(self) {
  var seen = List<(Entry, Position)>()
  journal.replay(grants.fake_folder().readable, (entry, at) => seen.push((entry, at)))
  expect seen.filter(((entry, _)) => not @in_doubt.has(entry)) == @committed
  expect Set.of(seen.map(((entry, _)) => entry.actor)).size == seen.size
  expect file_sizes().all(size => size <= cap)
  expect check(@seals) succeeds

  var expected = seen.map(((entry, at)) => Salvaged.entry(entry, at))
  if passed_over() is some(span) { expected.push(:gap(span)) }
  expect salvaged() == expected
}

test "a replay has each committed entry at its position, and no abandoned one" (steps: Steps) {
  var history = History {}
  for number, step in steps {
    history.apply(step, "{number}")
    history.expect_kept()
  }

  history.take_turn(:one, sized("last", 40), :no_fault)
  history.cut_power(0)
  history.expect_kept()
}

test "leftovers on the disk stay or have a record" (length: Length, is_blank: Bool, steps: Steps) {
  // One writer is open before they're there, so either a commit or an open may meet them.
  var history = History {}
  history.take_turn(:one, sized("first", 100), :no_fault)
  size = length.size - 1
  leftovers = if is_blank {
    List.filled(size, u8(0))
  } else {
    copy encode(sized("torn", size + 1))[..size]
  }

  bytes = Fs.files[file_1] + leftovers
  Fs.write_file(file_1, bytes)

  record = Span { file: 1, offset: 100, size }
  for number, step in steps {
    history.apply(step, "{number}")
    history.expect_kept()
    expect Fs.files[file_1] == bytes or removals().has(record)
  }

  history.take_turn(:one, sized("last", 40), :no_fault)
  history.cut_power(0)
  expect removals().has(record)
}
