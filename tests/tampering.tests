// Tampers with a small journal in generated ways, and compares each check with a plain model.

import codec
import sha256
import system { FakeDisk }
import ../internal/encoding { encode }
import ../journal { BrokenSeal, Seal }
import ./helpers/calls { check, open }
import ./helpers/entries { numbered }

with Fs, Disk, FileInfo, FileControl = FakeDisk.new()

type File = Int where 0 <= it < 3
type Slot = Int where 0 <= it <= 3

// Each file is a list of pieces, which are entries of 100 bytes until they're tampered with.
type Files = List<List<List<u8>>>

type Tampering =
  | remove(File, Slot)
  | insert(File, Slot, u8)
  | rewrite(File, Slot, u8)
  | flip(File, Slot, u8)
  | shorten(File, Slot, u8)
  | move(File, Slot, File)
  | swap_files(File, File)

type Tamperings = List<Tampering> where it.size <= 3

fn tamper(edit files: Files, tampering: Tampering) {
  match tampering {
    :insert(file, slot, number) if slot <= files[file].size =>
      files[file].insert(slot, encode(numbered(number)))
    :remove(file, slot) if slot < files[file].size => _ = files[file].remove(slot)
    :rewrite(file, slot, number) if slot < files[file].size =>
      files[file][slot] = encode(numbered(number))
    :flip(file, slot, at) if slot < files[file].size and at < files[file][slot].size =>
      files[file][slot][at] ^= 1
    :shorten(file, slot, size) if slot < files[file].size => files[file][slot].truncate(size)
    :move(file, slot, to) if slot < files[file].size => {
      piece = files[file].remove(slot)
      files[to].push(piece)
    }
    :swap_files(one, other) => files.swap(one, other)
    else => {}
  }
}

// Returns the bytes that each file has between the ends of two seals.
fn stretch(files: Files, from: Seal, to: Seal) -> List<List<u8>> {
  var parts = List<List<u8>>()
  if from.end == to.end { return parts }
  for file in from.end.file..=to.end.file {
    var bytes = files[file - 1].flat_map(piece => piece)
    if file == to.end.file { bytes.truncate(to.end.offset) }
    if file == from.end.file { bytes.remove_range(0, min(from.end.offset, bytes.size)) }
    parts.push(bytes)
  }

  parts
}

// Returns the blank seal and then the one after each entry, by the definition of a seal.
fn model_seals(files: Files) -> List<Seal> {
  var digest = [u8(0); 32]
  var seals: List<Seal> = [Seal.blank(1)]
  for index, entries in files {
    var offset = 0
    for bytes in entries {
      digest =
        sha256.sha256(concat([digest, u64(index + 1).be_bytes(), u64(offset).be_bytes(), bytes]))

      offset += bytes.size
      seals.push(Seal.parse("seal1 {seals.size} {index + 1} {offset} {codec.hex(digest)}"))
    }
  }

  seals
}

type Covered = Int where 0 <= it <= 9

test "a check names the first seal whose stretch has changed" (
  tamperings: Tamperings,
  counts: [Covered; 3],
) {
  var audit = open(300)
  for number in 0..9 { _ = audit.append(numbered(number)) }
  original: Files =
    List.filled_by(3, file => List.filled_by(3, n => encode(numbered(file * 3 + n))))
  all_seals = model_seals(original)
  [start, first, second] = counts.sorted().map(count => all_seals[count]) else panic("there are 3")
  expect audit.seal(start) == all_seals[9]

  var files = copy original
  for tampering in tamperings { tamper(edit files, tampering) }
  for index, pieces in files {
    Fs.write_file("0000000{index + 1}.journal", pieces.flat_map(piece => piece))
  }

  if stretch(files, start, first) != stretch(original, start, first) {
    expect check([first, second], start) fails BrokenSeal { seal: first }
  } else if stretch(files, first, second) != stretch(original, first, second) {
    expect check([first, second], start) fails BrokenSeal { seal: second }
  } else {
    expect check([first, second], start) succeeds
  }
}
