// A seal, and the one line of text that stands for it.

part seals_laws

import codec
import sha256
import ./encoding { Entry }
import ./layout { FileNumber, Position }

pub type EntryCount = Int where it >= 0

// Stands for `count` entries, of which the last ends at `end`.
pub data Seal { count: EntryCount, end: Position, digest: [u8; 32] }

// Returns the seal that covers nothing, and from which the entries of `file` go on.
pub fn Seal.blank(file: FileNumber) -> Seal {
  Seal { count: 0, end: Position { file, offset: 0 }, digest: [0; 32] }
}

// Returns the seal that also covers the entry at `at`, or none if its count would overflow.
pub fn Seal.with_entry(self, entry: Entry, at: Position) -> Seal? {
  claim (result is none) == (@count == Int.max_value())
  claim if result is some(next) {
    next.count == @count + 1
      and next.end.file == at.file
      and next.end.offset == at.offset + encoding.encoding(entry).size
      and next.digest == sha256.sha256_of(hashed(@digest, entry, at))
  }

  // An entry has only one encoding, so these are the bytes that are on the disk.
  bytes = encoding.encode(entry)
  prefix = concat([@digest, u64(at.file).be_bytes(), u64(at.offset).be_bytes()])
  prove prefix + bytes == hashed(@digest, entry, at)

  var hash = sha256.Sha256.new()
  hash.add(prefix)
  proof hash.digest_after_matches_spec(prefix, bytes)
  Seal {
    count: try @count.checked_add(1),
    end: Position { file: at.file, offset: at.offset + bytes.size },
    digest: hash.digest_with(bytes),
  }
}

const version = "seal1"

pub Seal is Shown {
  fn text(self) -> Text {
    "{version} {@count} {@end.file} {@end.offset} {codec.hex(@digest)}"
  }
}

// The text isn't exactly that of any seal.
pub data NotASeal {}

NotASeal is Shown {
  fn text(self) -> LogLine { "a seal has to read `seal1 COUNT FILE OFFSET DIGEST`" }
}

// Returns the seal that has exactly this text.
pub fn Seal.parse(text: Str) -> Seal fails NotASeal {
  claim every seal: Seal { (succeeds and result == seal) == (text == seal.text()) }

  seal = read_fields(text) else fail NotASeal {}

  // This refuses other ways to spell the same fields, such as capitals and leading zeros.
  if seal.text() != text { fail NotASeal {} }
  seal
}

fn read_fields(text: Str) -> Seal? {
  claim every seal: Seal {
    if text == seal.text() { result == seal }
  } by {
    text_has_fields(seal)
  }

  [_, count, file, offset, digest] = text.split(' ').list() else return none
  Seal {
    count: try EntryCount.of(try count.to_int()),
    end: Position {
      file: try FileNumber.of(try file.to_int()),
      offset: try Size.of(try offset.to_int()),
    },
    digest: try read_digest(digest),
  }
}

fn read_digest(hex: Str) -> [u8; 32]? {
  bytes = try codec.from_hex(hex)
  if bytes.size != 32 { return none }

  var digest = [u8(0); 32]
  for i in 0..32 { digest[i] = bytes[i] }
  digest
}
