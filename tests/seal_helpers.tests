// A journal of 25 entries in three files, and three of its seals.

import grants
import ../journal { Entry, Journal, Seal }
import ./helpers { open }

pub const cap = 1000

pub const file_1 = "00000001.journal"
pub const file_2 = "00000002.journal"
pub const file_3 = "00000003.journal"

pub const seal_a =
  known("seal1 10 1 1000 ddffc5218bd6a43cc0ef7901cf079c63187f8bf095dc707ca9f9f2100bdf9801")

pub const seal_b =
  known("seal1 15 2 500 b4bb16430a0ded3781e20108b2043f9f96518598bcf0702bc99bcaad345e1909")

pub const seal_c =
  known("seal1 25 3 500 3c5f571ef447a3bcb4ef81169061bffb8f1aca0917b4e7c2931025a28204712d")

fn known(text: Str) -> Seal {
  Seal.parse(text) catch _ { panic("this should be a seal's text") }
}

// This takes 100 bytes.
pub fn numbered(number: Int) -> Entry {
  Entry { actor: "ann", change: "x".repeat(61), time: Moment.epoch() + 1us * number }
}

pub fn commit_range(edit audit: Journal, first: Int, last: Int) {
  for number in first..=last { _ = audit.append(numbered(number)) }
}

// Commits the 25 entries, and returns their writer.
pub fn fill() -> Journal {
  var audit = open(cap)
  commit_range(edit audit, 1, 25)
  audit
}

pub fn check(seals: [Seal], start: Seal = Seal.blank(1)) {
  journal.check_seals(grants.fake_folder().readable, seals, start)
}

pub fn cut(name: Str, size: Size) {
  grants.fake_folder().save(name, grants.fake_folder().readable.read(name)[..size])
}

pub fn zero_from(name: Str, offset: Size) {
  bytes = grants.fake_folder().readable.read(name)
  grants.fake_folder().save(name, bytes[..offset] + List.filled(bytes.size - offset, u8(0)))
}
