// A journal of 25 entries in three files, and three of its seals.

import ../../journal { Journal, Seal }
import ./calls { commit_range, open }

pub const cap = 1000

pub const seal_a =
  known("seal1 10 1 1000 ddffc5218bd6a43cc0ef7901cf079c63187f8bf095dc707ca9f9f2100bdf9801")

pub const seal_b =
  known("seal1 15 2 500 b4bb16430a0ded3781e20108b2043f9f96518598bcf0702bc99bcaad345e1909")

pub const seal_c =
  known("seal1 25 3 500 3c5f571ef447a3bcb4ef81169061bffb8f1aca0917b4e7c2931025a28204712d")

fn known(text: Str) -> Seal {
  Seal.parse(text) catch _ { panic("this should be a seal's text") }
}

// Commits the 25 entries, and returns their writer.
pub fn fill() -> Journal {
  var audit = open(cap)
  commit_range(edit audit, 1, 25)
  audit
}
