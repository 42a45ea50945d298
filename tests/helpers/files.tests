// Looks at the journal's files and changes them, without the package.

import grants

pub const file_1 = "00000001.journal"
pub const file_2 = "00000002.journal"
pub const file_3 = "00000003.journal"

// Returns the size of each journal file, oldest first.
pub fn file_sizes() -> List<Int> {
  files = grants.fake_folder().readable.list(".")
  files.filter(file => file.name.ends_with(".journal")).map(file => file.stat.size)
}

pub fn cut(name: Str, size: Size) {
  grants.fake_folder().save(name, grants.fake_folder().readable.read(name)[..size])
}

pub fn zero_from(name: Str, offset: Size) {
  bytes = grants.fake_folder().readable.read(name)
  grants.fake_folder().save(name, bytes[..offset] + List.filled(bytes.size - offset, u8(0)))
}
