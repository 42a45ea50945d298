// Looks at the journal's files and changes them, without the package.

import grants
import system { FakeDisk }

with Fs, Disk, FileInfo, FileControl = FakeDisk.new()

pub const file_1 = "00000001.journal"
pub const file_2 = "00000002.journal"
pub const file_3 = "00000003.journal"
pub const lock_file = "journal.lock"

// Returns the size of each journal file, oldest first.
pub fn file_sizes() -> List<Int> {
  files = grants.fake_folder().readable.list(".")
  files.filter(file => file.name.ends_with(".journal")).map(file => file.stat.size)
}

// Returns how many bytes the folder holds. That leaves out the lock file's note, but not its mark.
pub fn stored_bytes() -> Int {
  note_size = if Fs.files.get(lock_file)?.size == 8 { 8 } else { 0 }
  Fs.files.values().sum(bytes => bytes.size) - note_size
}

// Leaves the one byte in the lock file that tells the next writer to repair, as a crash does.
pub fn leave_mark() { Fs.write_file(lock_file, [0]) }

pub fn add_bytes(name: Str, bytes: [u8]) { Fs.write_file(name, Fs.files[name] + bytes) }

// Leaves at most `size` bytes of the file, or of the one that it's a link to.
pub fn cut(name: Str, size: Size) {
  grants.fake_folder().with_open(name, file => file.resize(min(size, file.size())))
}

// Returns `bytes` with zeros from `from` to `to`, or to their end if that comes first.
pub fn zeroed(take bytes: List<u8>, from: Size, to: Int = Int.max_value()) -> List<u8> {
  for edit byte in bytes[from..min(to, bytes.size)] { byte = 0 }
  bytes
}

pub fn zero_from(name: Str, offset: Size) { Fs.write_file(name, zeroed(Fs.files[name], offset)) }
