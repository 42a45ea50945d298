// Opens a file to change it, and lets a claim tell which file a handle is to.

import grants
import io
import ./layout { FileNumber }

// Like `with_open`, but a failure to close the file doesn't undo the success of `work`. Whatever
// matters has been synced by then, and a failure would tell the caller that it wasn't written.
pub fn with_file<T: Owned, E>(
  folder: grants.Writable,
  name: Str,
  durable: Bool,
  work: fn(grants.File) -> T fails E | io.Error,
) -> T fails E | io.Error {
  var outcome: T? = none
  folder.with_open(name, durable, file => { outcome = work(file) }) catch io.Error(e) {
    if outcome is none { fail e }
  }

  outcome else panic("`with_open` only returns after it has called its function")
}

// A handle only tells its file's name through an error.
pub spec fn name_of(file: grants.File) -> Text { file.error(:other).path }

// Whether this is a handle to the journal file that has this number.
pub spec fn is_numbered(file: grants.File, number: Int) -> Bool {
  FileNumber.of(number) is some(n) and name_of(file) == layout.file_name(n)
}
