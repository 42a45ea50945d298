import system { FakeDisk }

with Fs, Disk, FileInfo, FileControl = FakeDisk.new()

test "the journal's folder refuses a write past the cap, whatever limit it came with" {
  folder = each(grants.fake_folder(), grants.fake_folder().with_max_file_size(101))
  audit = Journal.open(folder, 100)
  audit.folder.with_open("00000001.journal", file => {
    expect file.write_at(99, "a") succeeds
    expect file.write_at(99, "ab") fails io.Error { reason: :too_large, .. }
  })
}

test "each failure's message says what went wrong, and where" {
  expect "{TooLarge { size: 101, cap: 100 }}"
    == "the entry takes 101 bytes, but a file is capped at 100"
  expect "{Damaged { at: Position { file: 2, offset: 40 } }}"
    == `"00000002.journal" is damaged at byte 40`
  expect "{MissingFile { file: 3 }}" == `"00000003.journal" is missing from the journal`
  expect "{FileOverCap { file: 1, size: 100, cap: 99 }}"
    == `"00000001.journal" has 100 bytes, which is over the cap of 99`
  expect "{CapOverFolderLimit { cap: 100 }}"
    == "the folder doesn't allow files as large as the cap of 100 bytes"
  expect "{InDoubt { cause: io.Error { path: "00000001.journal", reason: :full } }}".starts_with(
    "the entry may or may not be in the journal: "
  )

  blank = Seal.blank(2)
  expect "{BrokenSeal { seal: blank }}" == "the seal \"{blank}\" is broken"
  expect "{SealOutOfOrder { seal: blank }}"
    == "the seal \"{blank}\" ends before the one ahead of it"
}
