fn at(file: FileNumber, offset: Size) -> Position { Position { file, offset } }

test "an entry may end exactly at the cap, and one more byte starts a new file" {
  expect place(at(1, 60), 40, 100) == at(1, 60)
  expect place(at(1, 60), 41, 100) == at(2, 0)
  expect place(at(1, 0), 100, 100) == at(1, 0)
  expect place(at(7, 100), 100, 100) == at(8, 0)
}

test "an entry that's larger than the cap is refused with its size" {
  expect place(at(1, each(0, 60)), 101, 100) fails TooLarge { size: 101, cap: 100 }
}

test "file numbers don't wrap around" {
  expect place(at(Int.max_value(), 60), 40, 100) succeeds
  expect place(at(Int.max_value(), 60), 41, 100) fails OutOfFileNumbers {}
}

test file_name {
  1           => "00000001.journal"
  100_000_000 => "100000000.journal"
}

test "a file's name gives back its number" (file: FileNumber) {
  expect file_number(file_name(file)) == file
}

test "a name that only resembles a journal file's isn't taken for one" {
  name = each(
    "",
    ".journal",
    "1.journal",
    "000000001.journal",
    "+0000001.journal",
    "00000000.journal",
    "-0000001.journal",
    "00000001.journal.gz",
    "99999999999999999999.journal",
  )
  expect file_number(name) is none
}
