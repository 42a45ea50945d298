// Records outlive the programs that made them, so this can never change.
expect record_name(Span { file: 1, offset: 4000, size: 6000 }) == "removed-1-4000-6000"

test "a name that only resembles a record's isn't taken for one" {
  name = each(
    "",
    "removed-",
    "removed-1-2",
    "removed-1-2-",
    "removed-1-2-3-4",
    "removed-0-2-3",
    "removed-1--2-3",
    "removed-1-2--3",
    "removed-01-2-3",
    "removed-1-+2-3",
    "removed-1-2-3.gz",
    "removed-1-2-99999999999999999999",
    "00000001.journal",
    "journal.lock",
  )
  expect recorded_span(name) is none
}
