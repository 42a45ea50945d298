import system { FakeDisk, FakeLog, FakeStdout }

with Fs, Disk, FileInfo, FileControl = FakeDisk.new()

test "the journal's folder is made, and survives a power cut" {
  _ = with Console = FakeStdout.new(), Log = FakeLog.new() { main() }
  Disk.restart(each(0..4))
  var actors = List<Text>()
  journal.replay(grants.readable("audit"), (entry, _) => actors.push(entry.actor))
  expect actors == ["ann", "di", "ed"]
}

test "only the payments that were made are in the journal" {
  var stdout = FakeStdout.new()
  code = with Console = edit stdout, Log = FakeLog.new() { main() }
  expect code == 0
  expect stdout.out.utf8_lossy().lines() == [
    "bo can't pay 500, so the entry was abandoned",
    "cy was refused: the entry takes 200 bytes, but a file is capped at 128",
    "file 1, byte 0: ann paid 30 for paper",
    "file 1, byte 56: di paid 20 for stamps",
    "file 2, byte 0: ed paid 10 for tea",
  ]
}
