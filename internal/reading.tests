import system { FakeDisk }
import ./walking { read_size }

with Fs, Disk, FileInfo, FileControl = FakeDisk.new()

// Returns where each entry that's visited starts, and none for the scan if it reports damage.
fn scan_file(contents: [u8], stop: Size?) -> (List<Position>, Scanned?) {
  Fs.write_file("00000001.journal", contents)
  var visited = List<Position>()
  folder = grants.fake_folder().readable
  scanned = scan(folder, layout.beginning, stop, (_, at) => visited.push(at)) catch Damaged(_) {
    return (visited, none)
  }

  (visited, scanned)
}

test "a scan that stops early finds what it would if the file were cut there" {
  entry = Entry { actor: "ann", change: "x".repeat(read_size / 2 - 39), time: Moment.epoch() }
  contents = encoding.encode(entry).repeat(3) + "damage".bytes
  stop = Size(max(each(0..=3) * read_size / 2 + each(-1, 0, 1), 0))
  expect scan_file(contents, stop) == scan_file(contents[..stop], none)
}
