// Entries for the tests to commit.

import ../../internal/encoding { encode }
import ../../journal { Entry }

// Returns an entry whose encoding takes `size` bytes, and which `label` tells apart from others.
pub fn sized(label: Str, size: Size) -> Entry {
  Entry {
    actor: label,
    change: "x".repeat(size - 36 - label.size),
    time: Moment.from_seconds(size),
  }
}

// This takes 100 bytes.
pub fn numbered(number: Int) -> Entry {
  Entry { actor: "ann", change: "x".repeat(61), time: Moment.epoch() + 1us * number }
}

pub fn numbered_range(first: Int, last: Int) -> List<Entry> {
  List.filled_by(last - first + 1, i => numbered(first + i))
}

// A text of 43 bytes, which are those of an entry.
pub const quotation: Text = find_quotation()

fn find_quotation() -> Text {
  encodings = List.filled_by(4096, n => {
    encode(Entry { actor: "eve", change: n.zero_pad(4), time: Moment.epoch() + 1us * (n % 128) })
  })

  encodings.filter_map(bytes => bytes.utf8())[0]
}
