import grants
import ../internal/encoding { encode }
import ../journal { Entry, FileNumber, Salvaged, Span }

pub fn salvaged(from_file: FileNumber = 1) -> List<Salvaged> {
  var found = List<Salvaged>()
  journal.salvage(grants.fake_folder().readable, from_file, item => found.push(item))
  found
}

pub fn gap(file: FileNumber, offset: Size, size: Size) -> List<Salvaged> {
  [:gap(Span { file, offset, size })]
}

// A text of 43 bytes, which are those of an entry.
pub const quotation: Text = find_quotation()

fn find_quotation() -> Text {
  encodings = List.filled_by(4096, n => {
    encode(Entry { actor: "eve", change: n.zero_pad(4), time: Moment.epoch() + 1us * (n % 128) })
  })

  encodings.filter_map(bytes => bytes.utf8())[0]
}
