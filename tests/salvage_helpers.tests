import grants
import ../journal { FileNumber, Position, Salvaged, Span }

pub fn salvaged(from_file: FileNumber = 1) -> List<Salvaged> {
  var found = List<Salvaged>()
  journal.salvage(grants.fake_folder().readable, from_file, item => found.push(item))
  found
}

pub fn gap(file: FileNumber, offset: Size, size: Size) -> List<Salvaged> {
  [:gap(Span { file, offset, size })]
}
