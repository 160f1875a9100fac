// What the tests of placing and of paragraph breaks read from a comparison.
import ./comparison { compare }
import ./draft { Draft }
import ./edits { Marking, Piece, PieceKind }
import ./markup { marked_up }
import ./samples { word_list }

pub fn marked(before: Str, after: Str, marking: Marking = :all_changes) -> Text {
  marked_up(compare(Draft.split(before), Draft.split(after), marking).pieces).utf8_lossy()
}

// The positions of one draft's unmarked words. `own` is how its other words are marked.
pub fn kept_positions(pieces: [Piece], own: PieceKind) -> List<Size> {
  var kept = List<Size>(), position: Size = 0
  for piece in pieces.filter(piece => piece.kind == :kept or piece.kind == own) {
    for _ in word_list(piece.text) {
      if piece.kind == :kept { kept.push(position) }
      position += 1
    }
  }

  kept
}
