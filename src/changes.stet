// Groups the marks into changes, which an editor decides on one by one.
import ./edits { Change, Piece }
import ./words { word_count }

// Marks with fewer unmarked words than this between them belong to one change.
const words_between_changes = 3

// The pieces of one change, from its first mark at `first`, to its last just before `next`.
pub data Group { first: Size, next: Size }

// `bom` is how the leading byte-order mark is shown, if it is, and `pieces` is all that follows it.
pub type Changes {
  pub readonly bom: Change?,
  pub readonly pieces: [Piece],
  pub readonly groups: List<Group>,
}

pub fn Changes.of(bom: Change?, pieces: [Piece]) -> Changes {
  Changes { bom, pieces, groups: groups_of(pieces) }
}

// A marked byte-order mark is change 1, by itself.
pub fn Changes.marked_bom(self) -> Change? {
  if @bom == :kept { none } else { @bom }
}

// The number of the change at this position in `groups`.
pub fn Changes.number(self, at: Size) -> Int { Int(@marked_bom() is not none) + at + 1 }

// The text between the group at this position and the one before. One past the last group, it's
// the text that ends the draft.
pub fn Changes.unmarked_text(self, at: Size) -> List<u8> {
  first = if at == 0 { 0 } else { @groups[at - 1].next }
  next = if at == @groups.size { @pieces.size } else { @groups[at].first }
  @pieces[first..next].flat_map(piece => piece.text)
}

fn groups_of(pieces: [Piece]) -> List<Group> {
  var groups = List<Group>()
  var unmarked_words = words_between_changes  // Since the last mark. The first one starts a change.
  for at, piece in pieces {
    if piece.change == :kept {
      unmarked_words += word_count(piece.text)
      continue
    }

    if unmarked_words >= words_between_changes {
      groups.push(Group { first: at, next: at + 1 })
    } else {
      groups[groups.size - 1].next = at + 1
    }

    unmarked_words = 0
  }

  groups
}
