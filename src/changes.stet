// Groups the marks into changes, which an editor decides on one by one.
import ./edits { Piece }
import ./words { word_count }

// Marks with fewer unmarked words than this between them belong to one change.
const words_between_changes = 3

// The pieces of one change, from its first mark at `first`, to its last just before `next`.
pub data Group { first: Size, next: Size }

fn groups_of(pieces: [Piece]) -> List<Group> {
  var groups = List<Group>()
  var unmarked_words = words_between_changes  // Since the last mark. The first one starts a change.
  for at, piece in pieces {
    if piece.change == :kept {
      unmarked_words += word_count(piece.text)
      continue
    }

    if unmarked_words >= words_between_changes {
      groups.push(Group { first: at, next: at + 1 })
    } else {
      groups[groups.size - 1].next = at + 1
    }

    unmarked_words = 0
  }

  groups
}
