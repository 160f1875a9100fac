// Groups the marks into changes, which an editor decides on one by one.
import ./bom { bom_bytes }
import ./edits { Change, Piece }
import ./words { word_count }

// Marks with fewer unmarked words than this between them belong to one change.
const words_between_changes = 3

// The pieces of one change, from its first mark at `first`, to its last just before `next`.
pub data Group { first: Size, next: Size }

// `bom` is how the leading byte-order mark is shown, if it is, and `pieces` is all that follows it.
pub type Changes {
  pub readonly bom: Change?,
  pub readonly pieces: [Piece],
  pub readonly groups: List<Group>,
}

pub fn Changes.of(bom: Change?, pieces: [Piece]) -> Changes {
  Changes { bom, pieces, groups: groups_of(pieces) }
}

// A marked byte-order mark is change 1, by itself.
pub fn Changes.marked_bom(self) -> Change? {
  if @bom == :kept { none } else { @bom }
}

pub fn Changes.count(self) -> Size { Int(@marked_bom() is not none) + @groups.size }

// The number of the change at this position in `groups`.
pub fn Changes.number(self, at: Size) -> Int { Int(@marked_bom() is not none) + at + 1 }

// The text between the group at this position and the one before. One past the last group, it's
// the text that ends the draft.
pub fn Changes.unmarked_text(self, at: Size) -> List<u8> {
  first = if at == 0 { 0 } else { @groups[at - 1].next }
  next = if at == @groups.size { @pieces.size } else { @groups[at].first }
  @pieces[first..next].flat_map(piece => piece.text)
}

// The draft that results, where `accepted` has a decision for each change, in order.
pub fn Changes.applied(self, accepted: [Bool]) -> List<u8> {
  require accepted.size == @count()

  var out = List<u8>(), done: Size = 0
  if @bom is some(change) and (change == :kept or change != dropped(accepted[0])) {
    out.extend(bom_bytes)
  }

  for at, group in @groups {
    add_without(edit out, @pieces[done..group.next], dropped(accepted[@number(at) - 1]))
    done = group.next
  }

  for piece in @pieces[done..] { out.extend(piece.text) }
  out
}

// Which of a change's marks are left out.
fn dropped(is_accepted: Bool) -> Change {
  if is_accepted { :deleted } else { :inserted }
}

fn add_without(edit out: List<u8>, pieces: [Piece], skipped: Change) {
  for piece in pieces {
    if piece.change != skipped { out.extend(piece.text) }
  }
}

fn groups_of(pieces: [Piece]) -> List<Group> {
  var groups = List<Group>()
  var unmarked_words = words_between_changes  // Since the last mark. The first one starts a change.
  for at, piece in pieces {
    if piece.change == :kept {
      unmarked_words += word_count(piece.text)
      continue
    }

    if unmarked_words >= words_between_changes {
      groups.push(Group { first: at, next: at + 1 })
    } else {
      groups[groups.size - 1].next = at + 1
    }

    unmarked_words = 0
  }

  groups
}
