// Groups the marks into changes, which an editor decides on one by one.
part proofs/changes

import ./bom { bom_bytes }
import ./edits { PieceKind, Piece, text_without, words_in }
import ./words { is_spacing, word_count, words_join, words_of }

// Marks with fewer unmarked words than this between them belong to one change.
const words_between_changes = 3

// The pieces of one change, from its first mark at `first`, to its last just before `next`.
pub data Change { first: Size, next: Size }

// `bom` is how the leading byte-order mark is shown, if it is, and `pieces` is all that follows it.
// `in_body` is the changes in those, which is every change but a marked byte-order mark.
pub type Changes {
  pub readonly bom: PieceKind?,
  pub readonly pieces: [Piece],
  pub readonly in_body: List<Change>,
}
  claim are_changes_in(@in_body, @pieces)
  claim keeps_words_apart(@pieces, :deleted) and keeps_words_apart(@pieces, :inserted)

// How many changes begin in these pieces. So a mark's number, leaving aside a byte-order mark, is
// the count for the pieces that end with it.
pub spec fn change_count(pieces: [Piece]) -> Int {
  claim result >= 0
  claim result > 0 or words_since_mark(pieces) >= 3

  last = pieces.last() else return 0
  earlier = pieces[..pieces.size - 1]
  change_count(earlier) + Int(last.kind != :kept and words_since_mark(earlier) >= 3)
}

spec fn words_since_mark(pieces: [Piece]) -> Int {
  last = pieces.last() else return 3
  if last.kind != :kept { return 0 }
  words_since_mark(pieces[..pieces.size - 1]) + words_of(last.text).size
}

// The pieces that are left: all that's unmarked, what an accepted change inserts, and what a
// rejected one deletes.
pub spec fn chosen(pieces: [Piece], accepted: [Bool]) -> [Piece] {
  last = pieces.last() else return []
  is_left = last.kind == :kept
    or (last.kind == :inserted) == (accepted.get(change_count(pieces) - 1) == true)
  chosen(pieces[..pieces.size - 1], accepted) + if is_left { [last] } else { [] }
}

pub fn Changes.of(bom: PieceKind?, pieces: [Piece]) -> Changes {
  proved require keeps_words_apart(pieces, :deleted) and keeps_words_apart(pieces, :inserted)
  claim result.bom == bom and result.pieces == pieces

  Changes { bom, pieces, in_body: changes_in(pieces) }
}

// A marked byte-order mark is change 1, by itself.
pub fn Changes.marked_bom(self) -> PieceKind? {
  if @bom == :kept { none } else { @bom }
}

pub fn Changes.count(self) -> Size { Int(@marked_bom() is not none) + @in_body.size }

// The number of the change at this position in `in_body`.
pub fn Changes.number(self, at: Size) -> Int { Int(@marked_bom() is not none) + at + 1 }

// The text between the change at this position and the one before. One past the last change, it's
// the text that ends the draft.
pub fn Changes.unmarked_text(self, at: Size) -> List<u8> {
  first = if at == 0 { 0 } else { @in_body[at - 1].next }
  next = if at == @in_body.size { @pieces.size } else { @in_body[at].first }
  @pieces[first..next].flat_map(piece => piece.text)
}

// The draft that results, where `accepted` has a decision for each change, in order.
pub fn Changes.applied(self, accepted: [Bool]) -> List<u8> {
  require accepted.size == @count()
  claim @gives(accepted, result)

  // With every decision the same, it's one of the drafts.
  claim if every is_accepted in accepted { is_accepted } { result == @file_without(:deleted) }
  claim if every is_accepted in accepted { not is_accepted } { result == @file_without(:inserted) }

  spec decisions = accepted[accepted.size - @in_body.size..]
  var out = List<u8>(), done: Size = 0
  if @bom is some(kind) and (kind == :kept or kind != dropped(accepted[0])) {
    out.extend(bom_bytes)
  }

  spec opening = out
  for at, change in @in_body {
    invariant done == previous_end(@in_body, at)
    invariant out == opening + text_of(chosen(@pieces[..done], decisions))

    proof takes_change(@pieces, @in_body, decisions, at, change.next)
    add_without(edit out, @pieces[done..change.next], dropped(accepted[@number(at) - 1]))
    done = change.next
  }

  add_without(edit out, @pieces[done..], :deleted)  // No mark is left.
  proof takes_change(@pieces, @in_body, decisions, @in_body.size, @pieces.size)
  proof words_stay_apart(@pieces, decisions)
  proof takes_all(@pieces, decisions, true)
  proof takes_all(@pieces, decisions, false)
  out
}

// `draft` is the chosen pieces and nothing else, and their words are still its words.
pub spec fn Changes.gives(self, accepted: [Bool], draft: [u8]) -> Bool {
  require accepted.size >= @in_body.size

  left = chosen(@pieces, accepted[accepted.size - @in_body.size..])
  skipped: PieceKind = if accepted.first() == true { :deleted } else { :inserted }
  draft == @bom_without(skipped) + text_of(left)
    and words_of(text_of(left)) == left.flat_map(piece => words_of(piece.text))
}

spec fn text_of(pieces: [Piece]) -> [u8] { pieces.flat_map(piece => piece.text) }

pub spec fn Changes.bom_without(self, skipped: PieceKind) -> [u8] {
  if @bom is none or @bom == skipped { [] } else { [0xef, 0xbb, 0xbf] }
}

pub spec fn Changes.file_without(self, skipped: PieceKind) -> [u8] {
  @bom_without(skipped) + text_without(@pieces, skipped)
}

// Which of a change's marks are left out.
fn dropped(is_accepted: Bool) -> PieceKind {
  if is_accepted { :deleted } else { :inserted }
}

fn add_without(edit out: List<u8>, pieces: [Piece], skipped: PieceKind) {
  claim out == old out + text_without(pieces, skipped)

  for piece in pieces {
    if piece.kind != skipped { out.extend(piece.text) }
  }
}

fn changes_in(pieces: [Piece]) -> List<Change> {
  claim are_changes_in(result, pieces)

  var changes = List<Change>()
  var unmarked_words = words_between_changes  // Since the last mark. The first one starts a change.
  for at, piece in pieces {
    invariant unmarked_words == words_since_mark(pieces[..at])

    // The changes are right for the pieces so far, though the last one may still grow.
    invariant are_changes_in(changes, pieces[..at])

    if piece.kind == :kept {
      unmarked_words += word_count(piece.text)
      continue
    }

    if unmarked_words >= words_between_changes {
      changes.push(Change { first: at, next: at + 1 })
    } else {
      changes[changes.size - 1].next = at + 1
    }

    unmarked_words = 0
  }

  changes
}
