// Why a change is taken whole, and why no choice of changes runs two words together.
part of changes

// Each mark is in the change that has its number, and in no other.
spec fn are_changes_in(changes: [Change], pieces: [Piece]) -> Bool {
  changes.size == change_count(pieces)
    and (every k in 0..changes.size {
      previous_end(changes, k) <= changes[k].first < changes[k].next <= pieces.size
        and change_count(pieces[..changes[k].first]) == k
        and change_count(pieces[..changes[k].first + 1]) == k + 1
        and change_count(pieces[..changes[k].next]) == k + 1
        and is_unmarked(pieces, previous_end(changes, k), changes[k].first)
    })
    and is_unmarked(pieces, previous_end(changes, changes.size), pieces.size)
}

// Where the change before this one ends.
pub spec fn previous_end(changes: [Change], k: Int) -> Int {
  if k == 0 { 0 } else { changes[k - 1].next }
}

spec fn is_unmarked(pieces: [Piece], first: Int, next: Int) -> Bool {
  every i in first..next { pieces[i].kind == :kept }
}

// In one draft's text, no piece's word runs into another's.
pub spec fn keeps_words_apart(pieces: [Piece], skipped: PieceKind) -> Bool {
  words_of(text_without(pieces, skipped)).size == words_left(pieces, skipped)
}

spec fn words_left(pieces: [Piece], skipped: PieceKind) -> Int {
  words_in(pieces, :kept) + words_in(pieces, if skipped == :deleted { :inserted } else { :deleted })
}

pub proof fn count_grows(pieces: [Piece], earlier: Int, later: Int) {
  require 0 <= earlier <= later <= pieces.size
  decreases later
  claim change_count(pieces[..earlier]) <= change_count(pieces[..later])

  if earlier < later { count_grows(pieces, earlier, later - 1) }
}

// From the end of one change to the end of the next, one decision holds.
proof fn takes_change(pieces: [Piece], changes: [Change], accepted: [Bool], k: Int, end: Int) {
  require are_changes_in(changes, pieces), accepted.size == changes.size, 0 <= k <= changes.size
  require previous_end(changes, k)
    <= end
    <= if k == changes.size { pieces.size } else { changes[k].next }
  decreases end

  spec start = previous_end(changes, k)
  spec skipped = dropped(k == changes.size or accepted[k])
  claim text_of(chosen(pieces[..end], accepted))
    == text_of(chosen(pieces[..start], accepted)) + text_without(pieces[start..end], skipped)

  if start < end {
    takes_change(pieces, changes, accepted, k, end - 1)
    if pieces[end - 1].kind != :kept {
      count_grows(pieces, changes[k].first + 1, end)
      count_grows(pieces, end, changes[k].next)
    }
  }
}

proof fn takes_all(pieces: [Piece], accepted: [Bool], decision: Bool) {
  require accepted.size >= change_count(pieces)
  claim if every is_accepted in accepted { is_accepted == decision } {
    text_of(chosen(pieces, accepted))
      == text_without(pieces, if decision { :deleted } else { :inserted })
  }

  if pieces.size > 0 { takes_all(pieces[..pieces.size - 1], accepted, decision) }
}

spec fn ends_in_word(text: [u8]) -> Bool { text.size > 0 and not is_spacing(text[text.size - 1]) }

spec fn touches(a: [u8], b: [u8]) -> Bool {
  ends_in_word(a) and b.size > 0 and not is_spacing(b[0])
}

proof fn counts_joined(a: [u8], b: [u8]) {
  claim words_of(a + b).size == words_of(a).size + words_of(b).size - Int(touches(a, b))

  if b.size > 0 { counts_joined(a, b[..b.size - 1]) }
}

// Joining pieces can only lose words, so if none is lost in all, none is lost at any join.
proof fn last_piece_is_apart(pieces: [Piece], skipped: PieceKind) {
  require skipped != :kept
  claim words_of(text_without(pieces, skipped)).size <= words_left(pieces, skipped)
  claim if keeps_words_apart(pieces, skipped) and pieces.last() is some(last) {
    earlier = pieces[..pieces.size - 1]
    keeps_words_apart(earlier, skipped)
      and (last.kind == skipped or not touches(text_without(earlier, skipped), last.text))
  }

  if pieces.last() is some(last) {
    earlier = pieces[..pieces.size - 1]
    last_piece_is_apart(earlier, skipped)
    counts_joined(text_without(earlier, skipped), last.text)
  }
}

// Changes have unmarked words between them, so every join in the result is also in one of the
// drafts: in both after those words, and before them in the one that the last decision chose.
proof fn words_stay_apart(pieces: [Piece], accepted: [Bool]) {
  require keeps_words_apart(pieces, :deleted), keeps_words_apart(pieces, :inserted)

  spec left = chosen(pieces, accepted)
  spec is_between = words_since_mark(pieces) >= 3
  spec is_accepted = accepted.get(change_count(pieces) - 1) == true
  claim words_of(text_of(left)) == left.flat_map(piece => words_of(piece.text))
  claim if is_between or is_accepted {
    ends_in_word(text_of(left)) == ends_in_word(text_without(pieces, :deleted))
  }

  claim if is_between or not is_accepted {
    ends_in_word(text_of(left)) == ends_in_word(text_without(pieces, :inserted))
  }

  if pieces.last() is some(last) {
    earlier = pieces[..pieces.size - 1]
    last_piece_is_apart(pieces, :deleted)
    last_piece_is_apart(pieces, :inserted)
    words_stay_apart(earlier, accepted)
    if left != chosen(earlier, accepted) {
      words_join(text_of(chosen(earlier, accepted)), last.text)
    }
  }
}
