// Turns an alignment of words into edits of bytes, which cover the spacing too.
import ./alignment { Alignment, is_selection, run_in_gap }
import ./draft { Draft }
import ./ends { common_head, common_tail }
import ./words { is_blank }

pub type Change = kept | deleted | inserted
pub data Piece { change: Change, text: [u8] }

// Leaving out the insertions gives the text that the edits apply to. Leaving out the deletions
// gives the result of applying them.
pub spec fn text_without(pieces: [Piece], skipped: Change) -> [u8] {
  pieces.flat_map(piece => if piece.change == skipped { [] } else { piece.text })
}

// The kept words have the same bytes in both drafts, and are in the same order.
spec fn lines_up(alignment: Alignment, before: Draft, after: Draft) -> Bool {
  alignment.before.size == alignment.after.size
    and is_selection(alignment.before, before.words.size)
    and is_selection(alignment.after, after.words.size)
    and every k in 0..alignment.before.size {
      before.word(alignment.before[k]) == after.word(alignment.after[k])
    }
}

// Cuts the drafts into the text that's kept, deleted and inserted, in reading order.
pub fn pieces(before: Draft, after: Draft, alignment: Alignment) -> List<Piece> {
  proved require lines_up(alignment, before, after)
  claim text_without(result, :inserted) == before.text
  claim text_without(result, :deleted) == after.text

  var pieces = List<Piece>()
  var done: Size = 0  // The pieces so far cover this many bytes of the first draft.
  for gap in 0..alignment.before.size + 1 {
    invariant done <= covered(before, alignment.before, gap)
    invariant text_without(pieces, :inserted) == before.text[..done]
    invariant text_without(pieces, :deleted)
        + before.text[done..covered(before, alignment.before, gap)]
      == after.text[..covered(after, alignment.after, gap)]

    old_gap = gap_text(before, alignment.before, gap)
    new_gap = gap_text(after, alignment.after, gap)
    if old_gap.text == new_gap.text { continue }

    (head, tail) = shared_spacing(old_gap, new_gap)
    add(edit pieces, :kept, before.text[done..old_gap.start + head])
    add(edit pieces, :deleted, old_gap.text[head..old_gap.text.size - tail])
    add(edit pieces, :inserted, new_gap.text[head..new_gap.text.size - tail])
    done = old_gap.start + old_gap.text.size - tail
  }

  add(edit pieces, :kept, before.text[done..])
  pieces
}

// Where a gap starts in the text. Past the last gap, it's the end of the text.
spec fn covered(draft: Draft, kept: [Size], gap: Int) -> Int {
  if gap == 0 {
    0
  } else if gap > kept.size {
    draft.text.size
  } else {
    draft.words[kept[gap - 1]].end
  }
}

fn add(edit pieces: List<Piece>, change: Change, text: [u8]) {
  from text

  claim every skipped: Change {
    text_without(pieces, skipped)
      == text_without(old pieces, skipped) + if change == skipped { [] } else { text }
  }

  if not text.is_empty() { pieces.push(Piece { change, text }) }
}

// All the bytes between two kept words, which begin at the offset `start`. If there's no changed
// word among them, the first spacing and the last are the same one.
data GapText { start: Size, text: [u8], first_spacing: [u8], last_spacing: [u8] }

fn gap_text(draft: Draft, kept: [Size], gap: Size) -> GapText {
  run = run_in_gap(kept, gap, draft.words.size)
  start = draft.spacing_start(run.first)
  GapText {
    start,
    text: draft.text[start..draft.spacing_end(run.next)],
    first_spacing: draft.spacing(run.first),
    last_spacing: draft.spacing(run.next),
  }
}

// How many bytes at the start and at the end of two gaps can stay unmarked. Only spacing is shared,
// so that a changed word is always marked whole.
fn shared_spacing(a: GapText, b: GapText) -> (Size, Size) {
  head = common_head(a.first_spacing, b.first_spacing)
  left = min(a.text.size, b.text.size) - head
  (head, min(common_tail(a.last_spacing, b.last_spacing), left))
}

// Shows the second draft's spacing with no marks, so that only words stand out. The first draft's
// spacing can't be rebuilt from the result.
pub fn without_spacing_changes(pieces: [Piece]) -> List<Piece> {
  claim text_without(result, :deleted) == text_without(pieces, :deleted)

  pieces.filter_map(piece => {
    if not is_blank(piece.text) { return piece }
    if piece.change == :deleted { none } else { Piece { change: :kept, text: piece.text } }
  })
}
