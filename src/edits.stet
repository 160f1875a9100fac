// Turns an alignment of words into edits of bytes, which cover the spacing too.
import ./alignment { Alignment, run_in_gap }
import ./draft { Draft }
import ./ends { common_head, common_tail }

pub type Change = kept | deleted | inserted
pub data Piece { change: Change, text: [u8] }

// Cuts the drafts into the text that's kept, deleted and inserted, in reading order.
pub fn pieces(before: Draft, after: Draft, alignment: Alignment) -> List<Piece> {
  var pieces = List<Piece>()
  var done: Size = 0  // The pieces so far cover this many bytes of the first draft.
  for gap in 0..alignment.before.size + 1 {
    old_gap = gap_text(before, alignment.before, gap)
    new_gap = gap_text(after, alignment.after, gap)
    if old_gap.text == new_gap.text { continue }

    (head, tail) = shared_spacing(old_gap, new_gap)
    add(edit pieces, :kept, before.text[done..old_gap.start + head])
    add(edit pieces, :deleted, old_gap.text[head..old_gap.text.size - tail])
    add(edit pieces, :inserted, new_gap.text[head..new_gap.text.size - tail])
    done = old_gap.start + old_gap.text.size - tail
  }

  add(edit pieces, :kept, before.text[done..])
  pieces
}

fn add(edit pieces: List<Piece>, change: Change, text: [u8]) {
  from text

  if not text.is_empty() { pieces.push(Piece { change, text }) }
}

// All the bytes between two kept words, which begin at the offset `start`. If there's no changed
// word among them, the first spacing and the last are the same one.
data GapText { start: Size, text: [u8], first_spacing: [u8], last_spacing: [u8] }

fn gap_text(draft: Draft, kept: [Size], gap: Size) -> GapText {
  run = run_in_gap(kept, gap, draft.words.size)
  start = draft.spacing_start(run.first)
  GapText {
    start,
    text: draft.text[start..draft.spacing_end(run.next)],
    first_spacing: draft.spacing(run.first),
    last_spacing: draft.spacing(run.next),
  }
}

// How many bytes at the start and at the end of two gaps can stay unmarked. Only spacing is shared,
// so that a changed word is always marked whole.
fn shared_spacing(a: GapText, b: GapText) -> (Size, Size) {
  head = common_head(a.first_spacing, b.first_spacing)
  left = min(a.text.size, b.text.size) - head
  (head, min(common_tail(a.last_spacing, b.last_spacing), left))
}

// Shows the second draft's spacing with no marks, so that only words stand out. The first draft's
// spacing can't be rebuilt from the result.
pub fn without_spacing_changes(pieces: [Piece]) -> List<Piece> {
  pieces.filter_map(piece => {
    if not piece.text.all(byte => byte is '\t'..='\r' | ' ') { return piece }
    if piece.change == :deleted { none } else { Piece { change: :kept, text: piece.text } }
  })
}
