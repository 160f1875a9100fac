// Turns an alignment of words into edits of bytes, which cover the spacing too.
import ./alignment { Alignment, is_selection, run_in_gap }
import ./draft { Draft }
import ./ends { common_head, common_tail }
import ./words { is_blank }

pub type Change = kept | deleted | inserted
pub data Piece { change: Change, text: [u8] }

// With `words_only`, white space that has changed by itself is shown as the second draft has it,
// with no marks. The first draft's words can still be read back, but not its spacing.
pub type Marking = all_changes | words_only

// Leaving out the insertions gives the text that the edits apply to. Leaving out the deletions
// gives the result of applying them.
pub spec fn text_without(pieces: [Piece], skipped: Change) -> [u8] {
  pieces.flat_map(piece => if piece.change == skipped { [] } else { piece.text })
}

// The kept words have the same bytes in both drafts, and are in the same order.
pub spec fn lines_up(alignment: Alignment, before: Draft, after: Draft) -> Bool {
  alignment.before.size == alignment.after.size
    and is_selection(alignment.before, before.words.size)
    and is_selection(alignment.after, after.words.size)
    and every k in 0..alignment.before.size {
      before.word(alignment.before[k]) == after.word(alignment.after[k])
    }
}

// Cuts the drafts into the text that's kept, deleted and inserted, in reading order.
pub fn pieces(before: Draft, after: Draft, alignment: Alignment, marking: Marking) -> List<Piece> {
  proved require lines_up(alignment, before, after)
  claim if marking == :all_changes { text_without(result, :inserted) == before.text }
  claim text_without(result, :deleted) == after.text

  var pieces = List<Piece>()
  var done: Size = 0  // The pieces so far cover this many bytes of the second draft.
  for gap in 0..alignment.before.size + 1 {
    invariant done <= covered(after, alignment.after, gap)
    invariant text_without(pieces, :deleted) == after.text[..done]
    invariant if marking == :all_changes {
      text_without(pieces, :inserted) + after.text[done..covered(after, alignment.after, gap)]
        == before.text[..covered(before, alignment.before, gap)]
    }

    old_gap = gap_text(before, alignment.before, gap)
    new_gap = gap_text(after, alignment.after, gap)
    if old_gap.text == new_gap.text { continue }

    exact = exact_edit(old_gap, new_gap)
    shown = if marking == :words_only { without_spacing_changes(exact, new_gap) } else { exact }
    add(edit pieces, :kept, after.text[done..new_gap.start + shown.head])
    add(edit pieces, :deleted, shown.deleted)
    add(edit pieces, :inserted, new_gap.text[shown.head..new_gap.text.size - shown.tail])
    done = new_gap.start + new_gap.text.size - shown.tail
  }

  add(edit pieces, :kept, after.text[done..])
  pieces
}

// Where a gap starts in the text. Past the last gap, it's the end of the text.
spec fn covered(draft: Draft, kept: [Size], gap: Int) -> Int {
  if gap == 0 {
    0
  } else if gap > kept.size {
    draft.text.size
  } else {
    draft.words[kept[gap - 1]].end
  }
}

fn add(edit pieces: List<Piece>, change: Change, text: [u8]) {
  from text

  claim every skipped: Change {
    text_without(pieces, skipped)
      == text_without(old pieces, skipped) + if change == skipped { [] } else { text }
  }

  if not text.is_empty() { pieces.push(Piece { change, text }) }
}

// All the bytes between two kept words, which begin at the offset `start`. If there's no changed
// word among them, the first spacing and the last are the same one.
data GapText { start: Size, text: [u8], first_spacing: [u8], last_spacing: [u8] }

fn gap_text(draft: Draft, kept: [Size], gap: Size) -> GapText {
  run = run_in_gap(kept, gap, draft.words.size)
  start = draft.spacing_start(run.first)
  GapText {
    start,
    text: draft.text[start..draft.spacing_end(run.next)],
    first_spacing: draft.spacing(run.first),
    last_spacing: draft.spacing(run.next),
  }
}

// How a gap is marked. The first `head` and the last `tail` bytes of the second draft's gap are
// left unmarked, and those between them are inserted in place of `deleted`.
data GapEdit { head: Size, deleted: [u8], tail: Size }

// Only spacing is shared, so that a changed word is always marked whole.
fn exact_edit(old_gap: GapText, new_gap: GapText) -> GapEdit {
  head = common_head(old_gap.first_spacing, new_gap.first_spacing)
  left = min(old_gap.text.size, new_gap.text.size) - head
  tail = min(common_tail(old_gap.last_spacing, new_gap.last_spacing), left)
  GapEdit { head, deleted: old_gap.text[head..old_gap.text.size - tail], tail }
}

fn without_spacing_changes(exact: GapEdit, new_gap: GapText) -> GapEdit {
  var shown = exact
  if is_blank(exact.deleted) { shown.deleted = [] }

  if is_blank(new_gap.text[exact.head..new_gap.text.size - exact.tail]) {
    shown.tail = new_gap.text.size - exact.head
  } else if shown.deleted.size < exact.deleted.size and exact.head + exact.tail == 0 {
    // The white space that was dropped is all that parted two of the first draft's words. The
    // insertion's own takes its place.
    shown.head = new_gap.first_spacing.size
  }

  shown
}
