// Turns an alignment of words into edits of bytes, which cover the spacing too.
part proofs/edits

import ./alignment { Alignment, is_selection, run_in_gap }
import ./draft { Draft, has_its_words, spacing_is_blank, word_is_whole }
import ./ends { common_head, common_tail }
import ./lines { agree_on_paragraph_break }
import ./words {
  is_all_spacing, is_blank, is_set_apart, is_spacing, padding_adds_no_words, spacing_has_no_words,
  words_join_around, words_of,
}

// A piece that isn't kept is printed as a mark.
pub type PieceKind = kept | deleted | inserted
pub data Piece { kind: PieceKind, text: [u8] }

// With `words_only`, white space that has changed by itself is shown as the second draft has it,
// with no marks. The first draft's words can still be read back, and its paragraph breaks at the
// changed ones, but not the rest of its spacing.
pub type Marking = all_changes | words_only

// Leaving out the insertions gives the text that the edits apply to. Leaving out the deletions
// gives the result of applying them.
pub spec fn text_without(pieces: [Piece], skipped: PieceKind) -> [u8] {
  pieces.flat_map(piece => if piece.kind == skipped { [] } else { piece.text })
}

// How many words are in the pieces of one kind.
pub spec fn words_in(pieces: [Piece], kind: PieceKind) -> Int {
  pieces.sum(piece => if piece.kind == kind { words_of(piece.text).size } else { 0 })
}

// The kept words have the same bytes in both drafts, and are in the same order.
pub spec fn lines_up(alignment: Alignment, before: Draft, after: Draft) -> Bool {
  alignment.before.size == alignment.after.size
    and is_selection(alignment.before, before.words.size)
    and is_selection(alignment.after, after.words.size)
    and every k in 0..alignment.before.size {
      before.word(alignment.before[k]) == after.word(alignment.after[k])
    }
}

// Cuts the drafts into the text that's kept, deleted and inserted, in reading order.
pub fn pieces(before: Draft, after: Draft, alignment: Alignment, marking: Marking) -> List<Piece> {
  proved require lines_up(alignment, before, after)
  claim if marking == :all_changes { text_without(result, :inserted) == before.text }
  claim text_without(result, :deleted) == after.text
  claim words_of(text_without(result, :inserted)) == words_of(before.text)

  // The marks hold as many words as the alignment changes. The rest are counted too, since a mark
  // that began or ended inside a word would leave one too many.
  claim words_in(result, :deleted) == before.words.size - alignment.before.size
  claim words_in(result, :inserted) == after.words.size - alignment.after.size
  claim words_in(result, :kept) == alignment.before.size

  var pieces = List<Piece>()
  var done: Size = 0  // The pieces so far cover this many bytes of the second draft.
  for gap in 0..alignment.before.size + 1 {
    invariant gap > 0 or pieces.is_empty()
    invariant text_without(pieces, :deleted) == after.text[..done]
    invariant reads_as(
      text_without(pieces, :inserted) + after.text[done..covered(after, alignment.after, gap)],
      before.text[..covered(before, alignment.before, gap)],
      marking,
    )
    invariant words_in(pieces, :deleted) == changed_before(before, alignment.before, gap)
    invariant words_in(pieces, :inserted) == changed_before(after, alignment.after, gap)
    invariant words_in(pieces, :kept)
        + words_of(after.text[done..covered(after, alignment.after, gap)]).size
      == min(gap, alignment.before.size)

    old_gap = gap_text(before, alignment.before, gap)
    new_gap = gap_text(after, alignment.after, gap)

    spec word = word_after(after, alignment.after, gap)
    spec pending = after.text[done..new_gap.start]  // It's kept, and isn't in a piece yet.
    spec read = text_without(pieces, :inserted) + pending
    spec first = before.text[..old_gap.start]
    prove word == word_after(before, alignment.before, gap)

    if old_gap.text == new_gap.text and is_blank(new_gap.text) {
      proof spacing_has_no_words(new_gap.text)
      proof words_join_around(pending, new_gap.text, word)
      proof still_reads_as(read, new_gap.text, first, old_gap.text, word, marking)
      continue
    }

    exact = exact_edit(old_gap, new_gap)
    quiet = without_spacing_changes(exact, new_gap)
    is_quiet = marking == :words_only and not alters_break(quiet, old_gap, new_gap)
    shown = if is_quiet { quiet } else { exact }
    proof unmarked_ends_have_no_words(shown, new_gap, pending, word)
    proof still_reads_as(read, shown.first_text(new_gap), first, old_gap.text, word, marking)
    prove after.text[done..new_gap.start + shown.head] == pending + new_gap.text[..shown.head]

    add(edit pieces, :kept, after.text[done..new_gap.start + shown.head])
    add(edit pieces, :deleted, shown.deleted)
    add(edit pieces, :inserted, new_gap.text[shown.head..new_gap.text.size - shown.tail])
    done = new_gap.start + new_gap.text.size - shown.tail

    spec left = after.text[done..covered(after, alignment.after, gap + 1)]
    prove left == new_gap.text[new_gap.text.size - shown.tail..] + word
    prove text_without(pieces, :inserted) + left == read + shown.first_text(new_gap) + word
  }

  add(edit pieces, :kept, after.text[done..])
  pieces
}

fn add(edit pieces: List<Piece>, kind: PieceKind, text: [u8]) {
  from text

  claim every skipped: PieceKind {
    text_without(pieces, skipped)
      == text_without(old pieces, skipped) + if kind == skipped { [] } else { text }
  }

  claim every counted: PieceKind {
    words_in(pieces, counted)
      == words_in(old pieces, counted) + if kind == counted { words_of(text).size } else { 0 }
  }

  if not text.is_empty() { pieces.push(Piece { kind, text }) }
}

// All the bytes between two kept words, which begin at the offset `start`. If there's no changed
// word among them, the first spacing and the last are the same one.
data GapText {
  start: Size,
  text: [u8],
  first_spacing: [u8],
  last_spacing: [u8],
  ends_between_words: Bool,  // The last spacing has a word on each side.
}

fn gap_text(draft: Draft, kept: [Size], gap: Size) -> GapText {
  proved require is_selection(kept, draft.words.size) and gap <= kept.size
  claim result.is_gap(draft, kept, gap)

  run = run_in_gap(kept, gap, draft.words.size)
  proof has_its_words(draft, run.first, run.next)
  proof spacing_is_blank(draft, run.first)
  prove if gap < kept.size { words_of(draft.word(run.next)).size == 1 } by {
    word_is_whole(draft, run.next)
  }

  start = draft.spacing_start(run.first)
  GapText {
    start,
    text: draft.text[start..draft.spacing_end(run.next)],
    first_spacing: draft.spacing(run.first),
    last_spacing: draft.spacing(run.next),
    ends_between_words: 0 < run.next < draft.words.size,
  }
}

// How a gap is marked. The first `head` and the last `tail` bytes of the second draft's gap are
// left unmarked, and those between them are inserted in place of `deleted`.
data GapEdit { head: Size, deleted: [u8], tail: Size }

// Only spacing is shared, so that a changed word is always marked whole.
fn exact_edit(old_gap: GapText, new_gap: GapText) -> GapEdit {
  proved require old_gap.has_its_spacing() and new_gap.has_its_spacing()
  claim result.leaves_only_spacing(new_gap) and result.first_text(new_gap) == old_gap.text
  claim words_of(result.deleted) == words_of(old_gap.text)

  head = common_head(old_gap.first_spacing, new_gap.first_spacing)
  left = min(old_gap.text.size, new_gap.text.size) - head
  tail = min(common_tail(old_gap.last_spacing, new_gap.last_spacing), left)
  proof only_spacing_is_left(old_gap.text, head, tail)
  GapEdit { head, deleted: old_gap.text[head..old_gap.text.size - tail], tail }
}

fn without_spacing_changes(exact: GapEdit, new_gap: GapText) -> GapEdit {
  proved require new_gap.has_its_spacing() and exact.leaves_only_spacing(new_gap)
  claim result.leaves_only_spacing(new_gap) and words_of(result.deleted) == words_of(exact.deleted)
  claim every follows_word: Bool {
    every precedes_word: Bool {
      if is_set_apart(exact.first_text(new_gap), follows_word, precedes_word)
          and new_gap.is_between(follows_word, precedes_word) {
        is_set_apart(result.first_text(new_gap), follows_word, precedes_word)
      }
    }
  }

  var shown = exact
  if is_blank(exact.deleted) { shown.deleted = [] }

  if is_blank(new_gap.text[exact.head..new_gap.text.size - exact.tail]) {
    shown.tail = new_gap.text.size - exact.head
  } else if shown.deleted.size < exact.deleted.size and exact.head + exact.tail == 0 {
    // The white space that was dropped is all that parted two of the first draft's words. The
    // insertion's own takes its place.
    shown.head = new_gap.first_spacing.size
  }

  shown
}

// Whether rejecting the gap's changed words would lose or invent a paragraph break. Only its last
// spacing can differ from the first draft's, since the rest is shared or is in the deletion.
fn alters_break(shown: GapEdit, old_gap: GapText, new_gap: GapText) -> Bool {
  if not old_gap.ends_between_words or (is_blank(old_gap.text) and is_blank(new_gap.text)) {
    return false
  }

  tail = new_gap.text[new_gap.text.size - shown.tail..]
  rejected = concat([new_gap.text[..shown.head], shown.deleted, tail])
  end = if rejected.find_last_where(byte => not is_spacing(byte)) is some(at) { at + 1 } else { 0 }
  not agree_on_paragraph_break(rejected[end..], old_gap.last_spacing)
}
