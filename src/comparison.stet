// Compares two drafts, from their words to the edits.
import ./alignment { Alignment }
import ./boundaries { boundaries }
import ./draft { Draft, word_ids }
import ./edits { Marking, Piece, lines_up, text_without, words_in }
import ./myers
import ./placing { place_edits }
import ./prose { Prose }
import ./words { words_of }

// How many words a method deletes and inserts.
pub data Counts { deleted: Size, inserted: Size }

pub data Comparison { pieces: List<Piece>, counts: Counts }

spec fn kept_by_search(before: Draft, after: Draft) -> Int {
  (before_ids, after_ids) = word_ids(before, after)
  myers.align(before_ids, after_ids).before.size
}

pub fn compare(before: Draft, after: Draft, marking: Marking) -> Comparison {
  claim if marking == :all_changes { text_without(result.pieces, :inserted) == before.text }
  claim text_without(result.pieces, :deleted) == after.text
  claim words_of(text_without(result.pieces, :inserted)) == words_of(before.text)

  // The counts are those of the words that are marked, and no mark cuts a word in two.
  claim words_in(result.pieces, :deleted) == result.counts.deleted
  claim words_in(result.pieces, :inserted) == result.counts.inserted
  claim words_in(result.pieces, :kept) == before.words.size - result.counts.deleted

  // Placing the edits leaves the counts as the search found them.
  claim result.counts.deleted == before.words.size - kept_by_search(before, after)
  claim result.counts.inserted == after.words.size - kept_by_search(before, after)

  // No other way to line up the words, such as the old comparer's, changes fewer.
  claim every other: Alignment {
    if lines_up(other, before, after) {
      result.counts.deleted <= before.words.size - other.before.size
        and result.counts.inserted <= after.words.size - other.after.size
    }
  }

  (before_ids, after_ids) = word_ids(before, after)
  var alignment = myers.align(before_ids, after_ids)

  before_boundaries = boundaries(before)
  after_boundaries = boundaries(after)
  first = Prose { words: before_ids, boundaries: before_boundaries }
  second = Prose { words: after_ids, boundaries: after_boundaries }
  place_edits(first, second, edit alignment)

  kept = alignment.before.size
  Comparison {
    pieces: edits.pieces(before, after, alignment, marking),
    counts: Counts { deleted: before.words.size - kept, inserted: after.words.size - kept },
  }
}
