// Compares two drafts, from their words to the edits.
import ./alignment { Alignment, changed_gaps, is_selection }
import ./boundaries { boundaries }
import ./draft { Draft, word_ids }
import ./edits { Marking, Piece, lines_up, text_without, words_in }
import ./myers
import ./slide { Prose, keeps_same_words, reunite, reunite_torn, slide, unchanged_sentences }
import ./words { words_of }

// How many words a method deletes and inserts.
pub data Counts { deleted: Size, inserted: Size }

pub data Comparison { pieces: List<Piece>, counts: Counts }

spec fn kept_by_search(before: Draft, after: Draft) -> Int {
  (before_ids, after_ids) = word_ids(before, after)
  myers.align(before_ids, after_ids).before.size
}

pub fn compare(before: Draft, after: Draft, marking: Marking) -> Comparison {
  claim if marking == :all_changes { text_without(result.pieces, :inserted) == before.text }
  claim text_without(result.pieces, :deleted) == after.text
  claim words_of(text_without(result.pieces, :inserted)) == words_of(before.text)

  // The counts are those of the words that are marked, and no mark cuts a word in two.
  claim words_in(result.pieces, :deleted) == result.counts.deleted
  claim words_in(result.pieces, :inserted) == result.counts.inserted
  claim words_in(result.pieces, :kept) == before.words.size - result.counts.deleted

  // Sliding leaves the counts as the search found them.
  claim result.counts.deleted == before.words.size - kept_by_search(before, after)
  claim result.counts.inserted == after.words.size - kept_by_search(before, after)

  // No other way to line up the words, such as the old comparer's, changes fewer.
  claim every other: Alignment {
    if lines_up(other, before, after) {
      result.counts.deleted <= before.words.size - other.before.size
        and result.counts.inserted <= after.words.size - other.after.size
    }
  }

  (before_ids, after_ids) = word_ids(before, after)
  var alignment = myers.align(before_ids, after_ids)

  before_boundaries = boundaries(before)
  after_boundaries = boundaries(after)
  first = Prose { words: before_ids, boundaries: before_boundaries }
  second = Prose { words: after_ids, boundaries: after_boundaries }
  place_edits(first, edit alignment.before, second, alignment.after)
  place_edits(second, edit alignment.after, first, alignment.before)

  // Placing either draft's edits can tear a sentence, or make room for one that was torn.
  reunite_torn(first, edit alignment.before, unchanged_sentences(second, alignment.after))
  reunite_torn(second, edit alignment.after, unchanged_sentences(first, alignment.before))

  kept = alignment.before.size
  Comparison {
    pieces: edits.pieces(before, after, alignment, marking),
    counts: Counts { deleted: before.words.size - kept, inserted: after.words.size - kept },
  }
}

// Moves one draft's changed words to where they read best beside the other's.
fn place_edits(prose: Prose, edit kept: [Size], other: Prose, other_kept: [Size]) {
  proved require is_selection(kept, prose.words.size)
  claim keeps_same_words(prose.words, old kept, kept)

  reunite(prose, edit kept, unchanged_sentences(other, other_kept))
  slide(prose, edit kept, changed_gaps(other_kept, other.words.size))
}
