// Compares two drafts, from their words to the edits.
import ./alignment { changed_gaps }
import ./boundaries { boundaries }
import ./draft { Draft, word_ids }
import ./edits { Marking, Piece, text_without }
import ./myers
import ./slide { Prose, slide }

// How many words a method deletes and inserts.
pub data Counts { deleted: Size, inserted: Size }

pub data Comparison { pieces: List<Piece>, counts: Counts }

spec fn kept_by_search(before: Draft, after: Draft) -> Int {
  (before_ids, after_ids) = word_ids(before, after)
  myers.align(before_ids, after_ids).before.size
}

pub fn compare(before: Draft, after: Draft, marking: Marking) -> Comparison {
  claim if marking == :all_changes { text_without(result.pieces, :inserted) == before.text }
  claim text_without(result.pieces, :deleted) == after.text

  // Sliding leaves the counts as the search found them.
  claim result.counts.deleted == before.words.size - kept_by_search(before, after)
  claim result.counts.inserted == after.words.size - kept_by_search(before, after)

  (before_ids, after_ids) = word_ids(before, after)
  var alignment = myers.align(before_ids, after_ids)

  insertions = changed_gaps(alignment.after, after_ids.size)
  slide(
    Prose { words: before_ids, boundaries: boundaries(before) },
    edit alignment.before,
    insertions,
  )
  deletions = changed_gaps(alignment.before, before_ids.size)
  slide(Prose { words: after_ids, boundaries: boundaries(after) }, edit alignment.after, deletions)

  kept = alignment.before.size
  Comparison {
    pieces: edits.pieces(before, after, alignment, marking),
    counts: Counts { deleted: before.words.size - kept, inserted: after.words.size - kept },
  }
}
