// Compares two drafts, from their words to the edits.
import ./draft { Draft, word_ids }
import ./edits { Piece }
import ./myers

// How many words a method deletes and inserts.
pub data Counts { deleted: Size, inserted: Size }

pub data Comparison { pieces: List<Piece>, counts: Counts }

pub fn compare(before: Draft, after: Draft) -> Comparison {
  (before_ids, after_ids) = word_ids(before, after)
  alignment = myers.align(before_ids, after_ids)
  kept = alignment.before.size
  Comparison {
    pieces: edits.pieces(before, after, alignment),
    counts: Counts { deleted: before.words.size - kept, inserted: after.words.size - kept },
  }
}
