// Checks the new method's counts against the old table's, when the drafts are small enough for it.
import ./comparison { Counts }
import ./draft { Draft }
import ./old_comparer { OldComparer }

const max_table_bytes = 64 << 20
const bytes_per_cell = 4

pub type Verdict = agrees | disagrees(Counts) | too_long | out_of_memory

pub fn confirm(before: Draft, after: Draft, counts: Counts) -> Verdict {
  claim if result is :agrees {
    any OldComparer.compare(first, second) returned changed {
      first == before.text
        and second == after.text
        and changed.deleted.size == counts.deleted
        and changed.inserted.size == counts.inserted
    }
  }

  // Drafts that fit are always checked, and a mismatch is never passed off as something else.
  claim (result is :out_of_memory) == (OldComparer.compare failed _)
  claim if result is :disagrees(old_counts) {
    old_counts != counts
      and any OldComparer.compare(first, second) returned changed {
        first == before.text
          and second == after.text
          and changed.deleted.size == old_counts.deleted
          and changed.inserted.size == old_counts.inserted
      }
  }

  claim (result is :too_long)
    == (4 * (before.words.size + 1) * (after.words.size + 1) > 64 * 1024 * 1024)
  claim if result is :too_long { OldComparer.compare never called }

  if not fits_old_table(before.words.size, after.words.size) { return :too_long }

  changed = OldComparer.compare(before.text, after.text) catch _ { return :out_of_memory }
  old_counts = Counts { deleted: changed.deleted.size, inserted: changed.inserted.size }
  if old_counts == counts { :agrees } else { :disagrees(old_counts) }
}

fn fits_old_table(before_words: Size, after_words: Size) -> Bool {
  before_words + 1 <= max_table_bytes / bytes_per_cell / (after_words + 1)
}
