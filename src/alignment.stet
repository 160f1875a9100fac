// Which words a comparison keeps. The word at `before[k]` in the first draft is kept as the one at
// `after[k]` in the second. The first draft's other words are deleted, and the second's inserted.
pub data Alignment { before: List<Size> = [], after: List<Size> = [] }

// The kept words are the same in both drafts, and in the same order.
pub spec fn Alignment.is_valid<T: Equal>(self, before: [T], after: [T]) -> Bool {
  @before.size == @after.size
    and is_selection(@before, before.size)
    and is_selection(@after, after.size)
    and every k in 0..@before.size { before[@before[k]] == after[@after[k]] }
}

// Makes it the alignment of the second draft with the first.
pub fn Alignment.swap_drafts(edit self) { swap(edit @before, edit @after) }

// The positions rise, and are all below `limit`.
pub spec fn is_selection(kept: [Size], limit: Int) -> Bool {
  (every k in 0..kept.size { kept[k] < limit }) and every k in 0..kept.size {
    every j in 0..k { kept[j] < kept[k] }
  }
}

// Some consecutive words of one draft, from the position `first` up to `next`. It may be empty.
pub data Stretch { first: Size, next: Size }

pub fn Stretch.size(self) -> Int { @next - @first }

// Some consecutive kept words, from the index `first` up to `next` in an alignment's lists. They're
// the same words in both drafts, though changed ones may stand between them.
pub data KeptRange { first: Size, next: Size }

pub fn KeptRange.size(self) -> Int { @next - @first }

// A run is all the changed words in one gap. Gap k comes just before the kept word k, and there's
// one more after the last kept word.
pub fn run_in_gap(kept: [Size], gap: Size, word_count: Size) -> Stretch {
  Stretch {
    first: if gap == 0 { 0 } else { kept[gap - 1] + 1 },
    next: if gap == kept.size { word_count } else { kept[gap] },
  }
}

// Says for each gap whether it has a changed word.
pub fn changed_gaps(kept: [Size], word_count: Size) -> List<Bool> {
  List.filled_by(kept.size + 1, gap => run_in_gap(kept, gap, word_count).size() > 0)
}
