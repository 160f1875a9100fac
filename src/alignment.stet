// Which words a comparison keeps. The word at `before[k]` in the first draft is kept as the one at
// `after[k]` in the second. The first draft's other words are deleted, and the second's inserted.
pub data Alignment { before: List<Size> = [], after: List<Size> = [] }

// The changed words between two kept ones, from the position `first` up to `next`. It may be empty.
pub data Run { first: Size, next: Size }

pub fn Run.size(self) -> Int { @next - @first }

// Gap k comes just before the kept word k, and there's one more after the last kept word.
pub fn run_in_gap(kept: [Size], gap: Size, word_count: Size) -> Run {
  Run {
    first: if gap == 0 { 0 } else { kept[gap - 1] + 1 },
    next: if gap == kept.size { word_count } else { kept[gap] },
  }
}

// Says for each gap whether it has a changed word.
pub fn changed_gaps(kept: [Size], word_count: Size) -> List<Bool> {
  List.filled_by(kept.size + 1, gap => run_in_gap(kept, gap, word_count).size() > 0)
}
