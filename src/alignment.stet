// Which words a comparison keeps. The word at `before[k]` in the first draft is kept as the one at
// `after[k]` in the second. The first draft's other words are deleted, and the second's inserted.
pub data Alignment { before: List<Size> = [], after: List<Size> = [] }
