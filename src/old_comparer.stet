// The old C word comparer in legacy/. old_comparer.c connects it to this port.

// A word's place in a text, as byte offsets. `end` is just past its last byte.
pub data Span { start: Size, end: Size }

// The positions of the words to delete from the first text, and of those to insert from the second.
pub data ChangedWords { deleted: List<Size>, inserted: List<Size> }

pub data OutOfMemory {}

pub port OldComparer {
  // Finds the words, which are the runs of bytes between ASCII white space.
  split(text: [u8]) readonly -> List<Span>

  // Finds the fewest changes, with a table that has a cell for every pair of words.
  compare(before: [u8], after: [u8]) readonly -> ChangedWords fails OutOfMemory
}
