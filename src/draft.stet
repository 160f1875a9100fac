// A draft's bytes and its words, as the old C splitter finds them.
import ./old_comparer { OldComparer, Span }

// Nothing is proved about C, so the `where` checks its answer.
pub type Draft { pub readonly text: [u8], pub readonly words: List<Span> }
  where are_in_order(words, text.size)

fn are_in_order(words: [Span], text_size: Size) -> Bool {
  every i in 0..words.size {
    words[i].start < words[i].end <= text_size and (i == 0 or words[i - 1].end < words[i].start)
  }
}

pub fn Draft.split(text: [u8]) -> Draft { Draft { text, words: OldComparer.split(text) } }

pub fn Draft.word(self, position: Size) -> [u8] {
  @text[@words[position].start..@words[position].end]
}

// The white space before the word at `position`. One past the last word, it's what ends the draft.
pub fn Draft.spacing(self, position: Size) -> [u8] {
  @text[@spacing_start(position)..@spacing_end(position)]
}

pub fn Draft.spacing_start(self, position: Size) -> Size {
  if position == 0 { 0 } else { @words[position - 1].end }
}

pub fn Draft.spacing_end(self, position: Size) -> Size {
  if position == @words.size { @text.size } else { @words[position].start }
}

// Stands for a word's spelling, so that comparing two words is comparing two numbers.
pub type WordId = u32

// Returns each draft's words as ids. Two words share an id when they have the same bytes.
pub fn word_ids(before: Draft, after: Draft) -> (List<WordId>, List<WordId>) {
  var known = Map<List<u8>, WordId>()
  before_ids = before.ids(edit known)
  (before_ids, after.ids(edit known))
}

fn Draft.ids(self, edit known: Map<List<u8>, WordId>) -> List<WordId> {
  var ids = List<WordId>()
  for position in 0..@words.size {
    ids.push(known.get_or_insert(@word(position), WordId(known.size)))
  }

  ids
}
