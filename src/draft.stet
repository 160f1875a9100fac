// A draft's bytes and its words, as the old C splitter finds them.
part proofs/draft

import ./old_comparer { OldComparer, Span }
import ./words {
  is_all_spacing, is_one_word, is_spacing, spacing_has_no_words, words_join, words_of,
}

// Nothing is proved about C, so the `where` checks its answer.
pub type Draft { pub readonly text: [u8], pub readonly words: List<Span> }
  where are_in_order(words, text.size) and are_whole_words(words, text)

fn are_in_order(words: [Span], text_size: Size) -> Bool {
  every i in 0..words.size {
    words[i].start < words[i].end <= text_size and (i == 0 or words[i - 1].end < words[i].start)
  }
}

// No word has white space in it, and there's nothing else around them.
fn are_whole_words(words: [Span], text: [u8]) -> Bool {
  every i in 0..words.size + 1 {
    start = if i == 0 { 0 } else { words[i - 1].end }
    end = if i == words.size { text.size } else { words[i].start }
    (every at in start..end { is_spacing(text[at]) })
      and (i == words.size or every at in end..words[i].end { not is_spacing(text[at]) })
  }
}

pub fn Draft.split(text: [u8]) -> Draft {
  claim result.text == text
  claim words_of(text) == result.word_list(0, result.words.size)

  draft = Draft { text, words: OldComparer.split(text) }
  proof has_its_words(draft, 0, draft.words.size)
  draft
}

pub fn Draft.word(self, position: Size) -> [u8] {
  @text[@words[position].start..@words[position].end]
}

// The white space before the word at `position`. One past the last word, it's what ends the draft.
pub fn Draft.spacing(self, position: Size) -> [u8] {
  @text[@spacing_start(position)..@spacing_end(position)]
}

pub fn Draft.spacing_start(self, position: Size) -> Size {
  if position == 0 { 0 } else { @words[position - 1].end }
}

pub fn Draft.spacing_end(self, position: Size) -> Size {
  if position == @words.size { @text.size } else { @words[position].start }
}

// The words from the position `first` up to `next`.
pub spec fn Draft.word_list(self, first: Int, next: Int) -> List<List<u8>> {
  require 0 <= first <= next <= @words.size
  claim result.size == next - first

  range_list(first, next).map(position => @text[@words[position].start..@words[position].end])
}

// Stands for a word's spelling, so that comparing two words is comparing two numbers.
pub type WordId = u32

// Returns each draft's words as ids. Two words share an id when they have the same bytes.
pub fn word_ids(before: Draft, after: Draft) -> (List<WordId>, List<WordId>) {
  claim result.0.size == before.words.size and result.1.size == after.words.size
  claim every i in 0..before.words.size {
    every j in 0..after.words.size {
      (result.0[i] == result.1[j]) == (before.word(i) == after.word(j))
    }
  }

  var known = Map<List<u8>, WordId>()
  before_ids = before.ids(edit known)
  (before_ids, after.ids(edit known))
}

// Each known word's id is its own, and is below the next one to be given out.
spec fn has_distinct_ids(known: Map<List<u8>, WordId>) -> Bool {
  (every _, id in known { id < known.size }) and every a, a_id in known {
    every b, b_id in known {
      if a_id == b_id { a == b }
    }
  }
}

fn Draft.ids(self, edit known: Map<List<u8>, WordId>) -> List<WordId> {
  proved require has_distinct_ids(known)
  claim has_distinct_ids(known)
  claim every word, id in old known { known.get(word) == id }
  claim result.size == @words.size
  claim every i in 0..result.size { known.get(@word(i)) == result[i] }

  var ids = List<WordId>()
  for position in 0..@words.size {
    ids.push(known.get_or_insert(@word(position), WordId(known.size)))
  }

  ids
}
