// Why the spans that pass a Draft's check are the words of its text.
part of draft

// The splitter's words are those of the text, in any stretch that starts and ends between words.
pub proof fn has_its_words(draft: Draft, first: Size, next: Size) {
  require first <= next <= draft.words.size
  decreases next - first
  claim draft.spacing_start(first) <= draft.spacing_end(next) <= draft.text.size
  claim words_of(draft.text[draft.spacing_start(first)..draft.spacing_end(next)])
    == draft.word_list(first, next)

  spacing_has_no_words(draft.spacing(next))
  if first < next {
    has_its_words(draft, first, next - 1)
    word_is_whole(draft, next - 1)
    earlier = draft.text[draft.spacing_start(first)..draft.spacing_end(next - 1)]
    words_join(earlier + draft.word(next - 1), draft.spacing(next))
    prove draft.word_list(first, next) == draft.word_list(first, next - 1) + [draft.word(next - 1)]
  }
}

pub proof fn spacing_is_blank(draft: Draft, position: Size) {
  require position <= draft.words.size
  claim draft.spacing_start(position) <= draft.spacing_end(position) <= draft.text.size
  claim is_all_spacing(draft.spacing(position))
  claim if 0 < position < draft.words.size { draft.spacing(position).size > 0 }
}

pub proof fn word_is_whole(draft: Draft, position: Size) {
  require position < draft.words.size
  claim words_of(draft.word(position)) == [draft.word(position)]

  is_one_word(draft.word(position))
}
