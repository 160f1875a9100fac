// How the words of a text follow from those of its parts.
part of words

pub proof fn spacing_has_no_words(text: [u8]) {
  require is_all_spacing(text)
  claim words_of(text) == []

  if text.size > 0 { spacing_has_no_words(text[..text.size - 1]) }
}

pub proof fn is_one_word(text: [u8]) {
  require text.size > 0, every i in 0..text.size { not is_spacing(text[i]) }
  claim words_of(text) == [text]

  if text.size > 1 { is_one_word(text[..text.size - 1]) }
}

pub proof fn words_join(a: [u8], b: [u8]) {
  require a.size == 0 or b.size == 0 or is_spacing(a[a.size - 1]) or is_spacing(b[0])
  claim words_of(a + b) == words_of(a) + words_of(b)

  if b.size > 0 { words_join(a, b[..b.size - 1]) }
}

pub proof fn words_join_around(a: [u8], middle: [u8], b: [u8]) {
  require is_set_apart(middle, a.size > 0, b.size > 0)
  claim words_of(a + middle + b) == words_of(a) + words_of(middle) + words_of(b)

  words_join(a, middle)
}

pub proof fn padding_adds_no_words(head: [u8], text: [u8], tail: [u8]) {
  require is_all_spacing(head), is_all_spacing(tail)
  claim words_of(head + text + tail) == words_of(text)

  spacing_has_no_words(head)
  words_join(head, text)
}
