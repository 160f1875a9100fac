// What a word is: a run of bytes between ASCII white space.
part proofs/words

// Unlike std's `is_space`, this includes the vertical tab, as the old splitter does.
pub fn is_spacing(byte: u8) -> Bool { byte is '\t'..='\r' | ' ' }

pub fn is_blank(text: [u8]) -> Bool {
  every i in 0..text.size { is_spacing(text[i]) }
}

pub fn word_count(text: [u8]) -> Size {
  claim result == words_of(text).size

  var count: Size = 0
  for at, byte in text {
    if not is_spacing(byte) and (at == 0 or is_spacing(text[at - 1])) { count += 1 }
  }

  count
}

// From the start of the text to the end of its first words, of which there are at most `count`.
pub fn first_words(text: [u8], count: Size) -> [u8] {
  var end: Size = 0
  for _ in 0..count {
    start = end + (text[end..].find_where(byte => not is_spacing(byte)) else break)
    end = start + (text[start..].find_where(is_spacing) else text.size - start)
  }

  text[..end]
}

// From the start of the text's last words, of which there are at most `count`, to its end.
pub fn last_words(text: [u8], count: Size) -> [u8] {
  var start = text.size
  for _ in 0..count {
    last = text[..start].find_last_where(byte => not is_spacing(byte)) else break
    start = if text[..last].find_last_where(is_spacing) is some(space) { space + 1 } else { 0 }
  }

  text[start..]
}

// A text's words, in order. Claims use this, so that they don't depend on the splitter.
pub spec fn words_of(text: [u8]) -> List<List<u8>> {
  claim if text.size > 0 and not is_spacing(text[text.size - 1]) { result.size > 0 }

  byte = text.last() else return []
  earlier = words_of(text[..text.size - 1])
  if is_spacing(byte) { return earlier }
  if text.size == 1 or is_spacing(text[text.size - 2]) { return earlier + [[byte]] }
  earlier[..earlier.size - 1] + [earlier[earlier.size - 1] + [byte]]
}

pub spec fn is_all_spacing(text: [u8]) -> Bool {
  every i in 0..text.size { is_spacing(text[i]) }
}

// This text can go next to a word on the given sides, and won't run into it or let two words touch.
pub spec fn is_set_apart(text: [u8], follows_word: Bool, precedes_word: Bool) -> Bool {
  if text.size == 0 { return not (follows_word and precedes_word) }
  (not follows_word or is_spacing(text[0]))
    and (not precedes_word or is_spacing(text[text.size - 1]))
}
