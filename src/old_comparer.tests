fn split_words(text: [u8]) -> List<List<u8>> {
  OldComparer.split(text).map(span => copy text[span.start..span.end])
}

test "words are the runs between ASCII white space" {
  expect OldComparer.split(" The  end.\r\n")
    == [Span { start: 1, end: 4 }, Span { start: 6, end: 10 }]
  expect OldComparer.split("").is_empty()
  expect OldComparer.split(" \t\n\x0b\x0c\r").is_empty()
}

test "every byte but white space is part of a word, even a zero or one that isn't UTF-8" {
  for code in 0..256 {
    text = [u8('a'), u8(code), 'b']
    expect split_words(text).size == if code is 9..=13 | 32 { 2 } else { 1 }
  }
}

test "the table finds the changed words" {
  expect OldComparer.compare("the tenant pays rent", "the landlord pays no rent")
    == ChangedWords { deleted: [1], inserted: [1, 3] }
  expect OldComparer.compare("a b", "") == ChangedWords { deleted: [0, 1], inserted: [] }
  expect OldComparer.compare("", "a b") == ChangedWords { deleted: [], inserted: [0, 1] }
  expect OldComparer.compare("a b", "a\n\nb\n") == ChangedWords { deleted: [], inserted: [] }
  expect OldComparer.compare("cat", "cats") == ChangedWords { deleted: [0], inserted: [0] }
}

type Word = a | b | ab

fn words_left(text: Str, changed: [Size]) -> List<List<u8>> {
  var left = split_words(text)
  for position in reverse changed { _ = left.remove(position) }
  left
}

test "without the changed words, both texts have the same words" (xs: List<Word>, ys: List<Word>) {
  before = xs.map(word => word.name).join(" ")
  after = ys.map(word => word.name).join("\n")
  changed = OldComparer.compare(before, after)
  expect words_left(before, changed.deleted) == words_left(after, changed.inserted)
}
