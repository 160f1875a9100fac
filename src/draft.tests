test "a draft is its words and the spacing around them" {
  draft = Draft.split("\tOne,  two.\n")
  expect draft.words.size == 2 and draft.word(0) == "One," and draft.word(1) == "two."
  expect draft.spacing(0) == "\t" and draft.spacing(1) == "  " and draft.spacing(2) == "\n"
}

test "words share an id when they have the same bytes, in either draft" {
  (before, after) = word_ids(Draft.split("to be or\nnot to be"), Draft.split("To be, not to"))
  expect before == [0, 1, 2, 3, 0, 1]
  expect after == [4, 5, 3, 0]
}

test "a splitter's answer is refused if its words are empty, out of order or outside the text" {
  expect are_in_order([Span { start: 0, end: 1 }, Span { start: 2, end: 3 }], 3)
  expect not are_in_order([Span { start: 2, end: 3 }, Span { start: 0, end: 1 }], 3)
  expect not are_in_order([Span { start: 1, end: 1 }], 3)
  expect not are_in_order([Span { start: 2, end: 4 }], 3)
}

fn accepts(text: Str, spans: [(Size, Size)]) -> Bool {
  are_whole_words(spans.map(((start, end)) => Span { start, end }), text)
}

test "a splitter's answer is refused if it skips a word, joins two, or cuts one short" {
  expect accepts(" ab c\n", [(1, 3), (4, 5)])
  expect not accepts("a b c", each([(2, 3), (4, 5)], [(0, 1), (4, 5)], [(0, 1), (2, 3)]))
  expect not accepts("a b", [(0, 3)])
  expect not accepts("abc", each([(0, 2)], [(1, 3)]))
  expect not accepts("a", [])
}

test "the check and the splitter agree on which bytes are white space" {
  for code in 0..256 {
    text = [u8('a'), u8(code), 'b']
    expect are_whole_words(OldComparer.split(text), text)
  }
}
