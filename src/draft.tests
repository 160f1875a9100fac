test "a draft is its words and the spacing around them" {
  draft = Draft.split("\tOne,  two.\n")
  expect draft.words.size == 2 and draft.word(0) == "One," and draft.word(1) == "two."
  expect draft.spacing(0) == "\t" and draft.spacing(1) == "  " and draft.spacing(2) == "\n"
}

test "words share an id when they have the same bytes, in either draft" {
  (before, after) = word_ids(Draft.split("to be or\nnot to be"), Draft.split("To be, not to"))
  expect before == [0, 1, 2, 3, 0, 1]
  expect after == [4, 5, 3, 0]
}

test "a splitter's answer is refused if its words are empty, out of order or outside the text" {
  expect are_in_order([Span { start: 0, end: 1 }, Span { start: 2, end: 3 }], 3)
  expect not are_in_order([Span { start: 2, end: 3 }, Span { start: 0, end: 1 }], 3)
  expect not are_in_order([Span { start: 1, end: 1 }], 3)
  expect not are_in_order([Span { start: 2, end: 4 }], 3)
}
