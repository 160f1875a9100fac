test "a sentence is unchanged only if all of its words are kept" {
  // There are three sentences, of two words, three and one.
  boundaries = [Boundary.paragraph, :word, :sentence, :clause, :word, :sentence, :paragraph]
  prose = Prose { words: [0, 1, 2, 3, 4, 5], boundaries }
  expect prose.unchanged_sentences([0, 1, 2, 4, 5])
    == [KeptRange { first: 0, next: 2 }, KeptRange { first: 4, next: 5 }]
  expect prose.unchanged_sentences([1, 2, 3, 4]) == [KeptRange { first: 1, next: 4 }]
  expect prose.unchanged_sentences([0, 3, 4]).is_empty()
}
