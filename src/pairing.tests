import ./boundaries { boundaries }
import ./draft { Draft, word_ids }

fn paired(before_text: Str, after_text: Str, take alignment: Alignment) -> Alignment {
  (before, after) = (Draft.split(before_text), Draft.split(after_text))
  (before_ids, after_ids) = word_ids(before, after)
  (before_boundaries, after_boundaries) = (boundaries(before), boundaries(after))
  first = Prose { words: before_ids, boundaries: before_boundaries }
  second = Prose { words: after_ids, boundaries: after_boundaries }
  pair_edits(first, second, edit alignment)
  alignment
}

test "two edits meet halfway, if neither can reach the other" {
  expect paired("x a b c b d", "x a y a b d", Alignment {
    before: [0, 1, 2, 5],
    after: [0, 3, 4, 5],
  }) == Alignment { before: [0, 1, 4, 5], after: [0, 1, 4, 5] }
}

test "two edits don't meet inside a sentence that's matched with its copy" {
  apart = Alignment { before: [0, 1, 2, 5], after: [0, 3, 4, 5] }
  expect paired("x\n\nA b. C b. d", "x A y. A b.\n\nd", apart) == apart
}

test "an edit that could go either way takes the later place" {
  expect paired("a a a", "x a a y", Alignment { before: [0, 2], after: [1, 2] })
    == Alignment { before: [0, 1], after: [1, 2] }
}
