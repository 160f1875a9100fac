// That both drafts read back from a comparison's markup, and that its counts are right.
import random
import ./compared { marked }
import ./markup { marked_up }
import ./old_comparer { OldComparer }
import ./samples { Fragment, any_spaced_words, joined, reading, short_gap_drafts, word_list }

fn check_markup(before: [u8], after: [u8], marking: Marking) {
  found = compare(Draft.split(before), Draft.split(after), marking)
  printed = reading(marked_up(found.pieces)) else panic("a mark is left open")
  expect printed.second == after
  expect word_list(printed.first) == word_list(before)
  expect marking == :words_only or printed.first == before

  old_way = OldComparer.compare(before, after)
  expect found.counts == Counts { deleted: old_way.deleted.size, inserted: old_way.inserted.size }
  expect printed.deleted.sum(text => word_list(text).size) == old_way.deleted.size
  expect printed.inserted.sum(text => word_list(text).size) == old_way.inserted.size
}

test "the marks hold as many words as the old comparer changes, and both drafts read back" (
  xs: List<Fragment>,
  ys: List<Fragment>,
  marking: Marking,
) {
  check_markup(joined(xs), joined(ys), marking)
}

test "the counts are right and both drafts read back for every short gap" {
  marking = each(Marking.all)
  for (before, after) in short_gap_drafts() { check_markup(before, after, marking) }
}

test "the counts are right and both drafts read back with any mix of line ends" (seed: u64) {
  var rng = random.new(seed)
  for _ in 0..50 {
    (before, after) = (any_spaced_words(edit rng), any_spaced_words(edit rng))
    for marking in Marking.all { check_markup(before, after, marking) }
  }
}

test "with only words marked, the first draft's words stay apart" {
  expect marked("We won.\nIt is done.", "We won. Rent rose. It is done.", :words_only)
    == `We won. {+Rent rose. +}It is done.`
  expect marked("a \nb", "a x b", :words_only) == `a {+x +}b`
  expect marked("a\n b", "a x b", :words_only) == `a{+ x+} b`
  expect marked("a\nx\nb", "a b", :words_only) == "a[-\nx\n-] b"
}
