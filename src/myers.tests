import random
import ./old_comparer { OldComparer }
import ./samples { all_lists }

fn as_text(words: [WordId]) -> Text { words.map(word => "w{word}").join(" ") }

fn is_rising(positions: [Size]) -> Bool {
  every k in 1..positions.size { positions[k - 1] < positions[k] }
}

// The kept words have to be the same in both lists, and as many as the old table keeps.
fn is_a_best_alignment(before: [WordId], after: [WordId]) -> Bool {
  kept = align(before, after)
  old_way = OldComparer.compare(as_text(before), as_text(after))
  is_rising(kept.before)
    and is_rising(kept.after)
    and kept.before.map(at => before[at]) == kept.after.map(at => after[at])
    and before.size - kept.before.size == old_way.deleted.size
    and after.size - kept.after.size == old_way.inserted.size
}

test "the example in Myers's paper takes five edits" {
  // ABCABBA and CBABAC
  expect align([0, 1, 2, 0, 1, 1, 0], [2, 1, 0, 1, 0, 2]).before.size == 4
}

test "the two methods may pick different words" {
  expect align([0, 1, 1], [1]).before == [2]
  expect OldComparer.compare("a b b", "b").deleted == [0, 2]
}

test "the search agrees with the old table on every pair of short lists" {
  lists = each(all_lists<WordId>([0, 1], 6), all_lists<WordId>([0, 1, 2], 4))
  for before in lists {
    for after in lists { expect is_a_best_alignment(before, after) }
  }
}

type Vocabulary = Int where 1 <= it <= 40

// The sizes are drawn apart, so a search often runs along an edge of the grid.
test "the search agrees with the old table on unrelated lists" (
  seed: u64,
  vocabulary: Vocabulary,
  before_size: u8,
  after_size: u8,
) {
  var rng = random.new(seed)
  before = List.filled_by(before_size, _ => WordId(rng.below(vocabulary)))
  after = List.filled_by(after_size, _ => WordId(rng.below(vocabulary)))
  expect is_a_best_alignment(before, after)
}

test "the search agrees with the old table on a revised list" (seed: u64, vocabulary: Vocabulary) {
  var rng = random.new(seed)
  before = List.filled_by(400, _ => WordId(rng.below(vocabulary)))
  var after = List<WordId>()
  for word in before {
    if rng.below(10) > 0 { after.push(word) }
    while rng.below(10) == 0 { after.push(WordId(rng.below(vocabulary))) }
  }

  expect is_a_best_alignment(before, after)
}
