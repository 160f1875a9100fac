// The model that the search is proved against: the old comparer's table, which is never built.
// The point (x, y) has passed x words of `a` and y of `b`. The grid goes on past the ends of both
// lists, where nothing matches, because the search may step off it.
import ./alignment { Alignment }
import ./draft { WordId }

pub spec fn matches(a: [WordId], b: [WordId], x: Int, y: Int) -> Bool {
  0 <= x < a.size and 0 <= y < b.size and a[x] == b[y]
}

// The most words that a path from the corner (0, 0) to (x, y) can keep.
pub spec fn cell(a: [WordId], b: [WordId], x: Int, y: Int) -> Int {
  decreases max(x + y, 0)
  claim 0 <= result <= max(min(x, y), 0)

  if x <= 0 or y <= 0 { return 0 }
  if matches(a, b, x - 1, y - 1) { return cell(a, b, x - 1, y - 1) + 1 }
  max(cell(a, b, x - 1, y), cell(a, b, x, y - 1))
}

pub spec fn most_kept(a: [WordId], b: [WordId]) -> Int { cell(a, b, a.size, b.size) }

// The fewest edits that reach (x, y).
pub spec fn edits_to(a: [WordId], b: [WordId], x: Int, y: Int) -> Int {
  x + y - 2 * cell(a, b, x, y)
}

pub spec fn fewest_edits(a: [WordId], b: [WordId]) -> Int { edits_to(a, b, a.size, b.size) }

// This ties the model to what it's meant to say, so a slip in `cell` can't weaken a claim.
pub proof fn none_keeps_more(a: [WordId], b: [WordId], other: Alignment) {
  require other.is_valid(a, b)
  claim other.before.size <= most_kept(a, b)

  keeps_at_most(a, b, other, other.before.size, a.size, b.size)
}

proof fn keeps_at_most(a: [WordId], b: [WordId], other: Alignment, count: Int, x: Int, y: Int) {
  require other.is_valid(a, b), 0 <= count <= other.before.size
  require count == 0 or (other.before[count - 1] < x and other.after[count - 1] < y)
  decreases count
  claim count <= cell(a, b, x, y)

  if count > 0 {
    (last_x, last_y) = (other.before[count - 1], other.after[count - 1])
    keeps_at_most(a, b, other, count - 1, last_x, last_y)
    never_shrinks(a, b, last_x + 1, last_y + 1, x, y)
  }
}

// A step in any direction keeps one word more, or none.
pub proof fn one_step(a: [WordId], b: [WordId], x: Int, y: Int) {
  decreases max(x + y, 0)
  claim 0 <= cell(a, b, x, y) - cell(a, b, x - 1, y) <= 1
  claim 0 <= cell(a, b, x, y) - cell(a, b, x, y - 1) <= 1
  claim 0 <= cell(a, b, x, y) - cell(a, b, x - 1, y - 1) <= 1

  if x > 0 and y > 0 {
    one_step(a, b, x - 1, y)
    one_step(a, b, x, y - 1)
  }
}

proof fn never_shrinks(a: [WordId], b: [WordId], x: Int, y: Int, to_x: Int, to_y: Int) {
  require x <= to_x, y <= to_y
  decreases to_x - x + to_y - y
  claim cell(a, b, x, y) <= cell(a, b, to_x, to_y)

  one_step(a, b, to_x, to_y)
  if x < to_x {
    never_shrinks(a, b, x, y, to_x - 1, to_y)
  } else if y < to_y {
    never_shrinks(a, b, x, y, to_x, to_y - 1)
  }
}

// Going further along a diagonal never takes fewer edits.
pub proof fn along_diagonal(a: [WordId], b: [WordId], x: Int, y: Int, steps: Int) {
  decreases max(steps, 0)
  claim if steps >= 0 { edits_to(a, b, x, y) <= edits_to(a, b, x + steps, y + steps) }

  if steps > 0 {
    one_step(a, b, x + steps, y + steps)
    along_diagonal(a, b, x, y, steps - 1)
  }
}

// Nothing is gained by leaving the grid.
pub proof fn within_most(a: [WordId], b: [WordId], x: Int, y: Int) {
  decreases max(x + y, 0)
  claim cell(a, b, x, y) <= most_kept(a, b)

  if x <= a.size and y <= b.size {
    never_shrinks(a, b, x, y, a.size, b.size)
  } else if x > 0 and y > 0 {
    within_most(a, b, x - 1, y)
    within_most(a, b, x, y - 1)
  }
}

// A cell only depends on the words before it.
proof fn same_start(a: [WordId], b: [WordId], a_end: Int, b_end: Int, x: Int, y: Int) {
  require 0 <= x <= a_end <= a.size, 0 <= y <= b_end <= b.size
  decreases x + y
  claim cell(a[..a_end], b[..b_end], x, y) == cell(a, b, x, y)

  if x > 0 and y > 0 {
    same_start(a, b, a_end, b_end, x - 1, y - 1)
    same_start(a, b, a_end, b_end, x - 1, y)
    same_start(a, b, a_end, b_end, x, y - 1)
  }
}

// The most words that a path from (x, y) to the far corner can keep.
pub spec fn cell_from(a: [WordId], b: [WordId], x: Int, y: Int) -> Int {
  cell(a.reversed(), b.reversed(), a.size - x, b.size - y)
}

// The point before (x, y) on a cheapest path to it.
spec fn previous(a: [WordId], b: [WordId], x: Int, y: Int) -> (Int, Int) {
  if matches(a, b, x - 1, y - 1) { return (x - 1, y - 1) }
  if x > 0 and cell(a, b, x - 1, y) == cell(a, b, x, y) { (x - 1, y) } else { (x, y - 1) }
}

proof fn step_back(a: [WordId], b: [WordId], x: Int, y: Int) {
  require 0 <= x <= a.size, 0 <= y <= b.size, x + y > 0

  spec to = previous(a, b, x, y)
  claim 0 <= to.0 <= x and 0 <= to.1 <= y and to.0 + to.1 < x + y
  claim 0 <= edits_to(a, b, x, y) - edits_to(a, b, to.0, to.1) <= 1
  claim cell(a, b, to.0, to.1) + cell_from(a, b, to.0, to.1)
    >= cell(a, b, x, y) + cell_from(a, b, x, y)

  one_step(a.reversed(), b.reversed(), a.size - to.0, b.size - to.1)
}

proof fn within_reversed(a: [WordId], b: [WordId], x: Int, y: Int) {
  require 0 <= x <= a.size, 0 <= y <= b.size
  decreases x + y
  claim cell(a, b, x, y) + cell_from(a, b, x, y) <= most_kept(a.reversed(), b.reversed())

  if x + y > 0 {
    step_back(a, b, x, y)
    within_reversed(a, b, previous(a, b, x, y).0, previous(a, b, x, y).1)
  }
}

pub proof fn reversing_keeps_as_many(a: [WordId], b: [WordId]) {
  claim most_kept(a.reversed(), b.reversed()) == most_kept(a, b)

  within_reversed(a, b, a.size, b.size)
  within_reversed(a.reversed(), b.reversed(), a.size, b.size)
}

// The two cells at a point are the answers for the words on either side of it.
pub proof fn either_side(a: [WordId], b: [WordId], x: Int, y: Int) {
  require 0 <= x <= a.size, 0 <= y <= b.size
  claim most_kept(a[..x], b[..y]) == cell(a, b, x, y)
  claim most_kept(a[x..], b[y..]) == cell_from(a, b, x, y)

  same_start(a, b, x, y, x, y)
  same_start(a.reversed(), b.reversed(), a.size - x, b.size - y, a.size - x, b.size - y)
  reversing_keeps_as_many(a[x..], b[y..])
}

// Where a cheapest path to (x, y) is when it has spent `edits`.
pub spec fn point_after(a: [WordId], b: [WordId], x: Int, y: Int, edits: Int) -> (Int, Int) {
  decreases max(x + y, 0)

  if x + y <= 0 or edits_to(a, b, x, y) <= edits { return (x, y) }
  point_after(a, b, previous(a, b, x, y).0, previous(a, b, x, y).1, edits)
}

pub proof fn is_on_the_way(a: [WordId], b: [WordId], x: Int, y: Int, edits: Int) {
  require 0 <= x <= a.size, 0 <= y <= b.size, 0 <= edits <= edits_to(a, b, x, y)
  decreases x + y

  spec at = point_after(a, b, x, y, edits)
  claim 0 <= at.0 <= x and 0 <= at.1 <= y and edits_to(a, b, at.0, at.1) == edits
  claim cell(a, b, at.0, at.1) + cell_from(a, b, at.0, at.1)
    >= cell(a, b, x, y) + cell_from(a, b, x, y)

  if edits < edits_to(a, b, x, y) {
    step_back(a, b, x, y)
    is_on_the_way(a, b, previous(a, b, x, y).0, previous(a, b, x, y).1, edits)
  }
}
