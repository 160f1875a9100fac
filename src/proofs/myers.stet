// Why the search finds the fewest edits. grid.stet has the model that these are stated in.
part of myers

// After `edits`, a search on this diagonal has got to x, and couldn't have got further. The second
// part is only known for a diagonal that a cheapest path could be on, since the others may have
// lost a neighbor that left the grid.
spec fn is_furthest(a: [WordId], b: [WordId], edits: Int, diagonal: Int, x: Int) -> Bool {
  x >= 0
    and x >= diagonal
    and edits_to(a, b, x, x - diagonal) <= edits
    and if lowest_useful(a, b, edits) <= diagonal <= highest_useful(a, b, edits) {
      edits_to(a, b, x + 1, x + 1 - diagonal) > edits
    } else {
      true
    }
}

// An edit moves a path by one diagonal, so a cheapest one stays within reach of both corners.
spec fn lowest_useful(a: [WordId], b: [WordId], edits: Int) -> Int {
  max(-edits, a.size - b.size - (fewest_edits(a, b) - edits))
}

spec fn highest_useful(a: [WordId], b: [WordId], edits: Int) -> Int {
  min(edits, a.size - b.size + (fewest_edits(a, b) - edits))
}

// `xs` has the furthest point on every second diagonal from `low`, and leaves out no useful one.
spec fn are_furthest(a: [WordId], b: [WordId], edits: Int, low: Int, xs: [u32]) -> Bool {
  (low + edits) % 2 == 0
    and low <= lowest_useful(a, b, edits)
    and low + 2 * (xs.size - 1) >= highest_useful(a, b, edits)
    and every i in 0..xs.size { is_furthest(a, b, edits, low + 2 * i, xs[i]) }
}

spec fn Frontier.is_right(self, a: [WordId], b: [WordId]) -> Bool {
  @furthest_x.size > 0 and are_furthest(a, b, @edits, @low, @furthest_x)
}

// Where the next edit enters the diagonal at index i. `xs` ends with a spare 0.
spec fn entry(xs: [u32], i: Int) -> Int {
  require 0 <= i < xs.size

  if i == 0 { xs[0] } else { max(xs[i - 1] + 1, xs[i]) }
}

// From `from` up to `to` on this diagonal, the words match.
spec fn is_free(a: [WordId], b: [WordId], diagonal: Int, from: Int, to: Int) -> Bool {
  from <= to and every x in from..to { matches(a, b, x, x - diagonal) }
}

spec fn is_next(a: [WordId], b: [WordId], low: Int, xs: [u32], i: Int, x: Int) -> Bool {
  require 0 <= i < xs.size

  is_free(a, b, low + 2 * i, entry(xs, i), x) and not matches(a, b, x, x - (low + 2 * i))
}

proof fn costs_nothing(a: [WordId], b: [WordId], diagonal: Int, from: Int, to: Int) {
  require is_free(a, b, diagonal, from, to)
  decreases to - from
  claim edits_to(a, b, to, to - diagonal) == edits_to(a, b, from, from - diagonal)

  if from < to { costs_nothing(a, b, diagonal, from, to - 1) }
}

// The heart of Myers's algorithm: the furthest point comes from a neighbor's furthest point.
proof fn next_is_furthest(a: [WordId], b: [WordId], was: Frontier, i: Int, x: Int) {
  require was.is_right(a, b), 0 <= i <= was.furthest_x.size
  require is_next(a, b, was.low - 1, was.furthest_x + [0], i, x)
  claim is_furthest(a, b, was.edits + 1, was.low - 1 + 2 * i, x)

  diagonal = was.low - 1 + 2 * i
  start = entry(was.furthest_x + [0], i)
  costs_nothing(a, b, diagonal, start, x)
  one_step(a, b, start, start - diagonal)
  if i > 0 {
    left = was.furthest_x[i - 1]
    along_diagonal(a, b, left + 1, left + 2 - diagonal, x - left - 1)
  }

  if i < was.furthest_x.size {
    above = was.furthest_x[i]
    along_diagonal(a, b, above + 1, above - diagonal, x - above)
  }
}

// A diagonal that has left the grid is past the useful ones.
proof fn off_grid_is_useless(a: [WordId], b: [WordId], edits: Int, diagonal: Int, x: Int) {
  require is_furthest(a, b, edits, diagonal, x)
  claim if x > a.size { diagonal - 2 >= highest_useful(a, b, edits) }
  claim if x - diagonal > b.size { diagonal + 2 <= lowest_useful(a, b, edits) }

  within_most(a, b, x, x - diagonal)
}

// The searches from the two corners are on the same diagonal, and have reached or passed each
// other.
spec fn overlap(
  forward: Frontier,
  i: Int,
  backward: Frontier,
  j: Int,
  width: Int,
  height: Int,
) -> Bool {
  0 <= i < forward.furthest_x.size
    and 0 <= j < backward.furthest_x.size
    and forward.low + 2 * i + backward.low + 2 * j == width - height
    and forward.furthest_x[i] + backward.furthest_x[j] >= width
}

spec fn are_apart(forward: Frontier, backward: Frontier, width: Int, height: Int) -> Bool {
  every i in 0..forward.furthest_x.size {
    every j in 0..backward.furthest_x.size { not overlap(forward, i, backward, j, width, height) }
  }
}

spec fn meet_at(
  forward: Frontier,
  backward: Frontier,
  width: Int,
  height: Int,
  point: Point,
) -> Bool {
  i = (point.x - point.y - forward.low) / 2
  j = (width - height - (point.x - point.y) - backward.low) / 2
  overlap(forward, i, backward, j, width, height)
    and point.x == forward.furthest_x[i]
    and point.x - point.y == forward.low + 2 * i
}

// Both searches are right, and haven't spent more than a cheapest path does.
spec fn are_searching(a: [WordId], b: [WordId], forward: Frontier, backward: Frontier) -> Bool {
  forward.is_right(a, b)
    and backward.is_right(a.reversed(), b.reversed())
    and forward.edits + backward.edits <= fewest_edits(a, b)
}

// No words are lost by solving the parts on either side of the point separately.
spec fn is_on_cheapest_path(a: [WordId], b: [WordId], point: Point) -> Bool {
  point.x <= a.size
    and point.y <= b.size
    and most_kept(a, b)
      <= most_kept(a[..point.x], b[..point.y]) + most_kept(a[point.x..], b[point.y..])
}

// Searches that are apart haven't yet spent all of a cheapest path's edits.
proof fn meet_in_time(a: [WordId], b: [WordId], forward: Frontier, backward: Frontier) {
  require are_searching(a, b, forward, backward), are_apart(forward, backward, a.size, b.size)
  claim forward.edits + backward.edits < fewest_edits(a, b)

  if forward.edits + backward.edits == fewest_edits(a, b) {
    is_on_the_way(a, b, a.size, b.size, forward.edits)
    reversing_keeps_as_many(a, b)
    (x, y) = point_after(a, b, a.size, b.size, forward.edits)
    has_reached(a, b, forward, x, y)
    has_reached(a.reversed(), b.reversed(), backward, a.size - x, b.size - y)

    i = (x - y - forward.low) / 2
    j = (a.size - x - (b.size - y) - backward.low) / 2

    // Both would have reached that point of a cheapest path, so they wouldn't be apart.
    prove overlap(forward, i, backward, j, a.size, b.size)
  }
}

proof fn has_reached(a: [WordId], b: [WordId], search: Frontier, x: Int, y: Int) {
  require search.is_right(a, b), edits_to(a, b, x, y) <= search.edits
  require lowest_useful(a, b, search.edits) <= x - y <= highest_useful(a, b, search.edits)
  require (x + y + search.edits) % 2 == 0

  spec i = (x - y - search.low) / 2
  claim 0 <= i < search.furthest_x.size and x - y == search.low + 2 * i
  claim x <= search.furthest_x[i]

  furthest = search.furthest_x[i]
  along_diagonal(a, b, furthest + 1, furthest + 1 - (x - y), x - furthest - 1)
}

// Where they first meet is on the grid, and on a cheapest path.
proof fn meet_on_cheapest_path(
  a: [WordId],
  b: [WordId],
  forward: Frontier,
  backward: Frontier,
  point: Point,
) {
  require are_searching(a, b, forward, backward), meet_at(forward, backward, a.size, b.size, point)
  claim is_on_cheapest_path(a, b, point)
  claim if forward.edits > 0 { point.x + point.y > 0 }
  claim if forward.edits < fewest_edits(a, b) { point.x + point.y < a.size + b.size }

  (x, y) = (a.size - point.x, b.size - point.y)  // The same point, from the far corner.
  furthest = backward.furthest_x[(x - y - backward.low) / 2]
  within_most(a, b, point.x, point.y)
  prove x >= 0 and y >= 0  // From off the grid, following its edge would beat the cheapest path.
  along_diagonal(a.reversed(), b.reversed(), x, y, furthest - x)
  either_side(a, b, point.x, point.y)
}

// Lists that differ at both ends are at least two edits apart, and a search starts right.
proof fn starts_right(a: [WordId], b: [WordId]) {
  require a.size > 0, b.size > 0, a[0] != b[0], a[a.size - 1] != b[b.size - 1]
  claim fewest_edits(a, b) >= 2 and is_furthest(a, b, 0, 0, 0)

  along_diagonal(a, b, 1, 1, min(a.size, b.size) - 1)
}

// The words that two lists share at their ends can all be kept.
proof fn ends_can_be_kept(a: [WordId], b: [WordId], head: Int, tail: Int) {
  require head >= 0, tail >= 0, head + tail <= min(a.size, b.size)
  claim most_kept(a, b) <= head + most_kept(a[head..a.size - tail], b[head..b.size - tail]) + tail

  along_diagonal(a, b, a.size - tail, b.size - tail, tail)
  either_side(a, b, a.size - tail, b.size - tail)
  (c, d) = (a[..a.size - tail], b[..b.size - tail])
  reversing_keeps_as_many(c, d)
  along_diagonal(c.reversed(), d.reversed(), c.size - head, d.size - head, head)
  either_side(c, d, head, head)
}
