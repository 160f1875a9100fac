// Finds the fewest edits in linear space, as in section 4b of Eugene Myers's "An O(ND) Difference
// Algorithm and Its Variations" (1986).
//
// Picture a grid, where the point (x, y) has passed x words of the first draft and y of the second.
// A step right deletes a word, a step down inserts one, and a diagonal step keeps one for free.
// Searching from both corners at once finds a point halfway along a cheapest path, and the parts on
// either side of that point are then solved in the same way.
part proofs/myers

import ./alignment { Alignment }
import ./draft { WordId }
import ./ends { common_head, common_tail }
import ./grid {
  along_diagonal, edits_to, either_side, fewest_edits, is_on_the_way, matches, most_kept,
  none_keeps_more, one_step, point_after, reversing_keeps_as_many, within_most,
}

// Keeps as many words as possible.
pub fn align(before: [WordId], after: [WordId]) -> Alignment {
  claim terminates
  claim result.is_valid(before, after)
  claim every other: Alignment {
    if other.is_valid(before, after) { other.before.size <= result.before.size }
  }

  var alignment = Alignment {}
  corner = Point { x: before.size, y: after.size }
  align_between(before, after, Point { x: 0, y: 0 }, corner, edit alignment)
  prove every other: Alignment {
    if other.is_valid(before, after) { other.before.size <= most_kept(before, after) }
  } by {
    none_keeps_more(before, after, other)
  }

  alignment
}

data Point { x: Size, y: Size }

// The alignment is valid, and keeps nothing at or past `limit`.
spec fn is_valid_up_to(
  alignment: Alignment,
  before: [WordId],
  after: [WordId],
  limit: Point,
) -> Bool {
  alignment.is_valid(before, after) and every k in 0..alignment.before.size {
    alignment.before[k] < limit.x and alignment.after[k] < limit.y
  }
}

// Each level of the recursion halves the number of edits, so it's never deep.
fn align_between(
  before: [WordId],
  after: [WordId],
  from: Point,
  to: Point,
  edit alignment: Alignment,
) {
  proved require is_valid_up_to(alignment, before, after, from)
  proved require from.x <= to.x <= before.size and from.y <= to.y <= after.size
  decreases to.x - from.x + to.y - from.y
  claim is_valid_up_to(alignment, before, after, to)
  claim alignment.before.size
    >= old alignment.before.size + most_kept(before[from.x..to.x], after[from.y..to.y])

  head = common_head(before[from.x..to.x], after[from.y..to.y])
  start = Point { x: from.x + head, y: from.y + head }
  tail = common_tail(before[start.x..to.x], after[start.y..to.y])
  end = Point { x: to.x - tail, y: to.y - tail }

  proof ends_can_be_kept(before[from.x..to.x], after[from.y..to.y], head, tail)
  keep_run(from, head, edit alignment)
  prove is_valid_up_to(alignment, before, after, start)  // Without this, the proof is far slower.
  if start.x < end.x and start.y < end.y {
    offset = halfway_point(before[start.x..end.x], after[start.y..end.y])
    middle = Point { x: start.x + offset.x, y: start.y + offset.y }
    align_between(before, after, start, middle, edit alignment)
    align_between(before, after, middle, end, edit alignment)
  }

  keep_run(end, tail, edit alignment)
}

fn keep_run(from: Point, count: Size, edit alignment: Alignment) {
  for i in 0..count {
    alignment.before.push(from.x + i)
    alignment.after.push(from.y + i)
  }
}

// Returns a point on a cheapest path that has half of the path's edits on each side.
fn halfway_point(a: [WordId], b: [WordId]) -> Point {
  proved require a.size > 0 and b.size > 0 and a[0] != b[0] and a[a.size - 1] != b[b.size - 1]
  claim is_on_cheapest_path(a, b, result) and 0 < result.x + result.y < a.size + b.size

  // The search from the far corner is the same search on the reversed words.
  reversed_a = a.reversed()
  reversed_b = b.reversed()
  var forward = Frontier {}, backward = Frontier {}

  // The number of edits is odd just when the total of the sizes is, which tells whose turn it will
  // be when the searches meet.
  is_odd = (a.size + b.size) % 2 == 1
  proof starts_right(a, b)
  loop {
    // Both searches are right so far, and too short to have met.
    invariant forward.is_right(a, b) and backward.is_right(reversed_a, reversed_b)
    invariant forward.edits == backward.edits and 2 * forward.edits < fewest_edits(a, b)
    decreases fewest_edits(a, b) - forward.edits

    forward.advance(a, b)
    if is_odd and forward.meeting(backward, a.size, b.size) is some(point) {
      proof meet_on_cheapest_path(a, b, forward, backward, point)
      return point
    }

    prove forward.edits + backward.edits < fewest_edits(a, b) by {
      if is_odd { meet_in_time(a, b, forward, backward) }
    }

    backward.advance(reversed_a, reversed_b)
    if not is_odd and forward.meeting(backward, a.size, b.size) is some(point) {
      proof meet_on_cheapest_path(a, b, forward, backward, point)
      return point
    }

    // As above, either they were seen to be apart, or the total has the wrong parity.
    prove forward.edits + backward.edits < fewest_edits(a, b) by {
      // With an even total, searches that had gone far enough would have met.
      if not is_odd { meet_in_time(a, b, forward, backward) }
    }
  }
}

// How far a search has got with the edits that it has spent. The point (x, y) is on the diagonal
// x - y, and a search is on every second one: `furthest_x[i]` is for the diagonal `low + 2 * i`.
type Frontier { furthest_x: List<u32> = [0], low: Int = 0, edits: Size = 0 }

fn Frontier.high(self) -> Int { @low + 2 * (@furthest_x.size - 1) }

fn Frontier.x_on(self, diagonal: Int) -> Int { @furthest_x[(diagonal - @low) / 2] }

// Spends one more edit, which takes the search one diagonal further on each side.
fn Frontier.advance(edit self, a: [WordId], b: [WordId]) {
  proved require @is_right(a, b)
  claim @is_right(a, b) and @edits == old @edits + 1

  @furthest_x.push(0)
  @low -= 1
  @edits += 1
  spend_edit(edit @furthest_x, @low, a, b)
  prove every i in 0..@furthest_x.size {
    is_furthest(a, b, @edits, @low + 2 * i, @furthest_x[i])
  } by {
    next_is_furthest(a, b, old self, i, @furthest_x[i])
  }

  // A search that steps off the grid had already reached its edge, and following that edge is
  // cheaper than any path from here. Dropping these keeps it quick when one draft is far shorter.
  while @x_on(@high()) > a.size {
    proof off_grid_is_useless(a, b, @edits, @high(), @x_on(@high()))
    _ = @furthest_x.pop()
  }

  while @x_on(@low) - @low > b.size {
    invariant are_furthest(a, b, @edits, @low, @furthest_x)

    proof off_grid_is_useless(a, b, @edits, @low, @x_on(@low))
    _ = @furthest_x.remove(0)
    @low += 2
  }
}

// Nearly all of the time goes here. Each diagonal is entered from the better of its neighbors,
// which were in its own place and the one before, and then followed for as long as the words match.
fn spend_edit(edit furthest_x: [u32], low: Int, a: [WordId], b: [WordId]) {
  require -(1 << 48) <= low <= 1 << 48  // This spares the loop its overflow guards.
  claim every i in 0..furthest_x.size { is_next(a, b, low, old furthest_x, i, furthest_x[i]) }

  var after_deletion = 0
  for i in 0..furthest_x.size {
    invariant every j in 0..i { is_next(a, b, low, old furthest_x, j, furthest_x[j]) }

    after_insertion = Int(furthest_x[i])
    var x = max(after_deletion, after_insertion)
    var y = x - (low + 2 * i)
    while x < a.size and 0 <= y < b.size and a[x] == b[y] {
      x += 1
      y += 1
    }

    furthest_x[i] = u32(x)
    after_deletion = after_insertion + 1
  }
}

// Returns a point of this search that the search from the far corner has reached or passed.
fn Frontier.meeting(self, backward: Frontier, width: Size, height: Size) -> Point? {
  proved require (@low + backward.low + width + height) % 2 == 0
  claim if result is some(point) {
    meet_at(self, backward, width, height, point)
  } else {
    are_apart(self, backward, width, height)
  }

  if largest(@furthest_x) + largest(backward.furthest_x) < width { return none }

  mirror = width - height  // Our diagonal d is the other search's `mirror - d`.
  for diagonal in max(@low, mirror - backward.high())..=min(@high(), mirror - backward.low) by 2 {
    x = @x_on(diagonal)
    if x + backward.x_on(mirror - diagonal) >= width { return Point { x, y: x - diagonal } }
  }

  none
}

// This is vectorized, so it rules out a meeting much faster than a look at each diagonal does.
simd fn largest(xs: [u32]) -> Int {
  claim every i in 0..xs.size { xs[i] <= result }

  var top: u32 = 0
  for x in xs { top = max(top, x) }
  top
}
