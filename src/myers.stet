// Finds the fewest edits in linear space, as in section 4b of Eugene Myers's "An O(ND) Difference
// Algorithm and Its Variations" (1986).
//
// Picture a grid, where the point (x, y) has passed x words of the first draft and y of the second.
// A step right deletes a word, a step down inserts one, and a diagonal step keeps one for free.
// Searching from both corners at once finds a point halfway along a cheapest path, and the parts on
// either side of that point are then solved in the same way.
import ./alignment { Alignment }
import ./draft { WordId }
import ./ends { common_head, common_tail }

// Keeps as many words as possible.
pub fn align(before: [WordId], after: [WordId]) -> Alignment {
  var alignment = Alignment {}
  corner = Point { x: before.size, y: after.size }
  align_between(before, after, Point { x: 0, y: 0 }, corner, edit alignment)
  alignment
}

data Point { x: Size, y: Size }

// Each level of the recursion halves the number of edits, so it's never deep.
fn align_between(
  before: [WordId],
  after: [WordId],
  from: Point,
  to: Point,
  edit alignment: Alignment,
) {
  head = common_head(before[from.x..to.x], after[from.y..to.y])
  start = Point { x: from.x + head, y: from.y + head }
  tail = common_tail(before[start.x..to.x], after[start.y..to.y])
  end = Point { x: to.x - tail, y: to.y - tail }

  keep_run(from, head, edit alignment)
  if start.x < end.x and start.y < end.y {
    offset = halfway_point(before[start.x..end.x], after[start.y..end.y])
    middle = Point { x: start.x + offset.x, y: start.y + offset.y }
    align_between(before, after, start, middle, edit alignment)
    align_between(before, after, middle, end, edit alignment)
  }

  keep_run(end, tail, edit alignment)
}

fn keep_run(from: Point, count: Size, edit alignment: Alignment) {
  for i in 0..count {
    alignment.before.push(from.x + i)
    alignment.after.push(from.y + i)
  }
}

// Returns a point on a cheapest path that has half of the path's edits on each side. Neither list
// may be empty, and they have to differ in their first words and in their last.
fn halfway_point(a: [WordId], b: [WordId]) -> Point {
  // The search from the far corner is the same search on the reversed words.
  reversed_a = a.reversed()
  reversed_b = b.reversed()
  var forward = Frontier.new(a.size, b.size), backward = Frontier.new(a.size, b.size)

  // The number of edits is odd just when the total of the sizes is, which tells whose turn it will
  // be when the searches meet.
  is_odd = (a.size + b.size) % 2 == 1
  loop {
    forward.advance(a, b)
    if is_odd and forward.meeting(backward, a.size, b.size) is some(point) { return point }
    backward.advance(reversed_a, reversed_b)
    if not is_odd and forward.meeting(backward, a.size, b.size) is some(point) { return point }
  }
}

// How far a search has got with the edits that it has spent. The point (x, y) is on the diagonal
// numbered x - y + height + 1, so the grid's diagonals are 1 to width + height + 1, and there's a
// spare one at each end.
type Frontier {
  furthest_x: List<Int>,
  // The search is on every second diagonal from `low` to `high`.
  low: Int,
  high: Int,
}

const unreached = -1

fn Frontier.new(width: Size, height: Size) -> Frontier {
  var furthest_x = List.filled(width + height + 3, unreached)
  furthest_x[height + 1] = 0
  Frontier { furthest_x, low: height + 1, high: height + 1 }
}

// Spends one more edit on each diagonal, and then passes all the words that match.
fn Frontier.advance(edit self, a: [WordId], b: [WordId]) {
  @low = if @low > 1 { @low - 1 } else { @low + 1 }
  @high = if @high < a.size + b.size + 1 { @high + 1 } else { @high - 1 }

  for diagonal in @low..=@high by 2 {
    var x = max(@furthest_x[diagonal - 1] + 1, @furthest_x[diagonal + 1])
    var y = x - diagonal + b.size + 1
    while x < a.size and y < b.size and a[x] == b[y] {
      x += 1
      y += 1
    }

    @furthest_x[diagonal] = x
  }
}

// Returns a point of this search that the search from the far corner has reached or passed.
fn Frontier.meeting(self, backward: Frontier, width: Size, height: Size) -> Point? {
  mirror = width + height + 2  // Our diagonal d is the other search's `mirror - d`.
  for diagonal in max(@low, mirror - backward.high)..=min(@high, mirror - backward.low) by 2 {
    x = @furthest_x[diagonal]
    if x + backward.furthest_x[mirror - diagonal] >= width {
      return Point { x, y: x - diagonal + height + 1 }
    }
  }

  none
}
