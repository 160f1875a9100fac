// Moves ambiguous edits to where they read best, as from `The {+bird flew. The +}dog ran.` to
// `{+The bird flew. +}The dog ran.`
//
// Every move keeps a word at another place where the draft has that same word. The kept positions
// are passed as a slice, which can't grow or shrink, so no move can change how many are kept.
import ./alignment { Run, run_in_gap }
import ./boundaries { Boundary }
import ./draft { WordId }

// A draft as this module sees it. `boundaries[i]` comes before `words[i]`.
pub data Prose { words: [WordId], boundaries: [Boundary] } where boundaries.size == words.size + 1

// Slides each of one draft's runs of changed words. `is_changed_opposite` says which gaps have a
// change in the other draft.
pub fn slide(prose: Prose, edit kept: [Size], is_changed_opposite: [Bool]) {
  require is_changed_opposite.size == kept.size + 1

  var gap: Size = 0
  while gap <= kept.size {
    if prose.run(kept, gap).size() > 0 {
      gap = gather(prose, edit kept, gap)
      gap = settle(prose, edit kept, gap, is_changed_opposite)
    }

    gap += 1
  }
}

// The search often breaks a new sentence into scraps, around a "the" that it could keep. This joins
// a run to all the others that it can slide into, and leaves it as early as it can go, in the gap
// that's returned.
fn gather(prose: Prose, edit kept: [Size], start: Size) -> Size {
  var gap = start
  loop {
    size = prose.run(kept, gap).size()
    while move_forward(prose, edit kept, gap) { gap += 1 }
    while move_back(prose, edit kept, gap) { gap -= 1 }
    if prose.run(kept, gap).size() == size { return gap }
  }
}

// Tries a gathered run in each place that it can take, and leaves it in the best, or the last of
// those that tie. Returns the last gap that it tried.
fn settle(prose: Prose, edit kept: [Size], start: Size, is_changed_opposite: [Bool]) -> Size {
  var gap = start, best_gap = start
  var best = prose.rating(prose.run(kept, gap), is_changed_opposite[gap])
  while move_forward(prose, edit kept, gap) {
    gap += 1
    rating = prose.rating(prose.run(kept, gap), is_changed_opposite[gap])
    if rating >= best { (best, best_gap) = (rating, gap) }
  }

  last_tried = gap
  while gap > best_gap and move_back(prose, edit kept, gap) { gap -= 1 }
  last_tried
}

// How well a run reads in one place. An earlier field outweighs the later ones.
data Rating { is_whole_sentences: Bool, is_replacement: Bool, edge_strength: Int }

Rating is Ordered

fn Prose.rating(self, run: Run, is_replacement: Bool) -> Rating {
  Rating {
    is_whole_sentences: @starts_sentence(run.first) and @starts_sentence(run.next),
    is_replacement,
    edge_strength: @boundaries[run.first].strength + @boundaries[run.next].strength,
  }
}

fn Prose.starts_sentence(self, position: Size) -> Bool {
  @boundaries[position] is :sentence | :paragraph
}

fn Prose.run(self, kept: [Size], gap: Size) -> Run { run_in_gap(kept, gap, @words.size) }

// If a run starts with the word that follows it, keeps that first one instead, which moves the run
// into the next gap.
fn move_forward(prose: Prose, edit kept: [Size], gap: Size) -> Bool {
  run = prose.run(kept, gap)
  if gap == kept.size or prose.words[run.first] != prose.words[run.next] { return false }
  kept[gap] = run.first
  true
}

// The reverse of move_forward.
fn move_back(prose: Prose, edit kept: [Size], gap: Size) -> Bool {
  run = prose.run(kept, gap)
  if gap == 0 or prose.words[run.first - 1] != prose.words[run.next - 1] { return false }
  kept[gap - 1] = run.next - 1
  true
}
