// Moves ambiguous edits to where they read best, as from `The {+bird flew. The +}dog ran.` to
// `{+The bird flew. +}The dog ran.`
import ./alignment { Alignment, Stretch, changed_gaps, is_selection }
import ./moves { keep_at, keeps_same_words, move_back, move_forward }
import ./prose { Prose }
import ./reunite { reunite }

// Places the first draft's edits, and then the second's beside them.
pub fn slide_edits(first: Prose, second: Prose, edit alignment: Alignment) {
  proved require alignment.is_valid(first.words, second.words)
  claim alignment.is_valid(first.words, second.words)
  claim alignment.before.size == old alignment.before.size

  slide_draft(first, edit alignment.before, second, alignment.after)
  slide_draft(second, edit alignment.after, first, alignment.before)
}

// Reuniting comes first, since it may split a run that sliding can join again.
fn slide_draft(prose: Prose, edit kept: [Size], other: Prose, other_kept: [Size]) {
  proved require is_selection(kept, prose.words.size)
  claim keeps_same_words(prose.words, old kept, kept)

  reunite(prose, edit kept, other.unchanged_sentences(other_kept))
  slide(prose, edit kept, changed_gaps(other_kept, other.words.size))
}

// Moves one draft's changed words. `is_changed_opposite` says which gaps have a change in the
// other.
fn slide(prose: Prose, edit kept: [Size], is_changed_opposite: [Bool]) {
  proved require is_selection(kept, prose.words.size)
  claim keeps_same_words(prose.words, old kept, kept)

  slide_runs(prose, edit kept, is_changed_opposite)

  // This comes after the sliding, which would join the parts again.
  for gap in 0..kept.size + 1 {
    detach_leading_sentences(prose, edit kept, gap)
    detach_trailing_sentences(prose, edit kept, gap)
  }

  // A part may now be able to slide to whole sentences, and moving it may make room for another.
  // Each move leaves one run fewer that isn't whole, so this ends.
  var has_moved = true
  while has_moved {
    has_moved = false
    for gap in 0..kept.size + 1 {
      if move_to_whole_sentences(prose, edit kept, gap) { has_moved = true }
    }
  }
}

fn slide_runs(prose: Prose, edit kept: [Size], is_changed_opposite: [Bool]) {
  proved require is_selection(kept, prose.words.size)
  require is_changed_opposite.size == kept.size + 1
  claim keeps_same_words(prose.words, old kept, kept)

  var gap: Size = 0
  while gap <= kept.size {
    if prose.run(kept, gap).size() > 0 {
      gap = gather(prose, edit kept, gap)
      gap = settle(prose, edit kept, gap, is_changed_opposite)
    }

    gap += 1
  }
}

// The search often breaks a new sentence into scraps, around a "the" that it could keep. This joins
// a run to all the others that it can slide into, and leaves it as early as it can go, in the gap
// that's returned.
fn gather(prose: Prose, edit kept: [Size], start: Size) -> Size {
  proved require is_selection(kept, prose.words.size)
  claim keeps_same_words(prose.words, old kept, kept)

  var gap = start
  loop {
    size = prose.run(kept, gap).size()
    while move_forward(prose, edit kept, gap) { gap += 1 }
    while move_back(prose, edit kept, gap) { gap -= 1 }
    if prose.run(kept, gap).size() == size { return gap }
  }
}

// Tries a gathered run in each place that it can take, and leaves it in the best, or the last of
// those that tie. Returns the last gap that it tried.
fn settle(prose: Prose, edit kept: [Size], start: Size, is_changed_opposite: [Bool]) -> Size {
  proved require is_selection(kept, prose.words.size)
  claim keeps_same_words(prose.words, old kept, kept)

  var gap = start, best_gap = start
  var best = rate(prose, prose.run(kept, gap), is_changed_opposite[gap])
  while move_forward(prose, edit kept, gap) {
    gap += 1
    rating = rate(prose, prose.run(kept, gap), is_changed_opposite[gap])
    if rating >= best { (best, best_gap) = (rating, gap) }
  }

  last_tried = gap
  while gap > best_gap and move_back(prose, edit kept, gap) { gap -= 1 }
  last_tried
}

// A new sentence can be tangled with an edit to the next, so that the run can't slide. This turns
// `The {+bird flew. The old +}dog ran.` into `{+The bird flew. +}The {+old +}dog ran.`
fn detach_leading_sentences(prose: Prose, edit kept: [Size], gap: Size) {
  proved require is_selection(kept, prose.words.size)
  claim keeps_same_words(prose.words, old kept, kept)

  run = prose.run(kept, gap)
  if run.size() == 0 or prose.starts_sentence(run.first) { return }

  var count: Size = 0  // The kept words from the start of their sentence up to the run.
  while not prose.starts_sentence(run.first - count) {
    if count == gap or kept[gap - count - 1] != run.first - count - 1 { return }
    count += 1
  }

  for position in reverse run.first..run.next - count + 1 {
    if prose.starts_sentence(position) and keep_at(prose, edit kept, gap - count, count, position) {
      return
    }
  }
}

// The same for an edit to the sentence before. This turns `It is {+now done. Lunch is +}done.` into
// `It is {+now +}done.{+ Lunch is done.+}`
fn detach_trailing_sentences(prose: Prose, edit kept: [Size], gap: Size) {
  proved require is_selection(kept, prose.words.size)
  claim keeps_same_words(prose.words, old kept, kept)

  run = prose.run(kept, gap)
  if run.size() == 0 or prose.starts_sentence(run.next) { return }

  var count: Size = 0  // The kept words from the run up to the end of their sentence.
  while not prose.starts_sentence(run.next + count) {
    if gap + count == kept.size or kept[gap + count] != run.next + count { return }
    count += 1
  }

  for position in run.first..run.next - count + 1 {
    if prose.starts_sentence(position + count) and keep_at(prose, edit kept, gap, count, position) {
      return
    }
  }
}

// Slides a run to the nearest later place where it's whole sentences, or else the nearest earlier
// one, without passing another run. Returns whether it moved.
fn move_to_whole_sentences(prose: Prose, edit kept: [Size], gap: Size) -> Bool {
  proved require is_selection(kept, prose.words.size)
  claim keeps_same_words(prose.words, old kept, kept)

  run = prose.run(kept, gap)
  if run.size() == 0 or prose.is_whole_sentences(run) { return false }

  var later = run
  while kept.get(gap + later.next - run.next) == later.next
      and prose.words[later.first] == prose.words[later.next] {
    later = Stretch { first: later.first + 1, next: later.next + 1 }
    if prose.is_whole_sentences(later) {
      return keep_at(prose, edit kept, gap, later.first - run.first, run.first)
    }
  }

  var earlier = run
  while kept.get(gap + earlier.first - run.first - 1) == earlier.first - 1
      and prose.words[earlier.first - 1] == prose.words[earlier.next - 1] {
    earlier = Stretch { first: earlier.first - 1, next: earlier.next - 1 }
    if prose.is_whole_sentences(earlier) {
      count = run.first - earlier.first
      return keep_at(prose, edit kept, gap - count, count, earlier.next)
    }
  }

  false
}

// How well a run reads in one place. An earlier field outweighs the later ones.
data Rating { is_whole_sentences: Bool, is_replacement: Bool, edge_strength: Int }

Rating is Ordered

fn rate(prose: Prose, run: Stretch, is_replacement: Bool) -> Rating {
  Rating {
    is_whole_sentences: prose.is_whole_sentences(run),
    is_replacement,
    edge_strength: prose.boundaries[run.first].strength + prose.boundaries[run.next].strength,
  }
}
