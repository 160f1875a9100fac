// Moves ambiguous edits to where they read best, as from `The {+bird flew. The +}dog ran.` to
// `{+The bird flew. +}The dog ran.`
//
// Every move keeps a word at another place where the draft has that same word. The kept positions
// are passed as a slice, which can't grow or shrink, so no move can change how many are kept.
import ./alignment { KeptRange, Stretch, changed_gaps, is_selection, run_in_gap }
import ./boundaries { Boundary }
import ./draft { WordId }

// A draft as this module sees it. `boundaries[i]` comes before `words[i]`.
pub data Prose { words: [WordId], boundaries: [Boundary] } where boundaries.size == words.size + 1

pub fn Prose.part(self, stretch: Stretch) -> Prose {
  Stretch { first, next } = stretch
  Prose { words: @words[first..next], boundaries: @boundaries[first..next + 1] }
}

// `now` selects the same words as `was`, in the same order, and so just as many.
pub spec fn keeps_same_words(words: [WordId], was: [Size], now: [Size]) -> Bool {
  now.size == was.size
    and is_selection(now, words.size)
    and every k in 0..now.size { words[now[k]] == words[was[k]] }
}

// Moves one draft's changed words to where they read best beside the other's.
pub fn place_edits(prose: Prose, edit kept: [Size], other: Prose, other_kept: [Size]) {
  proved require is_selection(kept, prose.words.size)
  claim keeps_same_words(prose.words, old kept, kept)

  reunite(prose, edit kept, unchanged_sentences(other, other_kept))
  slide(prose, edit kept, changed_gaps(other_kept, other.words.size))
}

// The draft's sentences that have no changed word.
pub fn unchanged_sentences(prose: Prose, kept: [Size]) -> List<KeptRange> {
  var sentences = List<KeptRange>(), first: Size? = none
  for at, position in kept {
    if prose.starts_sentence(position) {
      first = at
    } else if at == 0 or kept[at - 1] + 1 < position {
      first = none
    }

    if first is some(start) and prose.starts_sentence(position + 1) {
      sentences.push(KeptRange { first: start, next: at + 1 })
    }
  }

  sentences
}

// The search may find an old sentence's words scattered over new ones, though the sentence itself
// is there too. This turns `It {+rained. Work +}is done.{+ It is done. Go.+}` into
// `{+It rained. Work is done. +}It is done.{+ Go.+}`. `sentences` are the other draft's unchanged
// ones.
fn reunite(prose: Prose, edit kept: [Size], sentences: [KeptRange]) {
  proved require is_selection(kept, prose.words.size)
  claim keeps_same_words(prose.words, old kept, kept)

  // A sentence may stand between another and its copy. So each first goes to its first copy, which
  // makes room for those after it, and then to its last, which makes room for those before. If that
  // splits a run, sliding can join it again, since it tries moving forward first.
  for sentence in sentences {
    room = prose.room(kept, sentence)
    for position in room.first..room.next - sentence.size() + 1 {
      if keep_sentence_at(prose, edit kept, sentence, position) { break }
    }
  }

  for sentence in reverse sentences {
    room = prose.room(kept, sentence)
    for position in reverse room.first..room.next - sentence.size() + 1 {
      if keep_sentence_at(prose, edit kept, sentence, position) { break }
    }
  }
}

// The same, but it leaves alone each sentence that's whole already, and so the edits beside it.
pub fn reunite_torn(prose: Prose, edit kept: [Size], sentences: [KeptRange]) {
  proved require is_selection(kept, prose.words.size)
  claim keeps_same_words(prose.words, old kept, kept)

  reunite(prose, edit kept, sentences.filter(sentence => prose.is_torn(kept, sentence)))
}

// Whether the words of the other draft's unchanged sentence are anything but whole sentences here.
pub fn Prose.is_torn(self, kept: [Size], sentence: KeptRange) -> Bool {
  place = Stretch { first: kept[sentence.first], next: kept[sentence.next - 1] + 1 }
  place.size() > sentence.size() or not @is_whole_sentences(place)
}

// The positions that some kept words can take, without passing any others.
pub fn Prose.room(self, kept: [Size], indexes: KeptRange) -> Stretch {
  Stretch { first: @run(kept, indexes.first).first, next: @run(kept, indexes.next).next }
}

fn keep_sentence_at(prose: Prose, edit kept: [Size], sentence: KeptRange, position: Size) -> Bool {
  proved require is_selection(kept, prose.words.size)
  proved require prose.room(kept, sentence).first <= position
  proved require position + sentence.size() <= prose.room(kept, sentence).next
  claim keeps_same_words(prose.words, old kept, kept)

  prose.is_whole_sentences(Stretch { first: position, next: position + sentence.size() })
    and keep_at(prose, edit kept, sentence.first, sentence.size(), position)
}

// Moves one draft's changed words. `is_changed_opposite` says which gaps have a change in the
// other.
fn slide(prose: Prose, edit kept: [Size], is_changed_opposite: [Bool]) {
  proved require is_selection(kept, prose.words.size)
  claim keeps_same_words(prose.words, old kept, kept)

  slide_runs(prose, edit kept, is_changed_opposite)

  // This comes after the sliding, which would join the parts again.
  for gap in 0..kept.size + 1 {
    detach_leading_sentences(prose, edit kept, gap)
    detach_trailing_sentences(prose, edit kept, gap)
  }

  // A part may now be able to slide to whole sentences, and moving it may make room for another.
  // Each move leaves one run fewer that isn't whole, so this ends.
  var has_moved = true
  while has_moved {
    has_moved = false
    for gap in 0..kept.size + 1 {
      if move_to_whole_sentences(prose, edit kept, gap) { has_moved = true }
    }
  }
}

fn slide_runs(prose: Prose, edit kept: [Size], is_changed_opposite: [Bool]) {
  proved require is_selection(kept, prose.words.size)
  require is_changed_opposite.size == kept.size + 1
  claim keeps_same_words(prose.words, old kept, kept)

  var gap: Size = 0
  while gap <= kept.size {
    if prose.run(kept, gap).size() > 0 {
      gap = gather(prose, edit kept, gap)
      gap = settle(prose, edit kept, gap, is_changed_opposite)
    }

    gap += 1
  }
}

// The search often breaks a new sentence into scraps, around a "the" that it could keep. This joins
// a run to all the others that it can slide into, and leaves it as early as it can go, in the gap
// that's returned.
fn gather(prose: Prose, edit kept: [Size], start: Size) -> Size {
  proved require is_selection(kept, prose.words.size)
  claim keeps_same_words(prose.words, old kept, kept)

  var gap = start
  loop {
    size = prose.run(kept, gap).size()
    while move_forward(prose, edit kept, gap) { gap += 1 }
    while move_back(prose, edit kept, gap) { gap -= 1 }
    if prose.run(kept, gap).size() == size { return gap }
  }
}

// Tries a gathered run in each place that it can take, and leaves it in the best, or the last of
// those that tie. Returns the last gap that it tried.
fn settle(prose: Prose, edit kept: [Size], start: Size, is_changed_opposite: [Bool]) -> Size {
  proved require is_selection(kept, prose.words.size)
  claim keeps_same_words(prose.words, old kept, kept)

  var gap = start, best_gap = start
  var best = prose.rating(prose.run(kept, gap), is_changed_opposite[gap])
  while move_forward(prose, edit kept, gap) {
    gap += 1
    rating = prose.rating(prose.run(kept, gap), is_changed_opposite[gap])
    if rating >= best { (best, best_gap) = (rating, gap) }
  }

  last_tried = gap
  while gap > best_gap and move_back(prose, edit kept, gap) { gap -= 1 }
  last_tried
}

// A new sentence can be tangled with an edit to the next, so that the run can't slide. This turns
// `The {+bird flew. The old +}dog ran.` into `{+The bird flew. +}The {+old +}dog ran.`
fn detach_leading_sentences(prose: Prose, edit kept: [Size], gap: Size) {
  proved require is_selection(kept, prose.words.size)
  claim keeps_same_words(prose.words, old kept, kept)

  run = prose.run(kept, gap)
  if run.size() == 0 or prose.starts_sentence(run.first) { return }

  var count: Size = 0  // The kept words from the start of their sentence up to the run.
  while not prose.starts_sentence(run.first - count) {
    if count == gap or kept[gap - count - 1] != run.first - count - 1 { return }
    count += 1
  }

  for position in reverse run.first..run.next - count + 1 {
    if prose.starts_sentence(position) and keep_at(prose, edit kept, gap - count, count, position) {
      return
    }
  }
}

// The same for an edit to the sentence before. This turns `It is {+now done. Lunch is +}done.` into
// `It is {+now +}done.{+ Lunch is done.+}`
fn detach_trailing_sentences(prose: Prose, edit kept: [Size], gap: Size) {
  proved require is_selection(kept, prose.words.size)
  claim keeps_same_words(prose.words, old kept, kept)

  run = prose.run(kept, gap)
  if run.size() == 0 or prose.starts_sentence(run.next) { return }

  var count: Size = 0  // The kept words from the run up to the end of their sentence.
  while not prose.starts_sentence(run.next + count) {
    if gap + count == kept.size or kept[gap + count] != run.next + count { return }
    count += 1
  }

  for position in run.first..run.next - count + 1 {
    if prose.starts_sentence(position + count) and keep_at(prose, edit kept, gap, count, position) {
      return
    }
  }
}

// Slides a run to the nearest later place where it's whole sentences, or else the nearest earlier
// one, without passing another run. Returns whether it moved.
fn move_to_whole_sentences(prose: Prose, edit kept: [Size], gap: Size) -> Bool {
  proved require is_selection(kept, prose.words.size)
  claim keeps_same_words(prose.words, old kept, kept)

  run = prose.run(kept, gap)
  if run.size() == 0 or prose.is_whole_sentences(run) { return false }

  var later = run
  while kept.get(gap + later.next - run.next) == later.next
      and prose.words[later.first] == prose.words[later.next] {
    later = Stretch { first: later.first + 1, next: later.next + 1 }
    if prose.is_whole_sentences(later) {
      return keep_at(prose, edit kept, gap, later.first - run.first, run.first)
    }
  }

  var earlier = run
  while kept.get(gap + earlier.first - run.first - 1) == earlier.first - 1
      and prose.words[earlier.first - 1] == prose.words[earlier.next - 1] {
    earlier = Stretch { first: earlier.first - 1, next: earlier.next - 1 }
    if prose.is_whole_sentences(earlier) {
      count = run.first - earlier.first
      return keep_at(prose, edit kept, gap - count, count, earlier.next)
    }
  }

  false
}

// How well a run reads in one place. An earlier field outweighs the later ones.
data Rating { is_whole_sentences: Bool, is_replacement: Bool, edge_strength: Int }

Rating is Ordered

fn Prose.rating(self, run: Stretch, is_replacement: Bool) -> Rating {
  Rating {
    is_whole_sentences: @is_whole_sentences(run),
    is_replacement,
    edge_strength: @boundaries[run.first].strength + @boundaries[run.next].strength,
  }
}

pub fn Prose.is_whole_sentences(self, stretch: Stretch) -> Bool {
  @starts_sentence(stretch.first) and @starts_sentence(stretch.next)
}

pub fn Prose.starts_sentence(self, position: Size) -> Bool {
  @boundaries[position] is :sentence | :paragraph
}

pub fn Prose.run(self, kept: [Size], gap: Size) -> Stretch { run_in_gap(kept, gap, @words.size) }

// If a run starts with the word that follows it, keeps that first one instead, which moves the run
// into the next gap.
pub fn move_forward(prose: Prose, edit kept: [Size], gap: Size) -> Bool {
  proved require is_selection(kept, prose.words.size)
  claim keeps_same_words(prose.words, old kept, kept)

  gap < kept.size and keep_at(prose, edit kept, gap, 1, prose.run(kept, gap).first)
}

// The reverse of move_forward.
pub fn move_back(prose: Prose, edit kept: [Size], gap: Size) -> Bool {
  proved require is_selection(kept, prose.words.size)
  claim keeps_same_words(prose.words, old kept, kept)

  gap > 0 and keep_at(prose, edit kept, gap - 1, 1, prose.run(kept, gap).next - 1)
}

// Moves the `count` kept words after `gap` to `position`, if the draft has the same words there.
// This is the only function that changes what's kept.
fn keep_at(prose: Prose, edit kept: [Size], gap: Size, count: Size, position: Size) -> Bool {
  proved require is_selection(kept, prose.words.size) and gap + count <= kept.size
  proved require gap == 0 or kept[gap - 1] < position
  proved require position + count
    <= if gap + count == kept.size { prose.words.size } else { kept[gap + count] }
  claim keeps_same_words(prose.words, old kept, kept)

  for i in 0..count {
    if prose.words[position + i] != prose.words[kept[gap + i]] { return false }
  }

  for i in 0..count { kept[gap + i] = position + i }
  true
}
