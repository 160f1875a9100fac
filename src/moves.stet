// Moves edits within one draft, by keeping a word at another place where the draft has that same
// word. The kept positions are passed as a slice, which can't grow or shrink, so no move can change
// how many are kept.
//
// Sliding, reuniting and pairing are made of these moves. Untangling isn't, since it keeps
// different words, in both drafts at once.
import ./alignment { is_selection }
import ./draft { WordId }
import ./prose { Prose }

// `now` selects the same words as `was`, in the same order, and so just as many.
pub spec fn keeps_same_words(words: [WordId], was: [Size], now: [Size]) -> Bool {
  now.size == was.size
    and is_selection(now, words.size)
    and every k in 0..now.size { words[now[k]] == words[was[k]] }
}

// Moves the `count` kept words after `gap` to `position`, if the draft has the same words there.
pub fn keep_at(prose: Prose, edit kept: [Size], gap: Size, count: Size, position: Size) -> Bool {
  proved require is_selection(kept, prose.words.size) and gap + count <= kept.size
  proved require gap == 0 or kept[gap - 1] < position
  proved require position + count
    <= if gap + count == kept.size { prose.words.size } else { kept[gap + count] }
  claim keeps_same_words(prose.words, old kept, kept)

  for i in 0..count {
    if prose.words[position + i] != prose.words[kept[gap + i]] { return false }
  }

  for i in 0..count { kept[gap + i] = position + i }
  true
}

// If a run starts with the word that follows it, keeps that first one instead, which moves the run
// into the next gap.
pub fn move_forward(prose: Prose, edit kept: [Size], gap: Size) -> Bool {
  proved require is_selection(kept, prose.words.size)
  claim keeps_same_words(prose.words, old kept, kept)

  gap < kept.size and keep_at(prose, edit kept, gap, 1, prose.run(kept, gap).first)
}

// The reverse of move_forward.
pub fn move_back(prose: Prose, edit kept: [Size], gap: Size) -> Bool {
  proved require is_selection(kept, prose.words.size)
  claim keeps_same_words(prose.words, old kept, kept)

  gap > 0 and keep_at(prose, edit kept, gap - 1, 1, prose.run(kept, gap).next - 1)
}
