// Why the marks hold just the changed words, and why no word of the first draft is lost.
part of edits

// Where a gap starts in the text. Past the last gap, it's the end of the text.
spec fn covered(draft: Draft, kept: [Size], gap: Int) -> Int {
  if gap == 0 {
    0
  } else if gap > kept.size {
    draft.text.size
  } else {
    draft.words[kept[gap - 1]].end
  }
}

// How many changed words come before a gap.
spec fn changed_before(draft: Draft, kept: [Size], gap: Int) -> Int {
  if gap == 0 {
    0
  } else if gap > kept.size {
    draft.words.size - kept.size
  } else {
    kept[gap - 1] + 1 - gap
  }
}

// The kept word that ends a gap. The last gap has none.
spec fn word_after(draft: Draft, kept: [Size], gap: Int) -> [u8] {
  if gap == kept.size { return [] }
  draft.text[draft.words[kept[gap]].start..draft.words[kept[gap]].end]
}

spec fn GapText.has_its_spacing(self) -> Bool {
  @first_spacing.size <= @text.size
    and @last_spacing.size <= @text.size
    and @text[..@first_spacing.size] == @first_spacing
    and @text[@text.size - @last_spacing.size..] == @last_spacing
    and is_all_spacing(@first_spacing)
    and is_all_spacing(@last_spacing)
}

spec fn GapText.is_between(self, follows_word: Bool, precedes_word: Bool) -> Bool {
  is_set_apart(@text, follows_word, precedes_word)
    and (@first_spacing.size > 0 or not follows_word or not precedes_word)
}

// All that `pieces` has to know about a gap.
spec fn GapText.is_gap(self, draft: Draft, kept: [Size], gap: Int) -> Bool {
  word = word_after(draft, kept, gap)
  @start == covered(draft, kept, gap)
    and @start <= covered(draft, kept, gap + 1) <= draft.text.size
    and draft.text[@start..covered(draft, kept, gap + 1)] == @text + word
    and (@start > 0) == (gap > 0)
    and (word.size > 0) == (gap < kept.size)
    and words_of(word).size == Int(gap < kept.size)
    and @has_its_spacing()
    and @is_between(gap > 0, gap < kept.size)
    and words_of(@text).size
      == changed_before(draft, kept, gap + 1) - changed_before(draft, kept, gap)
}

spec fn GapEdit.leaves_only_spacing(self, new_gap: GapText) -> Bool {
  @head + @tail <= new_gap.text.size
    and is_all_spacing(new_gap.text[..@head])
    and is_all_spacing(new_gap.text[new_gap.text.size - @tail..])
}

// What's read in the gap's place, if the insertion is left out.
spec fn GapEdit.first_text(self, new_gap: GapText) -> [u8] {
  require @head + @tail <= new_gap.text.size

  new_gap.text[..@head] + @deleted + new_gap.text[new_gap.text.size - @tail..]
}

// `read` is the start of the first draft, as exactly as the marking allows.
spec fn reads_as(read: [u8], first: [u8], marking: Marking) -> Bool {
  words_of(read) == words_of(first) and (marking == :words_only or read == first)
}

proof fn still_reads_as(
  read: [u8],
  read_gap: [u8],
  first: [u8],
  gap: [u8],
  word: [u8],
  marking: Marking,
) {
  require reads_as(read, first, marking), words_of(read_gap) == words_of(gap)
  require marking == :words_only or read_gap == gap, first.size > 0 or read.size == 0
  require is_set_apart(gap, first.size > 0, word.size > 0)
  require is_set_apart(read_gap, first.size > 0, word.size > 0)
  claim reads_as(read + read_gap + word, first + gap + word, marking)

  words_join_around(read, read_gap, word)
}

proof fn only_spacing_is_left(text: [u8], head: Int, tail: Int) {
  require head >= 0, tail >= 0, head + tail <= text.size
  require is_all_spacing(text[..head]), is_all_spacing(text[text.size - tail..])
  claim words_of(text[head..text.size - tail]) == words_of(text)
}

// The ends of a gap add no words to the kept text on either side, and take none from the marks.
proof fn unmarked_ends_have_no_words(shown: GapEdit, new_gap: GapText, earlier: [u8], later: [u8]) {
  require shown.leaves_only_spacing(new_gap)

  spec end = new_gap.text.size - shown.tail
  claim words_of(earlier + new_gap.text[..shown.head]) == words_of(earlier)
  claim words_of(new_gap.text[end..] + later) == words_of(later)
  claim words_of(new_gap.text[shown.head..end]) == words_of(new_gap.text)
  claim words_of(shown.first_text(new_gap)) == words_of(shown.deleted)

  only_spacing_is_left(new_gap.text, shown.head, shown.tail)
  padding_adds_no_words(new_gap.text[..shown.head], shown.deleted, new_gap.text[end..])
}
