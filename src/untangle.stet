// Splits a new or cut sentence from an edit beside it, where that takes keeping other words than
// the search did. This turns `Rent is due {+by May. The lease ends +}in [-May.-]{+June.+}` into
// `Rent is due [-in-]{+by+} May.{+ The lease ends in June.+}`
//
// A sentence and its edited neighbors are compared again without that sentence. The result is only
// taken if it keeps just as many words.
import ./alignment { Alignment, KeptRange, Stretch }
import ./myers
import ./prose { Prose }
import ./slide { slide_edits }

// A longer passage is left as it is, since comparing it again could take longer than the search
// did.
const max_passage_words = 5000

// Looks for cut sentences in the first draft, and then for new ones in the second.
pub fn untangle(first: Prose, second: Prose, edit alignment: Alignment) {
  proved require alignment.is_valid(first.words, second.words)
  claim alignment.is_valid(first.words, second.words)
  claim alignment.before.size == old alignment.before.size

  untangle_first(first, second, edit alignment)
  alignment.swap_drafts()
  untangle_first(second, first, edit alignment)
  alignment.swap_drafts()
}

// Marks sentences of `first` whole.
fn untangle_first(first: Prose, second: Prose, edit alignment: Alignment) {
  proved require alignment.is_valid(first.words, second.words)
  claim alignment.is_valid(first.words, second.words)
  claim alignment.before.size == old alignment.before.size

  sentences = first.sentences()
  for at, sentence in sentences {
    indexes = kept_in(alignment.before, sentence)
    if indexes.size() == sentence.size() and not second.is_torn(alignment.after, indexes) {
      continue
    }

    var passage = copy sentence
    if sentences.get(at - 1) is some(earlier) and changed_count(alignment.before, earlier) > 0 {
      passage.first = earlier.first
    }

    if sentences.get(at + 1) is some(later) and changed_count(alignment.before, later) > 0 {
      passage.next = later.next
    }

    if sentence.size() <= changed_count(alignment.before, passage) < passage.size() {
      mark_whole(first, second, edit alignment, sentence, passage)
    }
  }
}

// Keeps other words of the passage in place of the sentence's, if there are any and that reads
// better.
fn mark_whole(
  first: Prose,
  second: Prose,
  edit alignment: Alignment,
  sentence: Stretch,
  passage: Stretch,
) {
  proved require alignment.is_valid(first.words, second.words)
  claim alignment.is_valid(first.words, second.words)
  claim alignment.before.size == old alignment.before.size

  indexes = kept_in(alignment.before, passage)
  opposite = second.room(alignment.after, indexes)
  if max(passage.size(), opposite.size()) > max_passage_words { return }

  (ours, theirs) = (first.part(passage), second.part(opposite))
  cut = Stretch { first: sentence.first - passage.first, next: sentence.next - passage.first }
  found = aligned_without(ours, cut, theirs)
  if found.before.size != indexes.size() { return }

  current = Alignment {
    before: alignment.before[indexes.first..indexes.next].map(at => at - passage.first),
    after: alignment.after[indexes.first..indexes.next].map(at => at - opposite.first),
  }

  if clarity(ours, theirs, found) <= clarity(ours, theirs, current) { return }

  for i in 0..indexes.size() {
    alignment.before[indexes.first + i] = passage.first + found.before[i]
    alignment.after[indexes.first + i] = opposite.first + found.after[i]
  }
}

// Keeps as many words as it can, but none of those in `cut`.
fn aligned_without(ours: Prose, cut: Stretch, theirs: Prose) -> Alignment {
  require cut.first <= cut.next <= ours.words.size
  claim result.is_valid(ours.words, theirs.words)

  words = ours.words[..cut.first] + ours.words[cut.next..]
  boundaries = ours.boundaries[..cut.first] + ours.boundaries[cut.next..]
  rest = Prose { words, boundaries }

  var found = myers.align(words, theirs.words)
  slide_edits(rest, theirs, edit found)
  Alignment {
    before: found.before.map(at => if at < cut.first { at } else { at + cut.size() }),
    after: found.after,
  }
}

// How well a passage reads. An earlier field outweighs the later one, which tells a new sentence
// from its edited neighbor if either could be marked whole.
data Clarity { marked_sentences: Size, is_rest_one_word: Bool }

Clarity is Ordered

fn clarity(ours: Prose, theirs: Prose, alignment: Alignment) -> Clarity {
  Clarity {
    marked_sentences: marked_sentences(ours, alignment.before)
      + marked_sentences(theirs, alignment.after),
    is_rest_one_word: loose_words(ours, alignment.before) <= 1
      and loose_words(theirs, alignment.after) <= 1,
  }
}

fn marked_sentences(prose: Prose, kept: [Size]) -> Size {
  prose.sentences().count(sentence => kept_in(kept, sentence).size() == 0)
}

// How many words are in the runs that aren't whole sentences.
fn loose_words(prose: Prose, kept: [Size]) -> Int {
  runs = List.filled_by(kept.size + 1, gap => prose.run(kept, gap))
  runs.sum(run => if prose.is_whole_sentences(run) { 0 } else { run.size() })
}

fn kept_in(kept: [Size], words: Stretch) -> KeptRange {
  KeptRange {
    first: kept.partition_point(position => position < words.first),
    next: kept.partition_point(position => position < words.next),
  }
}

fn changed_count(kept: [Size], words: Stretch) -> Int { words.size() - kept_in(kept, words).size() }
